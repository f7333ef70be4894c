// A line under the paper, which says what's happening or what to do next.
import ./easel

pub view Caption() {
  <div class="caption">
    <p role="status">
      if @advice is some(advice) { <span>{advice}</span> }
      if easel.is_painting_covered {
        <strong>
          "This storm is only for watching. Press the paper to get your painting back."
        </strong>
      }
    </p>
    if easel.stage is not none or easel.is_painting_covered {
      <button class="primary" on.click={easel.send(:stop_watching)}>"Take the brush"</button>
    }
  </div>
}

live advice: Text? = if easel.stage is some(stage) {
  stage.caption
} else if easel.is_painting_covered {
  none
} else if easel.brush.loads.percent_full() == 0 {
  "The brush has run dry. Dip it again."
} else if easel.brush.loads.percent_full() <= 3 {
  "The brush is nearly dry. Dip it for more ink."
} else {
  "Drag on the paper to paint. Move faster, or press a pen harder, to spread the hairs."
}
