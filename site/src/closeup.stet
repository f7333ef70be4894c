// The close-up of the tip, and its figures.
import browser
import ./brush { Brush }
import ./canvas
import ./easel
import ./holding
import ./inkstand
import ./loads { hair_count }
import ./tip

// The brush is taken up in a new hold only when it's next used, so this looks ahead to that.
fn as_held() -> Brush {
  var brush = easel.brush
  if easel.is_at_rest { brush.take_up(holding.hold) }
  brush
}

pub view Closeup() {
  live shown = as_held()
  live percent = @shown.loads.percent_full()
  live inked = @shown.loads.inks.count(ink => ink.units() > 0)
  live clumps = @shown.clumps.all.count(clump => clump.size > 1)

  task redraw {
    restart on @shown, inkstand.depth, canvas.wipes

    await next_draw()
    pen = document.element("canvas#tip").get_context("2d") else return
    tip.draw(pen, @shown, inkstand.depth)
  }

  <figure>
    <canvas
      id="tip"
      width={tip.width * tip.sharpness}
      height={tip.height * tip.sharpness}
      role="img"
      aria-label="A close-up of the tip, which is {@percent}% full"
    ></canvas>
    <dl>
      <div><dt>"Ink left"</dt><dd>"{@percent}%"</dd></div>
      <div><dt>"Hairs with ink"</dt><dd>"{@inked} of {hair_count}"</dd></div>
      <div><dt>"Clumps"</dt><dd>"{@clumps}"</dd></div>
    </dl>
  </figure>
}
