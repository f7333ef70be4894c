// The controls for how the brush is held.
import ./easel
import ./hold { Hold }

pub var hold = Hold {}

// The session hears of each change in its turn among the pointer's reports.
fn change_to(next: Hold) {
  @hold = next
  easel.send(:hold(next))
}

pub fn weigh(change: Int) { change_to(@hold.weighed(change)) }

pub view Holding() {
  <fieldset>
    <legend>"Hold it"</legend>
    <div class="slider">
      <label for="weight">"Weight"</label>
      <input
        id="weight"
        type="range"
        min="0"
        max="100"
        value={@hold.weight}
        on.input={change_to(Hold { ..@hold, weight: value })}
      />
      <span>"{@hold.weight}"</span>
    </div>
  </fieldset>
}
