// The controls for how the brush is held.
import ./easel
import ./hold { Hold, Shape, turn_step }

pub var hold = Hold {}

// The session hears of each change in its turn among the pointer's reports.
fn change_to(next: Hold) {
  @hold = next
  easel.send(:hold(next))
}

pub fn reshape() { change_to(@hold.reshaped()) }
pub fn turn(steps: Int) { change_to(@hold.turned(steps)) }
pub fn weigh(change: Int) { change_to(@hold.weighed(change)) }

pub view Holding() {
  <fieldset>
    <legend>"Hold it"</legend>
    <div class="slider">
      <span id="shape">"Shape"</span>
      <div class="segmented" role="group" aria-labelledby="shape">
        for shape in Shape.all {
          <button aria-pressed={@hold.shape == shape} on.click={change_to(Hold { ..@hold, shape })}>
            {shape.label}
          </button>
        }
      </div>
    </div>
    <div class="slider">
      <label for="turn">"Turn"</label>
      <input
        id="turn"
        type="range"
        min="0"
        max={360 - turn_step}
        step={turn_step}
        value={@hold.turn}
        on.input={change_to(Hold { ..@hold, turn: value })}
      />
      <span>"{@hold.turn}°"</span>
    </div>
    <div class="slider">
      <label for="weight">"Weight"</label>
      <input
        id="weight"
        type="range"
        min="0"
        max="100"
        value={@hold.weight}
        on.input={change_to(Hold { ..@hold, weight: value })}
      />
      <span>"{@hold.weight}"</span>
    </div>
  </fieldset>
}
