// The sheet on the page, which turns a mouse, a pen or a finger into strokes.
import browser
import ./easel
import ./holding
import ./inkstand
import ./pointer

type Gesture = down | move | up | leave | menu

data Pointer { id: Int, is_finger: Bool }

// The pointer that has the brush. Only one has it at a time.
var painter: Pointer? = none

// Where a mouse or a pen is hovering, in the page's pixels from the paper's corner.
var hover: (F64, F64)? = none

var has_seen_pen = false

// Every event on the paper comes here, so nothing after this has to think about palms.
fn hear(gesture: Gesture, event: PointerEvent) {
  if turn_away_palm(gesture, event) { return }
  match gesture {
    :down => press(event)
    :move => move(event)
    :up => if @painter?.id == event.id { lift() }
    :leave => @hover = none
    :menu => if @painter is not none { event.prevent_default() }
  }
}

// These are all the rules for palms. Returns whether the event is a palm's, and is to be ignored.
fn turn_away_palm(gesture: Gesture, event: PointerEvent) -> Bool {
  // A palm often lands just before the pen comes near, and then has to let go of the brush.
  if event.pen and gesture is :down | :move {
    @has_seen_pen = true
    if @painter?.is_finger == true { lift() }
  }

  // Any finger is taken for a palm once a pen has been on the paper or over it. So is one that
  // lands while the brush is in use.
  is_palm = event.touch and (@has_seen_pen or (gesture == :down and @painter is not none))

  // Some browsers open their menu for a finger that's held still.
  if is_palm and gesture == :menu { event.prevent_default() }
  is_palm
}

fn press(event: PointerEvent) {
  if not pointer.has_tip_changed(event) { return }
  @painter = Pointer { id: event.id, is_finger: event.touch }
  @hover = none
  easel.act(:press(pointer.sample(event), F64(inkstand.radius)))
}

fn move(event: PointerEvent) {
  if @painter?.id == event.id {
    match pointer.read_move(event) {
      :dragged(reports) => for report in reports { easel.act(:move(report)) }
      :lifted => lift()
    }
  } else if @painter is none and not event.touch {
    @hover = (event.x, event.y)
  }
}

fn lift() {
  @painter = none
  easel.act(:lift)
}

// A button that's let go in another window may never be reported.
task lift_on_blur {
  run while @painter is not none

  await Window.wait_for(["blur"])
  lift()
}

pub view Paper() {
  <div class="paper">
    <canvas
      id="paper"
      role="img"
      aria-label="The painting"
      on.mount={await easel.run(element)}
      on.pointerdown={hear(:down, event)}
      on.pointermove={hear(:move, event)}
      on.pointerup={hear(:up, event)}
      on.pointercancel={hear(:up, event)}
      on.pointerleave={hear(:leave, event)}
      on.contextmenu={hear(:menu, event)}
    ></canvas>
    // The ring is as wide as the brush when it's fully spread, and has its shape and turn.
    if @hover is some((x, y)) {
      <div
        class="ring"
        class.flat={holding.hold.shape == :flat}
        style.rotate="{holding.hold.turn}deg"
        style.left="{x}px"
        style.top="{y}px"
        style.width="{F64(inkstand.radius) * 200.0 / F64(easel.size.0)}%"
      ></div>
    }
  </div>
}
