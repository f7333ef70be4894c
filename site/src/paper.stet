// The sheet on the page, which turns a mouse, a pen or a finger into strokes.
import browser
import vectors { vec2 }
import ./easel
import ./holding
import ./inkstand
import ./stroke { Sample }

data Holder { id: Int, is_finger: Bool }

// Only one pointer holds the brush at a time, so a finger or a palm that lands later makes no mark.
var holder: Holder? = none

// Once a pen has been on the paper or over it, any finger there is taken for a palm.
var has_seen_pen = false

// Where a mouse or a pen is hovering, in the page's pixels from the paper's corner.
var hover: (F64, F64)? = none

fn is_palm(event: PointerEvent) -> Bool { event.touch and @has_seen_pen }

// A palm often lands just before the pen comes near, and then has to let go of the brush.
fn watch_for_pen(event: PointerEvent) {
  if not event.pen { return }
  @has_seen_pen = true
  if @holder?.is_finger == true { lift() }
}

fn press(event: PointerEvent) {
  watch_for_pen(event)
  if event.button != 0 or is_palm(event) or (event.touch and @holder is not none) { return }
  @holder = Holder { id: event.id, is_finger: event.touch }
  @hover = none
  easel.act(:press(sample(event), F64(inkstand.radius)))
}

fn move(event: PointerEvent) {
  watch_for_pen(event)
  if @holder?.id == event.id {
    if not is_on_paper(event) { return lift() }
    for report in samples(event) { easel.act(:move(report)) }
  } else if @holder is none and not event.touch {
    @hover = (event.x, event.y)
  }
}

// A browser sends `pointerup` only as the last button is let go, and any other change as a move.
fn is_on_paper(event: PointerEvent) -> Bool {
  whole = browser.event_of(event.handle)?.as<browser.PointerEvent>() else return true
  has_main_button = whole.buttons % 2 == 1

  // Some pens report their side button in place of the tip, which is then known by its pressure.
  is_pressing = event.pen and event.pressure > 0.0 and event.button != 0
  event.touch or has_main_button or is_pressing
}

fn release(event: PointerEvent) {
  if @holder?.id == event.id { lift() }
}

fn lift() {
  @holder = none
  easel.act(:lift)
}

// A button that's let go in another window may never be reported.
task lift_on_blur {
  run while @holder is not none

  await Window.wait_for(["blur"])
  lift()
}

// A pen reports more often than the screen is drawn, and the browser packs those into one event.
fn samples(event: PointerEvent) -> List<Sample> {
  whole = browser.event_of(event.handle)?.as<browser.PointerEvent>() else return [sample(event)]
  parts = whole.get_coalesced_events() catch _ { return [sample(event)] }
  if parts.size < 2 { return [sample(event)] }
  parts.map(part => sample(PointerEvent {
    ..event,
    x: event.x + part.client_x - event.client_x,
    y: event.y + part.client_y - event.client_y,
    pressure: part.pressure,
    time_stamp: part.time_stamp,
  }))
}

fn sample(event: PointerEvent) -> Sample {
  // The hand's speed is worked out from these times.
  claim identical(result.time, event.time_stamp)

  // A mouse reports a pressure too, which would stop its speed from spreading the hairs.
  claim if event.pen {
    identical(result.pressure, some(event.pressure))
  } else {
    result.pressure is none
  }

  Sample {
    at: vec2(event.x, event.y) * (F64(easel.size.0) / event.width),
    time: event.time_stamp,
    pressure: if event.pen { event.pressure } else { none },
  }
}

pub view Paper() {
  <div class="paper">
    <canvas
      id="paper"
      role="img"
      aria-label="The painting"
      on.mount={await easel.run(element)}
      on.pointerdown={press(event)}
      on.pointermove={move(event)}
      on.pointerup={release(event)}
      on.pointercancel={release(event)}
      on.pointerleave={if not is_palm(event) { @hover = none }}
      on.contextmenu={if @holder is not none or is_palm(event) { event.prevent_default() }}
    ></canvas>
    // The ring is as wide as the brush when it's fully spread, and has its shape and turn.
    if @hover is some((x, y)) {
      <div
        class="ring"
        class.flat={holding.hold.shape == :flat}
        style.rotate="{holding.hold.turn}deg"
        style.left="{x}px"
        style.top="{y}px"
        style.width="{F64(inkstand.radius) * 200.0 / F64(easel.size.0)}%"
      ></div>
    }
  </div>
}
