// The sheet on the page, which turns a mouse, a pen or a finger into strokes.
import browser
import vectors { vec2 }
import ./easel
import ./inkstand
import ./stroke { Sample }

// Only one pointer holds the brush at a time, so a second finger or a palm makes no mark.
var holder: Int? = none

fn press(event: PointerEvent) {
  if event.button != 0 or @holder is not none { return }
  @holder = event.id
  easel.act(:press(sample(event), F64(inkstand.radius)))
}

fn move(event: PointerEvent) {
  if @holder != event.id { return }
  for report in samples(event) { easel.act(:move(report)) }
}

fn lift(event: PointerEvent) {
  if @holder != event.id { return }
  @holder = none
  easel.act(:lift)
}

// A pen reports more often than the screen is drawn, and the browser packs those into one event.
fn samples(event: PointerEvent) -> List<Sample> {
  whole = browser.event_of(event.handle)?.as<browser.PointerEvent>() else return [sample(event)]
  parts = whole.get_coalesced_events() catch _ { return [sample(event)] }
  if parts.size < 2 { return [sample(event)] }
  parts.map(part => sample(PointerEvent {
    ..event,
    x: event.x + part.client_x - event.client_x,
    y: event.y + part.client_y - event.client_y,
    pressure: part.pressure,
    time_stamp: part.time_stamp,
  }))
}

fn sample(event: PointerEvent) -> Sample {
  Sample {
    at: vec2(event.x, event.y) * (F64(easel.size.0) / event.width),
    time: event.time_stamp,
    pressure: if event.pen { event.pressure } else { none },
  }
}

pub view Paper() {
  <canvas
    id="paper"
    role="img"
    aria-label="The painting"
    on.mount={await easel.run(element)}
    on.pointerdown={press(event)}
    on.pointermove={move(event)}
    on.pointerup={lift(event)}
    on.pointercancel={lift(event)}
  ></canvas>
}
