// Reads the browser's pointer events. Here the tip is a pen's tip, a finger or a mouse's left
// button, all of which the browser calls the main button.
import browser
import vectors { vec2 }
import ./easel
import ./stroke { Sample }

// An event's `button` names the one that has just gone down or up, and this is the tip's number.
const tip_button = 0

// Its `buttons` has a bit for each one that's down, and this is the tip's bit.
const tip_bit = 1

// Whether it's the tip that has just gone down or up, and not some other button, or none.
pub fn has_tip_changed(event: PointerEvent) -> Bool { event.button == tip_button }

pub type Move = dragged(List<Sample>) | lifted

// A browser sends `pointerup` only as the last button is let go, so a move may really be a lift.
pub fn read_move(event: PointerEvent) -> Move {
  // Only the browser's own event has the buttons that are down, and the reports that it packs.
  own = browser.event_of(event.handle)?.as<browser.PointerEvent>()
  whole = own else return :dragged([sample(event)])
  if is_tip_down(event, whole.buttons) { :dragged(samples(event, whole)) } else { :lifted }
}

fn is_tip_down(event: PointerEvent, buttons: Int) -> Bool {
  // Some pens report their side button in place of the tip, which is then known by its pressure.
  // But one that can't feel pressure has some for any button, even in the event that lifts its tip.
  is_pen_pressing = event.pen and event.pressure > 0.0 and not has_tip_changed(event)
  event.touch or (buttons & tip_bit) != 0 or is_pen_pressing
}

// A pen reports more often than the screen is drawn, and the browser packs those into one event.
fn samples(event: PointerEvent, whole: browser.PointerEvent) -> List<Sample> {
  parts = whole.get_coalesced_events() catch _ { return [sample(event)] }
  if parts.size < 2 { return [sample(event)] }
  parts.map(part => sample(PointerEvent {
    ..event,
    x: event.x + part.client_x - event.client_x,
    y: event.y + part.client_y - event.client_y,
    pressure: part.pressure,
    time_stamp: part.time_stamp,
  }))
}

pub fn sample(event: PointerEvent) -> Sample {
  // The hand's speed is worked out from these times.
  claim identical(result.time, event.time_stamp)

  // A mouse reports a pressure too, which would stop its speed from spreading the hairs.
  claim if event.pen {
    identical(result.pressure, some(event.pressure))
  } else {
    result.pressure is none
  }

  Sample {
    at: vec2(event.x, event.y) * (F64(easel.size.0) / event.width),
    time: event.time_stamp,
    pressure: if event.pen { event.pressure } else { none },
  }
}
