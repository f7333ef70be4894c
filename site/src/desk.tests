// Helpers that paint straight strokes in a session, and measure them in the sheet's pixels.
import vectors { vec2 }
import ./brush { Care }
import ./curves { Point }
import ./helpers { mean_in_box, shade_at, worn }
import ./hold { Hold }
import ./picture { Picture, Span }
import ./recipes { Recipe }
import ./session { Session }
import ./stroke { Sample }

// A straight stroke at a steady speed, in pixels a millisecond. With no pressure, it's a mouse's.
pub data Drag {
  way: Point = vec2(1.0, 0.0),
  length: F64 = 250.0,
  speed: F64 = 1.0,
  pressure: F64? = none,
  from: Point = vec2(100.0, 100.0),
  start: F64 = 0.0,       // When the brush lands, in milliseconds.
  report_gap: F64 = 8.0,  // The milliseconds from one report of the pointer to the next.
}

pub fn Drag.sample(self, along: F64) -> Sample {
  Sample { at: @from + @way * along, time: @start + along / @speed, pressure: @pressure }
}

// Lands the brush and drags it, and leaves it down. After each report, `meanwhile` is told how far
// along that was.
fn Session.drag_while(edit self, drag: Drag, radius: F64, meanwhile: fn(edit Session, F64)) {
  var along = 0.0
  loop {
    report = drag.sample(along)
    @handle(:act(if along == 0.0 { :press(report, radius) } else { :move(report) }))
    meanwhile(edit self, along)
    if along == drag.length { return }
    along = min(along + drag.report_gap * drag.speed, drag.length)
  }
}

pub fn start_stroke(edit session: Session, drag: Drag, radius: F64 = 15.0) {
  session.drag_while(drag, radius, (edit _, _) => {})
}

// No frames pass, so the mark is left wet, and just as the hairs made it.
pub fn paint(edit session: Session, drag: Drag, radius: F64 = 15.0) {
  start_stroke(edit session, drag, radius)
  session.handle(:act(:lift))
}

// A session whose brush is loaded by a recipe, and has that recipe's size.
pub data Desk { session: Session, radius: F64 = 0.0, now: F64 = 0.0 }

// The brush has already made so many strokes.
pub fn Desk.new(
  recipe: Recipe,
  hold: Hold,
  columns: Span = 7,
  rows: Span = 7,
  strokes: u8 = 0,
) -> Desk {
  var desk = Desk { session: Session(Picture.blank(columns, rows), worn(strokes)) }
  desk.load(recipe)
  desk.hold(hold)
  desk
}

pub fn Desk.care(edit self, care: Care) { @session.handle(:act(:care(care))) }

pub fn Desk.load(edit self, recipe: Recipe) {
  for care in recipe.steps() { @care(care) }
  @radius = F64(recipe.radius)
}

pub fn Desk.hold(edit self, hold: Hold) { @session.handle(:hold(hold)) }

// A frame passes after each report, and the mark is left to dry. `hold_after` gives the hold that's
// taken at each distance along.
pub fn Desk.draw_while(edit self, drag: Drag, hold_after: fn(F64) -> Hold) -> Mark {
  timed = Drag { ..drag, start: @now }
  @session.drag_while(timed, @radius, (edit session, along) => {
    _ = session.advance(timed.sample(along).time)
    session.handle(:hold(hold_after(along)))
  })

  @now = timed.sample(drag.length).time
  @session.handle(:act(:lift))
  _ = @session.step_away()
  @mark(drag)
}

pub fn Desk.draw(edit self, drag: Drag) -> Mark {
  hold = copy @session.hold
  @draw_while(drag, _ => hold)
}

// The sheet as it is now, to be measured along a drag and across it.
pub fn Desk.mark(self, drag: Drag) -> Mark {
  Mark { picture: @session.studio.sheet.snapshot(), drag }
}

pub data Mark { picture: Picture, drag: Drag }

// On a stroke to the right, `across` counts downward from its middle.
pub fn Mark.shade(self, along: Int, across: Int) -> Int {
  at = @drag.from + @drag.way * F64(along) + @drag.way.perpendicular() * F64(across)
  shade_at(@picture, at.x.round().to_int_clamped(), at.y.round().to_int_clamped())
}

// The mean shade of a box that has its first corner here.
pub fn Mark.mean_shade(self, along: Int, across: Int, length: Int, width: Int) -> F64 {
  mean_in_box(length, width, (x, y) => @shade(along + x, across + y))
}
