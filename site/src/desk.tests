// Helpers that paint straight strokes in a session, and measure them in the sheet's pixels.
import vectors { vec2 }
import ./curves { Point }
import ./helpers { shade_at }
import ./hold { Hold }
import ./picture { Picture, Span }
import ./recipes { Recipe }
import ./session { Session }
import ./stroke { Sample }

// A straight stroke at a steady speed, in pixels a millisecond. With no pressure, it's a mouse's.
pub data Drag {
  way: Point = vec2(1.0, 0.0),
  length: F64 = 250.0,
  speed: F64 = 1.0,
  pressure: F64? = none,
  from: Point = vec2(100.0, 100.0),
}

pub data Desk { session: Session, radius: F64 = 0.0, now: F64 = 0.0 }

pub fn Desk.new(recipe: Recipe, hold: Hold, columns: Span = 7, rows: Span = 7) -> Desk {
  var desk = Desk { session: Session(Picture.blank(columns, rows), Recipe.cloud.brush()) }
  desk.load(recipe)
  desk.hold(hold)
  desk
}

pub fn Desk.load(edit self, recipe: Recipe) {
  for care in recipe.steps() { @session.handle(:act(:care(care))) }
  @radius = F64(recipe.radius)
}

pub fn Desk.hold(edit self, hold: Hold) { @session.handle(:hold(hold)) }

// The pointer reports every 8 milliseconds, and the mark is left to dry. `hold_at` gives the hold
// at each distance along.
pub fn Desk.draw_while(edit self, drag: Drag, hold_at: fn(F64) -> Hold) -> Mark {
  @session.handle(:act(:press(drag.sample(0.0, @now), @radius)))
  var along = 0.0
  start = copy @now
  while along < drag.length {
    along = min(along + 8.0 * drag.speed, drag.length)
    @hold(hold_at(along))
    report = drag.sample(along, start)
    @session.handle(:act(:move(report)))
    @now = report.time
    _ = @session.advance(@now)
  }

  @session.handle(:act(:lift))
  _ = @session.step_away()
  Mark { picture: @session.studio.sheet.snapshot(), drag }
}

pub fn Desk.draw(edit self, drag: Drag) -> Mark {
  hold = copy @session.hold
  @draw_while(drag, _ => hold)
}

pub fn Drag.sample(self, along: F64, start: F64 = 0.0) -> Sample {
  Sample { at: @from + @way * along, time: start + along / @speed, pressure: @pressure }
}

pub data Mark { picture: Picture, drag: Drag }

// On a stroke to the right, `across` counts downward from its middle.
pub fn Mark.shade(self, along: Int, across: Int) -> Int {
  at = @drag.from + @drag.way * F64(along) + @drag.way.perpendicular() * F64(across)
  shade_at(@picture, at.x.round().to_int_clamped(), at.y.round().to_int_clamped())
}
