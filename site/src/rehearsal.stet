// Tries a copy of the brush on a scrap of paper, to show what its next stroke would leave.
import vectors { vec2 }
import ./brush { Brush }
import ./hold { Hold }
import ./picture { Picture }
import ./stroke { Sample }
import ./studio { Studio }

// The scrap is as long as a wide sheet, so that ink runs out after the same distance on both.
const length = 1440.0
const middle = 60.0
const margin = 24.0

// A wider brush is tried at this radius, so that it fits. Its ink lasts just as long.
const largest_radius = 56.0

// The stroke is made at an everyday speed, in pixels a millisecond, but it's shown faster.
const speed = 0.9
const pixels_a_frame = 72.0

pub type Rehearsal { pub readonly studio: Studio, hold: Hold, x: F64 = margin }

pub fn Rehearsal.new(brush: Brush, radius: F64, own: Hold) -> Rehearsal {
  // Along its edge, a flat brush would show none of its streaks.
  broadside = if own.turn < 180 { 90 } else { 270 }
  hold = if own.shape == :flat { Hold { ..own, turn: broadside } } else { own }
  var studio = Studio(Picture.blank(24, 2), brush)
  studio.apply(:press(sample_at(margin), min(radius, largest_radius)), hold)
  Rehearsal { studio, hold }
}

fn sample_at(x: F64) -> Sample { Sample { at: vec2(x, middle), time: x / speed } }

pub fn Rehearsal.is_done(self) -> Bool { not @studio.is_painting() and @studio.sheet.is_dry() }

// Paints a little more, and returns the tiles of the picture that have changed.
pub fn Rehearsal.advance(edit self) -> List<Int> {
  @x += pixels_a_frame
  @studio.apply(if @x < length + pixels_a_frame { :move(sample_at(@x)) } else { :lift }, @hold)
  @studio.advance(@x / speed)
}
