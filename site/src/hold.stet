// How the painter holds the brush.
import math { tau }
import ./ink { Percent }

pub const turn_step = 15

pub table Shape | label: Str {
  round         | "Round"
  flat          | "Flat"
}

// In degrees, clockwise.
pub type Turn = Int where 0 <= it < 360 and it % turn_step == 0

// The defaults are the hold that each visit starts with.
pub data Hold {
  shape: Shape = :round,
  turn: Turn = 0,

  // How far a mouse or a finger spreads the hairs at rest, as a percent of a pen's full pressure.
  weight: Percent = 40,
}

// The turn, in radians.
pub fn Hold.angle(self) -> F64 { F64(@turn) / 360.0 * tau }

pub fn Hold.reshaped(self) -> Hold {
  Hold { ..self, shape: if @shape == :round { :flat } else { :round } }
}

// Turns by so many steps, wrapping round.
pub fn Hold.turned(self, steps: Int) -> Hold {
  Hold { ..self, turn: (@turn + steps * turn_step).floor_mod(360) }
}

// Adds to the weight, or takes from it, as far as its ends.
pub fn Hold.weighed(self, change: Int) -> Hold {
  Hold { ..self, weight: (@weight + change).clamp(0, 100) }
}
