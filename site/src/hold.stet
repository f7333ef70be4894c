// How the painter holds the brush.
import ./ink { Percent }

pub data Hold {
  // How far a mouse or a finger spreads the hairs at rest, as a percent of a pen's full pressure.
  weight: Percent = 40,
}

// Adds to the weight, or takes from it, as far as its ends.
pub fn Hold.weighed(self, change: Int) -> Hold {
  Hold { ..self, weight: (@weight + change).clamp(0, 100) }
}
