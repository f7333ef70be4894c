// The paper's bumps, and which of them a hair can reach.
import extra/perlin
import ./ink { Percent, Units, capacity }

// The grain repeats after this many pixels.
const period = 256

// Ink fades in over this much height above a hair's level, which softens the edges of specks.
pub const full_catch = 70

// Heights run from 0 to 255. Those above this are the bumps, and are under half of the paper.
pub const bump_height = 135

// A hair with this little is dry, and one with this much is wet.
pub const dry_units = capacity / 20
pub const wet_units = capacity * 2 / 5

// How low into the grain a hair reaches. It leaves ink only on paper that's higher than this.
pub type Level = Int where -600 <= it <= 255

const tooth = perlin.Noise { grid_spacing: 256.0 / 96.0, seed: 5, kind: :tiled(96) }
const swell = perlin.Noise { grid_spacing: 8.0, seed: 6, kind: :tiled(32) }

const heights: List<u8> = List.filled_by(period * period, index => {
  (x, y) = (F64(index % period) + 0.37, F64(index / period) + 0.61)
  u8((128.0 + 125.0 * tooth.sample(x, y) + 55.0 * swell.sample(x, y)).to_int_clamped(0, 255))
})

pub fn height_at(x: u16, y: u16) -> u8 { heights[Int(y) % period * period + Int(x) % period] }

// Ink lets a hair reach further down. Speed makes it skim over the top.
pub fn level(units: Units, skim_percent: Percent) -> Level {
  170 - units * 700 / capacity + skim_percent / 4
}

// How well paper of this height takes ink from a hair at this level, from 0 to `full_catch`.
pub fn catch_at(height: u8, reached: Level) -> Int { (Int(height) - reached).clamp(0, full_catch) }

pub proof fn dry_hairs_catch_only_bumps(units: Units, skim_percent: Percent, height: u8) {
  claim if units <= dry_units and height <= bump_height {
    catch_at(height, level(units, skim_percent)) == 0
  }

  // Even the last unit can still be left on the highest bumps.
  claim catch_at(255, level(units, skim_percent)) > 0
}

pub proof fn wet_hairs_fill_every_hollow(units: Units, skim_percent: Percent, height: u8) {
  claim if units >= wet_units { catch_at(height, level(units, skim_percent)) == full_catch }
}

pub proof fn drying_never_catches_more(
  drier: Units,
  wetter: Units,
  skim_percent: Percent,
  height: u8,
) {
  claim if drier <= wetter {
    catch_at(height, level(drier, skim_percent)) <= catch_at(height, level(wetter, skim_percent))
  }
}

test "the bumps are between a third and a half of the paper" {
  expect period * period / 3 < heights.count(height => height > bump_height) < period * period / 2
}
