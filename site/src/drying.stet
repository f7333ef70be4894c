// Why rain fades. Giving ink to the paper wouldn't end a mark by itself: a drier hair catches less
// of the grain and so gives ever less, and one that's off the paper gives nothing. So the air dries
// the hairs too as the brush moves, by the three rules here. Ink that has dried is simply gone.
import ./brush { Brush, units_of }
import ./curves { mix, ramp }
import ./hairs { hairs }
import ./ink { Ink, Units, capacity }
import ./loads { HairId, Loads, hair_count }

// The share of its capacity that a hair loses for each pixel that it spends in the air.
const drying_rate = 0.00034

// A touch is wholly light up to the first of these spreads, and wholly firm from the second.
const light_spread = 0.2
const firm_spread = 0.5

// A hair is only damp up to the first of these wetnesses, and the air spares it from the second.
const damp_wetness = 0.25
const spared_wetness = 0.35

// A brush with less than this in all its hairs, which is 0.4% of a full load, is spent.
const spent_units = hair_count * capacity / 250

// A spent brush starts to parch once it has gone this many pixels, at a light touch or a firm one.
const light_parching_start = 50.0
const firm_parching_start = 210.0

// After this many pixels it's parching as fast as it can, which is so many times the drying rate.
const full_parching_distance = 400.0
const full_parching = 8.0

// The air that one stroke moves through.
pub type Air {
  spent_for: F64 = 0.0,  // How many pixels the brush has gone since it was spent.

  // These are for the latest step, and are the same for every hair.
  travel: F64 = 0.0,
  lightness: F64 = 0.0,
  parching: F64 = 0.0,
}

pub fn Air.new() -> Air { Air {} }

// Begins a step of so many pixels, for a brush that has this spread and this ink.
pub fn Air.start_step(edit self, travel: F64, spread: F64, loads: Loads) {
  if loads.units() < spent_units { @spent_for += travel }
  @travel = travel
  @lightness = 1.0 - ramp(light_spread, firm_spread, spread)
  @parching = parching_after(@spent_for, @lightness)
}

// Dries one hair for the step. It began that with the ink `had`, and was on the paper as firmly as
// `press` says. If it was rubbed there, `skipped` is the share of its move that left no ink.
pub fn Air.dry(self, id: HairId, had: Ink, press: F64, skipped: F64, edit brush: Brush) {
  claim brush.loads.water() <= old brush.loads.water()
  claim brush.loads.soot() <= old brush.loads.soot()

  if skipped > 0.0 { _ = brush.give(id, loss_from_skipping(id, @travel, skipped)) }
  if @lightness > 0.0 or @parching > 0.0 {
    exposure = @lightness * airing(had, press) + @parching
    _ = brush.give(id, units_of(drying_rate * @travel * exposure))
  }
}

// Rule 1: a hair dries while it skips over the paper's hollows. This is what ends a faint mark.
fn loss_from_skipping(id: HairId, travel: F64, skipped: F64) -> Units {
  units_of(drying_rate * hairs[id].flow * travel * skipped)
}

// Rule 2: a damp hair dries while a light touch keeps it off the paper. Most hairs are off it then,
// and they'd go on feeding the few others for the length of the sheet. That's right for a wet
// brush, which draws a long line, but one that's only damp has to run out.
fn airing(ink: Ink, press: F64) -> F64 {
  (1.0 - press) * (1.0 - ramp(damp_wetness, spared_wetness, ink.wetness()))
}

// Rule 3: all the hairs of a spent brush parch. One that had fallen apart from the others, or was
// just off the paper, would otherwise leave specks down to the ground.
fn parching_after(spent_for: F64, lightness: F64) -> F64 {
  start = mix(firm_parching_start, light_parching_start, lightness)
  full_parching * ramp(start, full_parching_distance, spent_for)
}
