// Where the brush meets the paper: each hair is dragged along its own path, and gives its own ink.
import ./brush { Brush, units_of }
import ./curves { Point, mix, ramp }
import ./grain
import ./hairs { Hair, hairs }
import ./ink { Ink, Percent, capacity }
import ./loads { HairId, hair_count }
import ./sheet { Contact, Drop, Sheet }
import ./stroke { Pose }

// The share of its capacity that a full hair gives for each pixel that it's dragged.
const flow_rate = 0.00055

// What a hair loses to the air instead, for each pixel that it skips or is held above the paper.
// This is what ends a faint mark.
const drying_rate = 0.00034

// A brush with less than this in all its hairs is spent.
const spent_units = hair_count * capacity / 250

// Resting for a millisecond gives as much ink as moving this many pixels.
const seepage = 0.09

// The soot and the water that a unit adds to one pixel, for each pixel of the brush's radius. A
// larger brush has thicker hairs, whose units are larger.
const soot_density = 0.0007
const water_depth = 0.00022

// A stroke in progress, with the point of the sheet that each hair has reached.
pub type Trail {
  radius: F64,
  at: Point,
  points: List<Point>,
  contact: Contact = Contact(),
  lingered: F64 = 0.0,   // About how many milliseconds it has been on its last pixel.
  spent_for: F64 = 0.0,  // How many pixels it has gone since the brush was spent.
}

pub fn Trail.new(brush: Brush, at: Point, radius: F64) -> Trail {
  Trail { radius, at, points: brush.tips.map(tip => at + tip * radius) }
}

// Moves the brush on by one short step.
pub fn Trail.extend(edit self, pose: Pose, edit brush: Brush, edit sheet: Sheet) {
  claim brush.loads.water() <= old brush.loads.water()
  claim brush.loads.soot() <= old brush.loads.soot()

  // Every hair is rubbed at the hand's speed.
  claim before Trail.rub(skim_percent: percent) {
    percent == (pose.skim() * 100.0).to_int_clamped(0, 100)
  }

  brush.bend(pose.bend)
  travel = (pose.at - @at).length()
  effort = travel + pose.duration * seepage
  skim_percent = (pose.skim() * 100.0).to_int_clamped(0, 100)
  lightness = 1.0 - ramp(0.2, 0.5, pose.bend.spread)

  // A flat brush lands on an edge and not a point, with enough hairs to mark its whole row.
  sunk = mix(if brush.shape == :flat { 0.1 } else { 0.0 }, 1.0, pose.bend.spread) * pose.touch
  @at = pose.at
  @lingered = (@lingered + pose.duration) * (-travel).exp()

  // The air soon finishes a spent brush, and sooner at a light touch. A hair that had fallen apart
  // from the others, or was just off the paper, would otherwise leave specks down to the ground.
  if brush.loads.units() < spent_units { @spent_for += travel }
  parching = 8.0 * ramp(mix(210.0, 50.0, lightness), 400.0, @spent_for)

  for id in 0..hair_count {
    // Bending has kept both totals, and each hair's turn can only lower them.
    invariant brush.loads.water() <= old brush.loads.water()
      and brush.loads.soot() <= old brush.loads.soot()

    from = replace(edit @points[id], pose.at + brush.tips[id] * @radius)
    (held, press) = (brush.loads.inks[id], pressing(hairs[id], sunk))
    if press > 0.0 and held.units() > 0 {
      @rub(id, from, press * effort, skim_percent, edit brush, edit sheet)
      _ = brush.give(id, units_of(drying_rate * hairs[id].flow * travel * (1.0 - @contact.share)))
    }

    if lightness > 0.0 or parching > 0.0 {
      drying = lightness * airing(held, press) + parching
      _ = brush.give(id, units_of(drying_rate * travel * drying))
    }
  }
}

// Drags one hair from a point to where it is now. This is the only way that ink gets to the paper.
fn Trail.rub(
  edit self,
  id: HairId,
  from: Point,
  effort: F64,
  skim_percent: Percent,
  edit brush: Brush,
  edit sheet: Sheet,
) {
  spec had = old brush.loads.inks[id]

  // The paper is soaked once, with just what this hair has lost.
  claim Sheet.soak.calls.size == 1
  claim every Sheet.soak(_, _, drop) returned _ {
    is_loss(drop, had, brush.loads.inks[id], @radius)
  }

  claim every other in 0..hair_count {
    other == id or brush.loads.inks[other] == old brush.loads.inks[other]
  }

  claim brush.loads.water() <= old brush.loads.water()
  claim brush.loads.soot() <= old brush.loads.soot()

  // How far it reaches goes by its own ink, and a dry hair's ink goes only to the bumps.
  claim before Sheet.feel(_, _, _, level, _) { level == grain.level(had.units(), skim_percent) }
  claim before Sheet.soak(_, contact, _) {
    if had.units() <= grain.dry_units { contact.is_above(grain.bump_height) }
  }

  // Nor does it run from there into the hollows, unless the paper is wet.
  claim before Sheet.soak(_, _, drop) {
    if had.units() <= grain.dry_units { drop.runniness == 0.0 }
  }

  held = brush.loads.inks[id]
  sheet.feel(from, @points[id], grain.level(held.units(), skim_percent), edit @contact)
  given = brush.give(id, units_of(flow_rate * hairs[id].flow * effort * @contact.share))
  sheet.soak(@contact, @drop(given, held))
}

// Whether a drop is just the units that a hair has lost, as a brush of this radius leaves them.
spec fn is_loss(drop: Drop, had: Ink, has: Ink, radius: F64) -> Bool {
  (water, soot) = (had.water - has.water, had.soot - has.soot)
  water >= 0
    and soot >= 0
    and identical(drop.soot, F64(soot) * soot_density * radius)
    and identical(drop.water, F64(water + soot) * water_depth * radius)
}

// Thin ink from a wet hair runs into the paper. Thick or scant ink stays where it's rubbed.
fn Trail.drop(self, given: Ink, held: Ink) -> Drop {
  // A little thick ink runs from a hair that's soaked or held still. In a fine line, even that much
  // would wet the paper for the hairs behind it, and theirs would all run too.
  oozing = if @lingered > 300.0 { 0.1 } else { 0.1 * ramp(0.62, 0.8, held.wetness()) }
  Drop {
    soot: F64(given.soot) * soot_density * @radius,
    water: F64(given.units()) * water_depth * @radius,
    runniness: ramp(0.25, 0.7, held.wetness()) * mix(0.95, oozing, ramp(0.3, 1.0, held.darkness())),
  }
}

// How firmly a hair is on the paper. At first only the longest are, which makes a fine line.
fn pressing(hair: Hair, spread: F64) -> F64 { ramp(0.0, 0.08, hair.length - (0.9 - 0.62 * spread)) }

// How much the air dries a hair that's off the paper, from 0.0 to 1.0. A light touch leaves most of
// them there, and they'd go on feeding its few for the length of the sheet. That's right for a wet
// brush, which draws a long line, but one that's only damp has to run out.
fn airing(held: Ink, press: F64) -> F64 { (1.0 - press) * (1.0 - ramp(0.25, 0.35, held.wetness())) }
