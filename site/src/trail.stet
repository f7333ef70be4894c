// Where the brush meets the paper: each hair is dragged along its own path, and gives its own ink.
// What it loses to the air meanwhile, which is why rain fades, is in drying.stet.
import ./brush { Brush, units_of }
import ./curves { Point, mix, ramp }
import ./drying { Air }
import ./grain
import ./hairs { Hair, hairs }
import ./hold { Shape }
import ./ink { Ink, Percent }
import ./loads { HairId, hair_count }
import ./sheet { Contact, Drop, Sheet }
import ./stroke { Pose }

// The share of its capacity that a full hair gives for each pixel that it's dragged.
const flow_rate = 0.00055

// Resting for a millisecond gives as much ink as moving this many pixels.
const seepage = 0.09

// The soot and the water that a unit adds to one pixel, for each pixel of the brush's radius. A
// larger brush has thicker hairs, whose units are larger.
const soot_density = 0.0007
const water_depth = 0.00022

// A flat brush lands on an edge and not a point. It's sunk this far even with no spread, which puts
// down enough hairs to mark its whole row.
const flat_sinking = 0.1

// A brush that has lingered for this many milliseconds is being held still, and isn't just slow.
const held_still_after = 300.0

// The share of a drop that runs into the paper, at most, if its ink is thin or if it's thick.
const thin_runniness = 0.95
const thick_runniness = 0.1

// A stroke in progress, with the point of the sheet that each hair has reached.
pub type Trail {
  radius: F64,
  at: Point,
  points: List<Point>,
  contact: Contact = Contact(),
  air: Air = Air(),
  lingered: F64 = 0.0,  // About how many milliseconds it has been on its last pixel.
}

pub fn Trail.new(brush: Brush, at: Point, radius: F64) -> Trail {
  Trail { radius, at, points: brush.tips.map(tip => at + tip * radius) }
}

// Moves the brush on by one short step.
pub fn Trail.extend(edit self, pose: Pose, edit brush: Brush, edit sheet: Sheet) {
  claim brush.loads.water() <= old brush.loads.water()
  claim brush.loads.soot() <= old brush.loads.soot()

  // Every hair is rubbed at the hand's speed.
  claim before Trail.rub(skim_percent: percent) {
    percent == (pose.skim() * 100.0).to_int_clamped(0, 100)
  }

  brush.bend(pose.bend)
  travel = (pose.at - @at).length()
  @at = pose.at
  @linger(pose.duration, travel)
  @air.start_step(travel, pose.bend.spread, brush.loads)
  @drag_hairs(pose, travel, edit brush, edit sheet)
}

// Time adds up, and each pixel of travel forgets about two thirds of it. So at a steady speed this
// settles at about the time that one pixel takes, and at rest it just counts. A mouse that crawls
// rests between whole pixels, and this keeps those short rests from adding up to a blot.
fn Trail.linger(edit self, duration: F64, travel: F64) {
  @lingered = (@lingered + duration) * (-travel).exp()
}

// Brings each hair to its new point. It's rubbed if it's down and has ink, and then it's dried.
fn Trail.drag_hairs(edit self, pose: Pose, travel: F64, edit brush: Brush, edit sheet: Sheet) {
  claim brush.loads.water() <= old brush.loads.water()
  claim brush.loads.soot() <= old brush.loads.soot()

  effort = travel + pose.duration * seepage
  skim_percent = (pose.skim() * 100.0).to_int_clamped(0, 100)
  sunk = sinking(brush.shape, pose)
  for id in 0..hair_count {
    // Each hair's turn can only lower both totals.
    invariant brush.loads.water() <= old brush.loads.water()
      and brush.loads.soot() <= old brush.loads.soot()

    from = replace(edit @points[id], pose.at + brush.tips[id] * @radius)
    (had, press) = (brush.loads.inks[id], pressing(hairs[id], sunk))
    var skipped = 0.0
    if press > 0.0 and had.units() > 0 {
      @rub(id, from, press * effort, skim_percent, edit brush, edit sheet)
      skipped = 1.0 - @contact.share
    }

    @air.dry(id, had, press, skipped, edit brush)
  }
}

// How far the brush is sunk into the paper, from 0.0 on its point to 1.0 with every hair down.
fn sinking(shape: Shape, pose: Pose) -> F64 {
  mix(if shape == :flat { flat_sinking } else { 0.0 }, 1.0, pose.bend.spread) * pose.touch
}

// How firmly a hair is on the paper. At first only the longest are, which makes a fine line.
fn pressing(hair: Hair, sunk: F64) -> F64 { ramp(0.0, 0.08, hair.length - (0.9 - 0.62 * sunk)) }

// Drags one hair from a point to where it is now. This is the only way that ink gets to the paper.
fn Trail.rub(
  edit self,
  id: HairId,
  from: Point,
  effort: F64,
  skim_percent: Percent,
  edit brush: Brush,
  edit sheet: Sheet,
) {
  spec had = old brush.loads.inks[id]

  // The paper is soaked once, with just what this hair has lost.
  claim Sheet.soak.calls.size == 1
  claim every Sheet.soak(_, _, drop) returned _ {
    is_loss(drop, had, brush.loads.inks[id], @radius)
  }

  claim every other in 0..hair_count {
    other == id or brush.loads.inks[other] == old brush.loads.inks[other]
  }

  claim brush.loads.water() <= old brush.loads.water()
  claim brush.loads.soot() <= old brush.loads.soot()

  // How far it reaches goes by its own ink, and a dry hair's ink goes only to the bumps.
  claim before Sheet.feel(_, _, _, level, _) { level == grain.level(had.units(), skim_percent) }
  claim before Sheet.soak(_, contact, _) {
    if had.units() <= grain.dry_units { contact.is_above(grain.bump_height) }
  }

  // Nor does it run from there into the hollows, unless the paper is wet.
  claim before Sheet.soak(_, _, drop) {
    if had.units() <= grain.dry_units { drop.runniness == 0.0 }
  }

  held = brush.loads.inks[id]
  sheet.feel(from, @points[id], grain.level(held.units(), skim_percent), edit @contact)
  given = brush.give(id, units_of(flow_rate * hairs[id].flow * effort * @contact.share))
  sheet.soak(@contact, @drop(given, held))
}

// Whether a drop is just the units that a hair has lost, as a brush of this radius leaves them.
spec fn is_loss(drop: Drop, had: Ink, has: Ink, radius: F64) -> Bool {
  (water, soot) = (had.water - has.water, had.soot - has.soot)
  water >= 0
    and soot >= 0
    and identical(drop.soot, F64(soot) * soot_density * radius)
    and identical(drop.water, F64(water + soot) * water_depth * radius)
}

// Thin ink from a wet hair runs into the paper. Thick or scant ink stays where it's rubbed.
fn Trail.drop(self, given: Ink, held: Ink) -> Drop {
  // A little thick ink runs from a hair that's soaked or held still. In a fine line, even that much
  // would wet the paper for the hairs behind it, and theirs would all run too.
  oozing = if @lingered > held_still_after { 1.0 } else { ramp(0.62, 0.8, held.wetness()) }
  when_wet = mix(thin_runniness, thick_runniness * oozing, ramp(0.3, 1.0, held.darkness()))
  Drop {
    soot: F64(given.soot) * soot_density * @radius,
    water: F64(given.units()) * water_depth * @radius,
    runniness: ramp(0.25, 0.7, held.wetness()) * when_wet,
  }
}
