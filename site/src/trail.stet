// Where the brush meets the paper: each hair is dragged along its own path, and gives its own ink.
import ./brush { Brush, units_of }
import ./curves { Point, mix, ramp }
import ./grain
import ./hairs { Hair, hairs }
import ./ink { Ink }
import ./loads { hair_count }
import ./sheet { Contact, Drop, Sheet }
import ./stroke { Pose }

// The share of its capacity that a full hair gives for each pixel that it's dragged.
const flow_rate = 0.00055

// Resting for a millisecond gives as much ink as moving this many pixels.
const seepage = 0.09

// The soot and the water that a unit adds to one pixel, for each pixel of the brush's radius. A
// larger brush has thicker hairs, whose units are larger.
const soot_density = 0.001
const water_depth = 0.00022

// A stroke in progress, with the point of the sheet that each hair has reached.
pub type Trail { radius: F64, at: Point, points: List<Point>, contact: Contact = Contact() }

pub fn Trail.new(brush: Brush, at: Point, radius: F64) -> Trail {
  Trail { radius, at, points: brush.tips.map(tip => at + tip * radius) }
}

// Moves the brush on by one short step.
pub fn Trail.extend(edit self, pose: Pose, edit brush: Brush, edit sheet: Sheet) {
  brush.bend(pose.bend)
  effort = (pose.at - @at).length() + pose.duration * seepage
  haste = (pose.haste() * 100.0).to_int_clamped(0, 100)
  @at = pose.at

  for id in 0..hair_count {
    from = replace(edit @points[id], pose.at + brush.tips[id] * @radius)
    (held, press) = (brush.loads.inks[id], pressing(hairs[id], pose.bend.spread))
    if press == 0.0 or held.units() == 0 { continue }

    sheet.feel(from, @points[id], grain.level(held.units(), haste), edit @contact)

    // A few bumps scrape off more than their share, which keeps a dry brush's specks dark.
    wanted = units_of(flow(hairs[id], held) * press * effort * @contact.share.cbrt())
    given = brush.give(id, wanted)
    sheet.soak(@contact, @drop(given, held))
  }
}

// Ink from a wet hair runs into the paper, and ink from a dry one stays where it's rubbed.
fn Trail.drop(self, given: Ink, held: Ink) -> Drop {
  Drop {
    soot: F64(given.soot) * soot_density * @radius,
    water: F64(given.units()) * water_depth * @radius,
    runniness: 0.92 * ramp(0.3, 0.75, held.wetness()),
  }
}

// How firmly a hair is on the paper. At first only the longest are, which makes a fine line.
fn pressing(hair: Hair, spread: F64) -> F64 { ramp(0.0, 0.08, hair.length - (0.9 - 0.62 * spread)) }

// Ink flows more slowly as it runs low.
fn flow(hair: Hair, held: Ink) -> F64 { flow_rate * hair.flow * mix(0.9, 1.0, held.wetness()) }
