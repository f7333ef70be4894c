import math
import vectors { vec2 }
import ./brush { Bend }
import ./helpers { dipped, mean_shade, shade_at }
import ./ink { Units, capacity }
import ./picture { Picture, density_of }
import ./recipes { Recipe }

// Drags the brush from the left edge along the middle of a sheet that's 1200 by 120.
fn sweep(edit brush: Brush, length: Int, spread: F64 = 0.9, speed: F64 = 1.0) -> Picture {
  var sheet = Sheet(Picture.blank(20, 2)), trail = Trail(brush, vec2(0.0, 60.0), 40.0)
  bend = Bend { spread, drag: vec2(1.0, 0.0) }
  for x in 0..length by 4 {
    pose = Pose { at: vec2(F64(x), 60.0), bend, speed, duration: 4.0 }
    trail.extend(pose, edit brush, edit sheet)
  }

  _ = sheet.develop()
  sheet.picture
}

// The density of the soot, summed over every pixel.
fn soot_in(picture: Picture) -> F64 {
  math.sum_of(picture.tiles, tile => math.sum_of(tile.value, shade => density_of(shade)))
}

// Every hair has this many units, so that none creeps.
fn evenly_loaded(units: Units, strength: Percent = 100) -> Brush {
  var brush = dipped(100, strength)
  for id in 0..hair_count { _ = brush.give(id, capacity - units) }
  brush
}

// Moves the brush on by one step from the middle of a sheet that's 240 each way.
fn step(edit brush: Brush, spread: F64, travel: F64, duration: F64) -> Sheet {
  var sheet = Sheet(Picture.blank(4, 4)), trail = Trail(brush, vec2(120.0, 120.0), 100.0)
  pose = Pose { at: vec2(120.0 + travel, 120.0), bend: Bend { spread }, duration }
  trail.extend(pose, edit brush, edit sheet)
  sheet
}

test "a shallow dip fades away, where a deep one is still dark" {
  var shallow = dipped(35), deep = dipped(100)
  (rain, cloud) = (sweep(edit shallow, 1200), sweep(edit deep, 1200))
  shades = [60, 300, 1100].map(x => mean_shade(rain, x, 40, 60, 40))
  expect shades[0] > 60.0 and shades[0] > shades[1] > shades[2] and shades[2] < 5.0
  expect mean_shade(cloud, 700, 40, 60, 40) > 180.0
}

test "the soot on the paper is what the hairs gave, less a little that dried on them" {
  var brush = dipped(100, 5)
  before = brush.loads.soot()
  picture = sweep(edit brush, 600)
  given = F64(before - brush.loads.soot()) * soot_density * 40.0
  expect 0.9 * given < soot_in(picture) < 1.02 * given
}

test "hairs that are asked for more than they have leave only what they had" {
  var brush = evenly_loaded(20)
  sheet = step(edit brush, 1.0, travel: 0.0, duration: 1000.0)
  given = F64(20 * hair_count - brush.loads.soot()) * soot_density * 100.0
  expect brush.loads.inks.count(ink => ink.units() == 0) > hair_count / 2
  expect 0.9 * given < soot_in(sheet.snapshot()) < 1.02 * given
}

test "only the hairs that are on the paper give ink, and only damp ones dry above it" {
  (units, dried) = each((3000, 136), (20_000, 136), (40_000, 0))
  var brush = evenly_loaded(units)
  _ = step(edit brush, 0.1, travel: 4.0, duration: 4.0)
  for id, hair in hairs {
    if hair.length < 0.83 { expect brush.loads.inks[id].units() == units - dried }
    if hair.length > 0.87 { expect brush.loads.inks[id].units() < units }
  }
}

test "a clumped brush marks the paper where its tips are, and not in the gaps" {
  var brush = evenly_loaded(20_000)
  for _ in 0..200 { brush.bend(Bend { spread: 1.0 }) }
  picture = step(edit brush, 1.0, travel: 0.0, duration: 30.0).snapshot()
  tips = brush.tips.map(tip => vec2(120.0, 120.0) + tip * 100.0)
  var inked = 0
  for y in 0..240 {
    for x in 0..240 {
      if shade_at(picture, x, y) == 0 { continue }
      inked += 1
      expect tips.any(tip => (tip - vec2(F64(x), F64(y))).length() < 1.5)
    }
  }

  expect inked > hair_count
}

test "thin ink from a full brush runs into the paper, and scant ink stays where it's rubbed" {
  var full = evenly_loaded(capacity, 10), scant = evenly_loaded(capacity / 5, 10)
  var wet = step(edit full, 1.0, travel: 4.0, duration: 400.0)
  rubbed = wet.snapshot()
  while not wet.is_dry() { wet.bleed() }
  expect wet.snapshot() != rubbed
  expect step(edit scant, 1.0, travel: 4.0, duration: 400.0).is_dry()

  given = Ink { water: 90, soot: 10 }
  trail = Trail(full, vec2(0.0, 0.0), 40.0)
  expect trail.drop(given, Ink.mixed(capacity, 10)).runniness > 0.9
  expect trail.drop(given, Ink.mixed(capacity, 100)).runniness < 0.2
}

test "at a fixed spread of 0.9, the Rain load has all but faded by 600 pixels" {
  var brush = Recipe.rain.brush()
  picture = sweep(edit brush, 1200, speed: each(0.5, 3.0))
  expect mean_shade(picture, 50, 30, 100, 60) > 30.0
  expect mean_shade(picture, 500, 0, 100, 120) < 1.5 and mean_shade(picture, 600, 0, 600, 120) < 0.1
}

test "a dry brush leaves no mark" {
  var brush = Brush.dry()
  expect sweep(edit brush, 200) == Picture.blank(20, 2)
}

test "a nearly dry brush marks only the bumps" {
  var brush = dipped(100)
  for _ in 0..5 { brush.blot() }
  picture = sweep(edit brush, 200)
  expect mean_shade(picture, 0, 40, 100, 40) > 5.0
  for y in 0..120 {
    for x in 0..260 {
      expect shade_at(picture, x, y) == 0 or grain.height_at(u16(x), u16(y)) > grain.bump_height
    }
  }
}

test "the side that touched black leaves the darker edge" {
  var brush = dipped(100, 5)
  brush.touch_side(:bottom)
  picture = sweep(edit brush, 300)
  expect mean_shade(picture, 100, 78, 100, 8) > 2.0 * mean_shade(picture, 100, 34, 100, 8)
}

test "a light touch makes a fine line, and a hard one a broad band" {
  var light = dipped(100), hard = dipped(100)
  (line, band) = (sweep(edit light, 200, spread: 0.1), sweep(edit hard, 200, spread: 1.0))
  expect mean_shade(line, 100, 58, 50, 4) > 100.0 and mean_shade(line, 100, 70, 50, 20) == 0.0
  expect mean_shade(band, 100, 70, 50, 15) > 100.0
}

test "a fast stroke skips over more of the paper" {
  var slow = dipped(40), fast = dipped(40)
  (dragged, flicked) = (sweep(edit slow, 200, speed: 0.3), sweep(edit fast, 200, speed: 3.0))
  expect mean_shade(flicked, 20, 30, 160, 60) < 0.85 * mean_shade(dragged, 20, 30, 160, 60)
}
