import math { pi }
import vectors { vec2 }
import ./curves { Point }
import ./helpers { dipped, shade_at, worn }
import ./hold { Hold, Shape, Turn }
import ./ink { Percent }
import ./picture { Picture, tile_size }
import ./stroke { Sample }
import ./studio { Studio }

test "a recipe gives the same ink whatever was on the brush" (recipe: Recipe) {
  var dirty = dipped(100)
  for care in recipe.steps() { dirty.care(care) }
  expect dirty.loads == recipe.brush().loads and dirty.loads.soot() > 0
}

const start = vec2(80.0, 80.0)

// A whole stroke of 1,400 pixels, at a steady speed in pixels a millisecond.
fn stroke(
  recipe: Recipe,
  way: Point,
  speed: F64,
  pressure: F64?,
  hold: Hold = Hold {},
  strokes: u8 = 0,
  is_stirred: Bool = false,
) -> Studio {
  end = start + way * 1400.0
  span = (end.x / 60.0 + 3.0, end.y / 60.0 + 3.0)
  blank = Picture.blank(span.0.to_int_clamped(1, 32), span.1.to_int_clamped(1, 32))
  var studio = Studio(blank, worn(strokes)), time = 0.0
  for care in recipe.steps() { studio.apply(:care(care)) }
  if is_stirred { studio.apply(:care(:stir), hold) }
  studio.apply(:press(Sample { at: start, time, pressure }, F64(recipe.radius)), hold)
  while time * speed < 1400.0 {
    time += 8.0
    studio.apply(:move(Sample { at: start + way * (time * speed), time, pressure }), hold)
  }

  studio.apply(:lift)
  studio
}

// The shade that a stroke has left in each 200 pixels of its length, and the units still in the
// brush.
data Fall { bands: List<Int>, left: Int }

fn rain(way: Point, speed: F64, pressure: F64?, hold: Hold = Hold {}, strokes: u8 = 0) -> Fall {
  studio = stroke(:rain, way, speed, pressure, hold, strokes)
  Fall { bands: bands_of(studio.sheet.snapshot(), way), left: studio.brush.loads.units() }
}

fn bands_of(picture: Picture, way: Point) -> List<Int> {
  var bands = List.filled(7, 0)
  for tile, shades in picture.tiles {
    (left, top) = picture.corner(tile)
    for at, shade in shades.value {
      if shade == 0 { continue }
      pixel = vec2(F64(left + at % tile_size), F64(top + at / tile_size))
      bands[((pixel - start).dot(way) / 200.0).to_int_clamped(0, 6)] += shade
    }
  }

  bands
}

test "rain from a mouse or a firm pen leaves 99% in 600 pixels, and its last specks within 1,200" {
  set_time_limit(120s)
  way = each(vec2(0.0, 1.0), vec2(1.0, 0.0), vec2(0.6, 0.8))
  fall = rain(way, speed: each(0.2, 1.0, 3.0), pressure: each(none, some(0.5), some(1.0)))
  expect fall.bands[0] > fall.bands[1] > fall.bands[2] > fall.bands[3]
  expect fall.bands[..3].sum() * 100 > fall.bands.sum() * 99
  expect fall.bands[6] == 0 and fall.left == 0
}

test "rain from a light pen leaves 99% in 600 pixels, and nothing past 1,200" {
  set_time_limit(120s)
  pressure = each(0.0, 0.05, 0.1, 0.2, 0.3)
  fall = rain(vec2(0.0, 1.0), speed: each(0.2, 1.0, 3.0), pressure: pressure)
  expect fall.bands[0] > fall.bands[1] > fall.bands[2] > fall.bands[3]
  expect fall.bands[..3].sum() * 100 > fall.bands.sum() * 99 and fall.bands[6] == 0
}

// In tenths of a pixel a millisecond, from a crawl to a hard flick.
type Pace = Int where 1 <= it <= 60

test "rain fades at any pressure, pace and slant" (force: Percent, pace: Pace, slant: Percent) {
  set_time_limit(240s)
  angle = F64(slant) / 100.0 * pi / 2.0
  fall = rain(vec2(angle.sin(), angle.cos()), F64(pace) / 10.0, F64(force) / 100.0)
  expect fall.bands[..3].sum() * 100 > fall.bands.sum() * 99 and fall.bands[6] == 0
}

test "rain fades in either shape, at three turns, three weights and three pressures" {
  set_time_limit(240s)
  (weight, pressure) = each<(Percent, F64?)>(
    (0, none),
    (40, none),
    (100, none),
    (40, some(0.0)),
    (40, some(0.1)),
    (40, some(1.0)),
  )

  hold = Hold { shape: each(Shape.round, Shape.flat), turn: each(0, 45, 90), weight }
  fall = rain(vec2(1.0, 0.0), 1.0, pressure, hold)
  expect fall.bands[..3].sum() * 100 > fall.bands.sum() * 99 and fall.bands[6] == 0
}

test "rain fades however the brush is held, and however its hairs have fallen" (
  shape: Shape,
  steps: u8,
  weight: Percent,
  force: Percent?,
  pace: Pace,
  strokes: u8,
) {
  set_time_limit(240s)
  hold = Hold { shape, weight }.turned(steps)
  pressure = force.map(percent => F64(percent) / 100.0)
  fall = rain(vec2(1.0, 0.0), F64(pace) / 10.0, pressure, hold, strokes)
  expect fall.bands[..3].sum() * 100 > fall.bands.sum() * 99 and fall.bands[6] == 0
}

test "rain that's been stirred fades too" (
  shape: Shape,
  steps: u8,
  weight: Percent,
  force: Percent?,
  pace: Pace,
  strokes: u8,
) {
  set_time_limit(240s)
  (way, hold) = (vec2(1.0, 0.0), Hold { shape, weight }.turned(steps))
  pressure = force.map(percent => F64(percent) / 100.0)
  studio = stroke(:rain, way, F64(pace) / 10.0, pressure, hold, strokes, is_stirred: true)
  bands = bands_of(studio.sheet.snapshot(), way)
  expect bands[..3].sum() * 100 > bands.sum() * 99 and bands[6] == 0
}

test "rain fades even when a slow hair has fallen apart, or hairs are held just off the paper" {
  (speed, turn, strokes) = each<(F64, Turn, u8)>((2.8, 0, 108), (0.4439, 255, 190))
  expect rain(vec2(1.0, 0.0), speed, none, Hold { turn, weight: 0 }, strokes).bands[5..].sum() == 0
}

// The bands are in thousands, and come from strokes that the owner is happy with.
test "clouds and a mouse's strokes keep their look" {
  set_time_limit(120s)
  (recipe, pressure, bands) = each<(Recipe, F64?, List<Int>)>(
    (Recipe.cloud, some(0.1), [194, 304, 316, 328, 339, 351, 381]),
    (Recipe.cloud, none, [2321, 2898, 2821, 2806, 2713, 2399, 2285]),
    (Recipe.rain, none, [825, 239, 23, 2, 0, 0, 0]),
    (Recipe.line, none, [895, 982, 895, 498, 151, 26, 3]),
  )

  way = vec2(1.0, 0.0)
  for at, shade in bands_of(stroke(recipe, way, 1.0, pressure).sheet.snapshot(), way) {
    expect (shade / 1000 - bands[at]).abs() <= bands[at] / 10 + 1
  }
}

test "on the whole, later strokes are about as dark as the first" (recipe: Recipe) {
  set_time_limit(120s)
  way = vec2(1.0, 0.0)
  shades = List.filled_by(9, strokes => {
    bands_of(stroke(recipe, way, 1.0, none, Hold {}, u8(strokes)).sheet.snapshot(), way).sum()
  })

  expect (shades[1..].sum() / 8 - shades[0]).abs() <= shades[0] / 10
}

// The darkest shade in a stretch of a light, level stroke, and how wide the stretch is.
fn light_stretch(recipe: Recipe, from: Int, to: Int) -> (u8, Int) {
  picture = stroke(recipe, vec2(1.0, 0.0), speed: 1.0, pressure: 0.1).sheet.snapshot()
  var darkest: u8 = 0, rows = List<Int>()
  for y in 0..Int(picture.height()) {
    for x in 80 + from..=80 + to {
      darkest = max(darkest, shade_at(picture, x, y))
      if shade_at(picture, x, y) > 0 { rows.push(y) }
    }
  }

  (darkest, (rows.max() else 0) - (rows.min() else 0) + 1)
}

test "light rain starts dark and fine" {
  (darkest, width) = light_stretch(:rain, 80, 120)
  expect darkest > 200 and width < 25
}

test "a light Line is still black after 1,300 pixels" {
  expect light_stretch(:line, 1300, 1300).0 > 200
}
