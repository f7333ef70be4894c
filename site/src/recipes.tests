import math { pi }
import vectors { vec2 }
import ./desk { Desk, Drag, paint }
import ./helpers { dipped, shade_at }
import ./hold { Hold, Shape, Turn }
import ./ink { Percent }
import ./picture { tile_size }

test "a recipe gives the same ink whatever was on the brush" (recipe: Recipe) {
  var dirty = dipped(100)
  for care in recipe.steps() { dirty.care(care) }
  expect dirty.loads == recipe.brush().loads and dirty.loads.soot() > 0
}

// A stroke of 1,400 pixels, from a mouse unless it's given a pressure.
const long = Drag { from: vec2(80.0, 80.0), length: 1400.0 }

// A desk with room for a drag.
fn desk_for(drag: Drag, recipe: Recipe, hold: Hold = Hold {}, strokes: u8 = 0) -> Desk {
  tiles = drag.sample(drag.length).at / F64(tile_size) + vec2(3.0, 3.0)
  (columns, rows) = (tiles.x.to_int_clamped(1, 32), tiles.y.to_int_clamped(1, 32))
  Desk(recipe, hold, columns, rows, strokes)
}

// The shade that a stroke has left in each 200 pixels of its length, and the units still in the
// brush.
data Fall { bands: List<Int>, left: Int }

fn fall_of(take desk: Desk, drag: Drag) -> Fall {
  paint(edit desk.session, drag, desk.radius)
  picture = desk.mark(drag).picture
  var bands = List.filled(7, 0)
  for tile, shades in picture.tiles {
    (left, top) = picture.corner(tile)
    for at, shade in shades.value {
      if shade == 0 { continue }
      pixel = vec2(F64(left + at % tile_size), F64(top + at / tile_size))
      bands[((pixel - drag.from).dot(drag.way) / 200.0).to_int_clamped(0, 6)] += shade
    }
  }

  Fall { bands, left: desk.session.studio.brush.loads.units() }
}

fn rain(drag: Drag, hold: Hold = Hold {}, strokes: u8 = 0) -> Fall {
  fall_of(desk_for(drag, :rain, hold, strokes), drag)
}

// Rain has to leave 99% of its mark in the first 600 pixels, and nothing past 1,200.
fn expect_faded(fall: Fall) {
  expect fall.bands[..3].sum() * 100 > fall.bands.sum() * 99 and fall.bands[6] == 0
}

test "rain from a mouse or a firm pen leaves 99% in 600 pixels, and its last specks within 1,200" {
  set_time_limit(120s)
  way = each(vec2(0.0, 1.0), vec2(1.0, 0.0), vec2(0.6, 0.8))
  pressure = each(none, some(0.5), some(1.0))
  fall = rain(Drag { ..long, way, speed: each(0.2, 1.0, 3.0), pressure })
  expect fall.bands[0] > fall.bands[1] > fall.bands[2] > fall.bands[3]
  expect_faded(fall)
  expect fall.left == 0
}

test "rain from a light pen leaves 99% in 600 pixels, and nothing past 1,200" {
  set_time_limit(120s)
  pressure = each(0.0, 0.05, 0.1, 0.2, 0.3)
  fall = rain(Drag { ..long, way: vec2(0.0, 1.0), speed: each(0.2, 1.0, 3.0), pressure })
  expect fall.bands[0] > fall.bands[1] > fall.bands[2] > fall.bands[3]
  expect_faded(fall)
}

// In tenths of a pixel a millisecond, from a crawl to a hard flick.
type Pace = Int where 1 <= it <= 60

fn paced(pace: Pace, force: Percent?) -> Drag {
  Drag { ..long, speed: F64(pace) / 10.0, pressure: force.map(percent => F64(percent) / 100.0) }
}

test "rain fades at any pressure, pace and slant" (force: Percent, pace: Pace, slant: Percent) {
  set_time_limit(240s)
  angle = F64(slant) / 100.0 * pi / 2.0
  expect_faded(rain(Drag { ..paced(pace, force), way: vec2(angle.sin(), angle.cos()) }))
}

test "rain fades in either shape, at three turns, three weights and three pressures" {
  set_time_limit(240s)
  (weight, pressure) = each<(Percent, F64?)>(
    (0, none),
    (40, none),
    (100, none),
    (40, some(0.0)),
    (40, some(0.1)),
    (40, some(1.0)),
  )

  hold = Hold { shape: each(Shape.round, Shape.flat), turn: each(0, 45, 90), weight }
  expect_faded(rain(Drag { ..long, pressure }, hold))
}

test "rain fades however the brush is held, and however its hairs have fallen" (
  shape: Shape,
  steps: u8,
  weight: Percent,
  force: Percent?,
  pace: Pace,
  strokes: u8,
) {
  set_time_limit(240s)
  expect_faded(rain(paced(pace, force), Hold { shape, weight }.turned(steps), strokes))
}

test "rain that's been stirred fades too" (
  shape: Shape,
  steps: u8,
  weight: Percent,
  force: Percent?,
  pace: Pace,
  strokes: u8,
) {
  set_time_limit(240s)
  var desk = desk_for(long, :rain, Hold { shape, weight }.turned(steps), strokes)
  desk.care(:stir)
  expect_faded(fall_of(desk, paced(pace, force)))
}

test "rain fades even when a slow hair has fallen apart, or hairs are held just off the paper" {
  (speed, turn, strokes) = each<(F64, Turn, u8)>((2.8, 0, 108), (0.4439, 255, 190))
  expect rain(Drag { ..long, speed }, Hold { turn, weight: 0 }, strokes).bands[5..].sum() == 0
}

// The bands are in thousands. They were measured from strokes that look right, and follow no rule.
test "clouds and a mouse's strokes keep their look" {
  set_time_limit(120s)
  (recipe, pressure, bands) = each<(Recipe, F64?, List<Int>)>(
    (Recipe.cloud, some(0.1), [194, 304, 316, 328, 339, 351, 381]),
    (Recipe.cloud, none, [2321, 2898, 2821, 2806, 2713, 2399, 2285]),
    (Recipe.rain, none, [825, 239, 23, 2, 0, 0, 0]),
    (Recipe.line, none, [895, 982, 895, 498, 151, 26, 3]),
  )

  for at, shade in fall_of(desk_for(long, recipe), Drag { ..long, pressure }).bands {
    expect (shade / 1000 - bands[at]).abs() <= bands[at] / 10 + 1
  }
}

test "on the whole, later strokes are about as dark as the first" (recipe: Recipe) {
  set_time_limit(120s)
  shades = List.filled_by(9, strokes => {
    fall_of(desk_for(long, recipe, strokes: u8(strokes)), long).bands.sum()
  })

  expect (shades[1..].sum() / 8 - shades[0]).abs() <= shades[0] / 10
}

// The darkest shade in a stretch of a light, level stroke, and how wide the stretch is.
fn light_stretch(recipe: Recipe, from: Int, to: Int) -> (u8, Int) {
  var desk = desk_for(long, recipe)
  paint(edit desk.session, Drag { ..long, pressure: 0.1 }, desk.radius)
  picture = desk.mark(long).picture
  var darkest: u8 = 0, rows = List<Int>()
  for y in 0..Int(picture.height()) {
    for x in 80 + from..=80 + to {
      darkest = max(darkest, shade_at(picture, x, y))
      if shade_at(picture, x, y) > 0 { rows.push(y) }
    }
  }

  (darkest, (rows.max() else 0) - (rows.min() else 0) + 1)
}

test "light rain starts dark and fine" {
  (darkest, width) = light_stretch(:rain, 80, 120)
  expect darkest > 200 and width < 25
}

test "a light Line is still black after 1,300 pixels" {
  expect light_stretch(:line, 1300, 1300).0 > 200
}
