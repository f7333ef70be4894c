// What the brush paints in each hold. Distances are in the sheet's pixels.
import math
import vectors { vec2 }
import ./brush { Care, Side }
import ./curves { mix, turned }
import ./desk { Desk, Drag, Mark }
import ./recipes { Recipe }

const right = vec2(1.0, 0.0)
const down = vec2(0.0, 1.0)

// Wet ink has a fringe that's too faint to see, so a mark's width leaves out shades up to this.
const faint = 20

fn mark(recipe: Recipe, hold: Hold, drag: Drag) -> Mark {
  var desk = Desk(recipe, hold)
  desk.draw(drag)
}

// How far the ink reaches from side to side, in a stretch of the mark.
fn Mark.width_in(self, first: Int, last: Int) -> Int {
  var inked = List<Int>()
  for across in -70..=70 {
    for along in first..=last {
      if @shade(along, across) > faint { inked.push(across) }
    }
  }

  (inked.max() else return 0) - inked[0] + 1
}

fn Mark.width_at(self, along: Int) -> Int { @width_in(along, along) }

fn line_width(weight: Percent, speed: F64, pressure: F64? = none) -> Int {
  mark(:line, Hold { weight }, Drag { speed, pressure }).width_at(150)
}

test "Weight sets how wide a slow Line is, and speed spreads it the rest of the way" {
  set_time_limit(120s)
  expect 0 < line_width(0, 0.03) <= 7 and line_width(0, 3.0) >= 22
  expect (line_width(40, 0.03) - 16).abs() <= 1 and (line_width(40, 3.0) - 24).abs() <= 1
  expect line_width(100, 0.03) >= 24 and line_width(100, 3.0) >= 24
}

test "a pen ignores Weight" {
  drag = Drag { speed: 0.2, pressure: 0.3 }
  drawn = mark(:line, Hold { weight: each(0, 100) }, drag)
  expect drawn == mark(:line, Hold {}, drag) and (drawn.width_at(150) - 10).abs() <= 1
}

test "a change of Weight swells a stroke smoothly, and the stroke goes on" {
  var desk = Desk(:line, Hold { weight: 0 })
  drawn = desk.draw_while(Drag { speed: 0.2 }, along => Hold {
    weight: if along < 99.0 { 0 } else { 100 },
  })

  expect drawn.width_at(90) <= 12 and drawn.width_at(200) >= 24
  for along in 10..240 {
    expect (drawn.width_at(along + 1) - drawn.width_at(along)).abs() <= 4
  }
}

// How wide a mark is left by holding a Line still for so many frames.
fn blot_width(weight: Percent, frames: Int) -> Int {
  var desk = Desk(:line, Hold { weight })
  drag = Drag {}
  desk.session.handle(:act(:press(drag.sample(0.0), desk.radius)))
  for frame in 0..frames { _ = desk.session.advance(F64(frame) * 16.0) }
  _ = desk.session.step_away()
  desk.mark(drag).width_in(-15, 15)
}

test "Weight spreads a brush that's held still, and a long rest still floods the paper" {
  expect 0 < blot_width(0, frames: 12) <= 7
    and blot_width(100, frames: 12) >= 2 * blot_width(40, frames: 12)
  expect blot_width(40, frames: 100) > 24
}

test "a crawl stays fine when the mouse moves by whole pixels, with rests between them" {
  var desk = Desk(:line, Hold { weight: 0 })
  drag = Drag { speed: 0.02 }
  desk.session.handle(:act(:press(drag.sample(0.0), desk.radius)))
  for frame in 1..=600 {
    if frame % 5 == 0 {
      desk.session.handle(:act(:move(drag.sample(F64(frame) * 0.32))))
    }

    _ = desk.session.advance(F64(frame) * 16.0)
  }

  _ = desk.session.step_away()
  expect 0 < desk.mark(drag).width_in(20, 180) <= 8
}

// Whether the edge at this side, 1 for the lower and -1 for the upper, is much the darker.
fn Mark.has_dark_edge(self, side: Int) -> Bool {
  @mean_shade(50, side * 45 - 10, 150, 21) > 2.0 * @mean_shade(50, -side * 45 - 10, 150, 21)
}

test "a Cloud's dark side turns with the brush, and is loaded underneath at any turn" {
  set_time_limit(120s)
  var desk = Desk(:cloud, Hold {}, rows: 10)
  expect desk.draw(Drag {}).has_dark_edge(1)
  desk.load(:cloud)
  desk.hold(Hold { turn: 180 })
  expect desk.draw(Drag { from: vec2(100.0, 300.0) }).has_dark_edge(-1)
  desk.load(:cloud)
  expect desk.draw(Drag { from: vec2(100.0, 500.0) }).has_dark_edge(1)
}

test "a turn is clockwise, so a quarter takes the underside to the left" {
  // On a stroke downward, `across` counts to the left.
  expect mark(:cloud, Hold { turn: 90 }, Drag { way: down }).has_dark_edge(1)
}

test "the side that's touched in black is that side on the paper" (
  side: Side,
  shape: Shape,
  steps: u8,
) {
  var desk = Desk(:cloud, Hold { shape }.turned(steps), columns: 1, rows: 1)
  for care in [Care.dip(100, 0), Care.touch(side)] { desk.care(care) }
  brush = desk.session.studio.brush
  outs = brush.tips.map(tip => tip.dot(vec2(side.x, side.y)))
  var near = 0.0, far = 0.0
  for out in outs { (near, far) = (max(near, out), min(far, out)) }
  for id, ink in brush.loads.inks {
    if outs[id] > mix(far, near, 0.92) { expect ink.darkness() > 0.25 }
    if outs[id] < mix(far, near, 0.35) { expect ink.soot == 0 }
  }
}

const flat = Hold { shape: :flat }

test "flat rain lands at its full width, and a light pen leaves less ink across it" {
  set_time_limit(120s)
  drag = Drag { way: down, length: 60.0, speed: each(0.2, 1.0, 3.0) }
  (mouse, pen) = (mark(:rain, flat, drag), mark(:rain, flat, Drag { ..drag, pressure: 0.1 }))
  expect 100 <= mouse.width_in(-20, 20) <= 135 and 100 <= pen.width_in(-20, 20) <= 135
  expect pen.mean_shade(-20, -70, 41, 141) < mouse.mean_shade(-20, -70, 41, 141)
}

test "even the lightest touch of a flat brush marks each quarter of its row" {
  drawn = mark(:rain, flat, Drag { way: down, speed: 0.2, pressure: each(0.0, 0.1) })
  for first in -60..60 by 30 { expect drawn.mean_shade(50, first, 150, 30) > 1.0 }
}

test "a flat Line is broad across its row, and thin along it" {
  set_time_limit(120s)
  (turn, broad, thin) = each(
    (0, down, right),
    (90, right, down),
    (45, turned(right, -tau / 8.0), turned(right, tau / 8.0)),
  )

  hold = Hold { ..flat, turn }
  across = mark(:line, hold, Drag { way: broad, from: vec2(100.0, 220.0), length: 180.0 })
  along = mark(:line, hold, Drag { way: thin })
  for at in 10..=160 by 10 {
    expect 22 <= across.width_at(at) <= 28 and 0 < along.width_at(at) <= 8
  }
}

test "turning a flat Line in a stroke makes one unbroken mark, which one Undo removes" {
  set_time_limit(120s)
  var desk = Desk(:line, flat, columns: 12, rows: 4)
  drawn = desk.draw_while(Drag { length: 500.0 }, along => {
    flat.turned(((along - 180.0) / 12.0).to_int_clamped(0, 6))
  })

  expect drawn.width_at(150) <= 8 and drawn.width_at(400) >= 22
  for along in 0..500 { expect drawn.width_at(along) > 0 }
  for along in 180..320 {
    expect (drawn.width_at(along + 1) - drawn.width_at(along)).abs() <= 3
  }

  desk.session.handle(:undo)
  expect desk.session.studio.sheet.snapshot().is_blank() and not desk.session.history.can_undo()
}

test "a new Shape waits for the next stroke" {
  var desk = Desk(:line, Hold {})
  expect desk.draw_while(Drag {}, _ => flat) == mark(:line, Hold {}, Drag {})
  desk.load(:line)
  expect 0 < desk.draw(Drag { from: vec2(100.0, 300.0) }).width_at(150) <= 8
}

// The mean shade at each of the 120 pixels across it.
fn Mark.streaks(self) -> List<F64> { List.filled_by(120, at => @mean_shade(50, at - 60, 150, 1)) }

// How alike two sets of streaks are, up to 1.0.
fn correlation(a: [F64], b: [F64]) -> F64 {
  covariance(a, b) / (covariance(a, a) * covariance(b, b)).sqrt()
}

fn covariance(a: [F64], b: [F64]) -> F64 {
  var products = 0.0
  for at, value in a { products += value * b[at] }
  products - math.sum_of(a, value => value) * math.sum_of(b, value => value) / F64(a.size)
}

test "no two flicks of rain in a row have the same streaks, until one is undone and made again" {
  set_time_limit(240s)
  is_refilling = each(true, false)
  var desk = Desk(:rain, Hold { shape: each(Shape.round, Shape.flat) }, columns: 12, rows: 10)
  desk.session.handle(:set_refilling(is_refilling))
  drags = [100.0, 250.0, 400.0, 550.0].map(x => {
    Drag { way: down, length: 400.0, from: vec2(x, 40.0) }
  })

  var flicks = List<Mark>()
  for drag in drags {
    if not is_refilling { desk.load(:rain) }
    flicks.push(desk.draw(drag))
  }

  for at in 1..4 {
    expect correlation(flicks[at - 1].streaks(), flicks[at].streaks()) <= 0.8
  }

  desk.session.handle(:undo)
  expect desk.draw(drags[3]).streaks() == flicks[3].streaks()
}

test "a flick differs from the next, however many came before" (shape: Shape, strokes: u8) {
  set_time_limit(240s)
  var desk = Desk(:rain, Hold { shape }, columns: 6, rows: 6, strokes: strokes)
  first = desk.draw(Drag { way: down })
  desk.load(:rain)
  second = desk.draw(Drag { way: down, from: vec2(260.0, 100.0) })
  expect correlation(first.streaks(), second.streaks()) <= 0.8
}

test "a Line keeps its widths, however the hairs have fallen" (strokes: u8) {
  set_time_limit(240s)
  for (hold, speed, along, least, most) in [
    (Hold { weight: 0 }, 0.03, 30, 1, 7),
    (Hold { weight: 100 }, 3.0, 150, 24, 28),
    (flat, 1.0, 50, 1, 8),
    (Hold { ..flat, turn: 90 }, 1.0, 50, 22, 28),
  ] {
    var desk = Desk(:line, hold, columns: 6, rows: 6, strokes: strokes)
    drawn = desk.draw(Drag { speed, length: F64(along) + 30.0 })
    expect least <= drawn.width_at(along) <= most
  }
}

test "the hold changes no hair's ink, isn't a step for Undo, and doesn't count as loading" {
  var desk = Desk(:cloud, Hold {})
  _ = desk.draw(Drag { length: 200.0 })
  left = copy desk.session.studio.brush.loads
  desk.hold(desk.session.hold.reshaped())
  for _ in 0..25 { desk.hold(desk.session.hold.turned(1)) }
  for _ in 0..5 { desk.hold(desk.session.hold.weighed(-10)) }
  _ = desk.session.advance(desk.now + 16.0)
  held = Hold { shape: :flat, turn: 15, weight: 0 }
  expect desk.session.hold == held and desk.session.studio.brush.loads == left

  desk.session.handle(:undo)
  expect desk.session.studio.sheet.snapshot().is_blank() and desk.session.hold == held
  expect desk.session.studio.brush.loads.percent_full() == 100
}

test "a stroke has the same streaks, whatever holds were tried before it" (tried: [Hold; 2]) {
  set_time_limit(120s)
  var desk = Desk(:rain, Hold {}, columns: 3, rows: 3)
  first = desk.draw(Drag { length: 60.0 })
  desk.session.handle(:undo)
  for hold in tried { desk.hold(hold) }
  desk.hold(Hold {})
  expect desk.draw(Drag { length: 60.0 }) == first
}
