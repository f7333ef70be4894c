import ./helpers { dipped, mean_shade }

test "the scrap shows what the same stroke then leaves on a sheet" {
  brush = dipped(each(45, 70), 20)
  var rehearsal = Rehearsal(brush, 40.0, Hold {}), studio = Studio(Picture.blank(24, 2), brush)
  while not rehearsal.is_done() { _ = rehearsal.advance() }

  studio.apply(:press(sample_at(margin), 40.0), Hold {})
  for frame in 2..300 {
    studio.apply(if frame < 100 { :move(sample_at(F64(frame) * 15.0)) } else { :lift }, Hold {})
    _ = studio.advance(F64(frame) * 15.0 / speed)
  }

  (scrap, sheet) = (rehearsal.studio.sheet.picture, studio.sheet.snapshot())
  expect mean_shade(scrap, 100, 0, 200, 120) > 20.0
  for left in 100..1300 by 200 {
    expect mean_shade(scrap, left, 0, 200, 120).is_near(mean_shade(sheet, left, 0, 200, 120), 4.0)
  }
}

test "the largest brush is tried narrower, so that its stroke fits on the scrap" {
  var rehearsal = Rehearsal(dipped(100), 120.0, Hold {})
  for _ in 0..8 { _ = rehearsal.advance() }
  scrap = rehearsal.studio.sheet.picture
  expect mean_shade(scrap, 200, 20, 200, 10) > 100.0 and mean_shade(scrap, 200, 90, 200, 10) > 100.0
  expect mean_shade(scrap, 200, 0, 200, 2) < 5.0 and mean_shade(scrap, 200, 118, 200, 2) < 5.0
}

fn tried(brush: Brush, hold: Hold) -> Picture {
  var rehearsal = Rehearsal(brush, 40.0, hold)
  for _ in 0..6 { _ = rehearsal.advance() }
  rehearsal.studio.sheet.picture
}

test "a flat brush is tried broadside, at any turn" {
  scrap = tried(dipped(100), Hold { shape: :flat }.turned(each(0..24)))
  expect mean_shade(scrap, 30, 25, 100, 10) > 100.0 and mean_shade(scrap, 30, 85, 100, 10) > 100.0
}

test "the scrap uses the weight, a round brush's turn, and the way that the hairs lie" {
  var brush = dipped(100, 0)
  brush.touch_side(:bottom)
  uppers = [0, 180].map(turn => mean_shade(tried(brush, Hold { turn }), 100, 30, 200, 10))
  expect uppers[0] < 5.0 and uppers[1] > 50.0
  edges = [0, 100].map(weight => mean_shade(tried(brush, Hold { weight }), 100, 90, 200, 6))
  expect edges[1] > 2.0 * edges[0]

  var fallen = copy brush
  fallen.fall(brush.lie.next())
  expect tried(fallen, Hold {}) != tried(brush, Hold {})
}
