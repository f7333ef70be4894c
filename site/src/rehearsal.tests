import ./helpers { dipped, mean_shade }

test "the scrap shows what the same stroke then leaves on a sheet" {
  brush = dipped(each(45, 70), 20)
  var rehearsal = Rehearsal(brush, 40.0), studio = Studio(Picture.blank(24, 2), brush)
  while not rehearsal.is_done() { _ = rehearsal.advance() }

  studio.apply(:press(sample_at(margin), 40.0))
  for frame in 2..300 {
    studio.apply(if frame < 100 { :move(sample_at(F64(frame) * 15.0)) } else { :lift })
    _ = studio.advance(F64(frame) * 15.0 / speed)
  }

  (scrap, sheet) = (rehearsal.studio.sheet.picture, studio.sheet.snapshot())
  expect mean_shade(scrap, 100, 0, 200, 120) > 20.0
  for left in 100..1300 by 200 {
    expect mean_shade(scrap, left, 0, 200, 120).is_near(mean_shade(sheet, left, 0, 200, 120), 4.0)
  }
}

test "the largest brush is tried narrower, so that its stroke fits on the scrap" {
  var rehearsal = Rehearsal(dipped(100), 120.0)
  for _ in 0..8 { _ = rehearsal.advance() }
  scrap = rehearsal.studio.sheet.picture
  expect mean_shade(scrap, 200, 20, 200, 10) > 100.0 and mean_shade(scrap, 200, 90, 200, 10) > 100.0
  expect mean_shade(scrap, 200, 0, 200, 2) < 5.0 and mean_shade(scrap, 200, 118, 200, 2) < 5.0
}
