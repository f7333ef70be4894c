import ./helpers { dipped, mean_shade }

test "the scrap shows what the same stroke then leaves on a sheet" {
  brush = dipped(each(45, 70), 20)
  var rehearsal = Rehearsal(brush, 40.0), studio = Studio(Picture.blank(24, 2), brush)
  while not rehearsal.is_done() { _ = rehearsal.advance() }

  studio.apply(:press(sample_at(margin), 40.0))
  for frame in 2..300 {
    studio.apply(if frame < 100 { :move(sample_at(F64(frame) * 15.0)) } else { :lift })
    _ = studio.advance(F64(frame) * 15.0 / speed)
  }

  (scrap, sheet) = (rehearsal.studio.sheet.picture, studio.sheet.snapshot())
  expect mean_shade(scrap, 100, 0, 200, 120) > 20.0
  for left in 100..1300 by 200 {
    expect mean_shade(scrap, left, 0, 200, 120).is_near(mean_shade(sheet, left, 0, 200, 120), 4.0)
  }
}
