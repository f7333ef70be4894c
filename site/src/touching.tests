import vectors { vec2 }

test "tips touch at the same distance in every direction" {
  angle = F64(each(0..12)) / 2.0
  (from, way) = (vec2(0.3, -0.5), vec2(angle.cos(), angle.sin()))
  expect are_touching(from, from + way * 0.089) and not are_touching(from, from + way * 0.091)
}
