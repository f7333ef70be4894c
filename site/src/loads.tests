import vectors { vec2 }

// The hairs stand in a row, this far apart.
fn row(gap: F64) -> Tips {
  List.filled_by(hair_count, hair => vec2(F64(hair) * gap, 0.0))
}

test "a shallow dip in black darkens a full hair without overfilling it" {
  var loads = Loads.dry()
  loads.dip(7, capacity, 10)
  loads.dip(7, 20_000, 100)
  expect loads.inks[7] == Ink { water: 72_000, soot: 28_000 }
  expect loads.units() == capacity
}

test "a hair gives until it's empty" {
  var loads = Loads.dry()
  loads.dip(0, 10, 100)
  expect [loads.give(0, 6).soot, loads.give(0, 6).soot, loads.give(0, 6).soot] == [6, 4, 0]
}

test "ink creeps to a touching hair, whichever is named first" {
  var loads = Loads.dry()
  loads.dip(0, 2400, 50)
  loads.wick([each((0, 1), (1, 0))], row(0.089))
  expect loads.inks[..2] == [Ink { water: 1150, soot: 1150 }, Ink { water: 50, soot: 50 }]
}

test "ink doesn't jump a gap" {
  var loads = Loads.dry()
  loads.dip(0, 2400, 50)
  loads.wick([(0, 1)], row(0.091))
  loads.wick([(0, 2)], row(0.05))
  expect loads.inks[0].units() == 2400
}

test "ink reaches a third hair only through the one between them" {
  var loads = Loads.dry()
  loads.dip(0, 57_600, 100)

  // Each touches the next, but the first doesn't touch the third.
  loads.wick([(0, 2), (1, 2), (0, 1)], row(0.06))
  expect loads.inks[..3].map(ink => ink.soot) == [55_200, 2400, 0]
  loads.wick([(0, 2), (1, 2)], row(0.06))
  expect loads.inks[..3].map(ink => ink.soot) == [55_200, 2300, 100]
}

test "tips touch at the same distance in every direction" {
  angle = F64(each(0..12)) / 2.0
  (from, way) = (vec2(0.3, -0.5), vec2(angle.cos(), angle.sin()))
  expect are_touching(from, from + way * 0.089) and not are_touching(from, from + way * 0.091)
}

test "stirring mixes two full hairs, and their odd units overfill neither" {
  var loads = Loads.dry()
  loads.dip(0, capacity, 0)
  loads.dip(1, capacity, 0)
  loads.dip(1, 7, 100)
  loads.stir([(0, 1)], row(0.089))
  expect loads.inks[..2] == [Ink { water: 99_997, soot: 3 }, Ink { water: 99_996, soot: 4 }]
}

test "stirring hands ink on from hair to hair, but never across a gap" {
  var loads = Loads.dry(), tips = row(0.06)
  tips[3].y = 0.07
  loads.dip(0, 90_000, 100)
  loads.stir([(0, 1), (1, 2), (2, 3), (0, 4)], tips)
  expect loads.inks[..3].all(ink => 29_999 <= ink.soot <= 30_001)
  expect loads.inks[..3].sum(ink => ink.soot) == 90_000 and loads.units() == 90_000
}
