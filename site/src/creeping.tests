import ./helpers { in_a_row }

test "ink creeps to a touching hair, whichever is named first" {
  var loads = Loads.dry()
  loads.dip(0, 2400, 50)
  creep(edit loads, [each((0, 1), (1, 0))], in_a_row(0.089))
  expect loads.inks[..2] == [Ink { water: 1150, soot: 1150 }, Ink { water: 50, soot: 50 }]
}

test "ink doesn't jump a gap" {
  var loads = Loads.dry()
  loads.dip(0, 2400, 50)
  creep(edit loads, [(0, 1)], in_a_row(0.091))
  creep(edit loads, [(0, 2)], in_a_row(0.05))
  expect loads.inks[0].units() == 2400
}

test "ink reaches a third hair only through the one between them" {
  var loads = Loads.dry()
  loads.dip(0, 57_600, 100)

  // Each touches the next, but the first doesn't touch the third.
  creep(edit loads, [(0, 2), (1, 2), (0, 1)], in_a_row(0.06))
  expect loads.inks[..3].map(ink => ink.soot) == [55_200, 2400, 0]
  creep(edit loads, [(0, 2), (1, 2)], in_a_row(0.06))
  expect loads.inks[..3].map(ink => ink.soot) == [55_200, 2300, 100]
}
