test "a shallow dip in black darkens a full hair without overfilling it" {
  var loads = Loads.dry()
  loads.dip(7, capacity, 10)
  loads.dip(7, 20_000, 100)
  expect loads.inks[7] == Ink { water: 72_000, soot: 28_000 }
  expect loads.units() == capacity
}

test "a hair gives until it's empty" {
  var loads = Loads.dry()
  loads.dip(0, 10, 100)
  expect [loads.give(0, 6).soot, loads.give(0, 6).soot, loads.give(0, 6).soot] == [6, 4, 0]
}
