test "ink that's drawn off has the mix of what's left" {
  var ink = Ink.mixed(1000, 25)
  expect ink.draw_off(200) == Ink { water: 150, soot: 50 }
  expect ink == Ink { water: 600, soot: 200 }
  expect ink.darkness() == 0.25 and ink.wetness() == 0.008
}

test "asking for too much gets what there is, and then nothing" {
  var ink = Ink { water: 3, soot: 4 }
  expect ink.draw_off(8) == Ink { water: 3, soot: 4 }
  expect ink.draw_off(8) == Ink {}
  expect ink.darkness() == 0.0
}
