// The hairs are pulled into a row across the stroke, with this gap between each and the next.
fn fanned(gap: Int, units: Units) -> Tugs {
  List.filled_by(hair_count, hair => Tug { across: hair * gap, along: 0, units })
}

test "a clump holds a pull that equals its cohesion, and splits at one more" {
  var tugs = fanned(0, capacity / 2)
  expect cohesion([0, 1], tugs) == 750
  tugs[1].along = 750
  expect split([0, 1], tugs) == [[0, 1]]
  tugs[1].along = 751
  expect split([0, 1], tugs) == [[0], [1]]
}

test "a clump tears at its widest gap" {
  var tugs = fanned(10, capacity / 20)
  for hair in 5..8 { tugs[hair].across += 500 }
  expect split([7, 0, 6, 1, 5, 2, 4, 3], tugs) == [[0, 1, 2, 3, 4], [5, 6, 7]]
}

test "under the same pull, a drier brush is in more clumps" {
  counts = [capacity, capacity / 4, capacity / 20, 0].map(units => {
    var clumps = Clumps.gathered()
    clumps.regroup(fanned(10, units))
    clumps.all.size
  })

  expect counts[0] == 1 and counts[0] < counts[1] < counts[2] < counts[3]
  expect counts[3] == hair_count
}

test "wet clumps join again when the pull eases, and dry hairs stay apart" {
  var clumps = Clumps.gathered()
  clumps.regroup(fanned(40, capacity / 2))
  expect clumps.all.size >= 8
  clumps.regroup(fanned(1, capacity / 2))
  expect clumps.all.size == 1
  clumps.regroup(fanned(40, 0))
  clumps.regroup(fanned(1, 0))
  expect clumps.all.size == hair_count
}

test "a clump at its limit stays whole, though its pieces wouldn't join again" {
  var tugs = fanned(0, capacity / 2), clumps = Clumps.gathered()
  tugs[1].along = 750
  clumps.regroup(tugs)
  expect clumps == Clumps.gathered()

  tugs[1].along = 751
  clumps.regroup(tugs)
  expect clumps.all.size == 2

  // They join at 85% of the cohesion, which is 637.5.
  tugs[1].along = 638
  clumps.regroup(tugs)
  expect clumps.all.size == 2
  tugs[1].along = 637
  clumps.regroup(tugs)
  expect clumps.all.size == 1
}

test "the pull is the greatest distance between two hairs" (pulled: List<Tug>) {
  var tugs = fanned(0, 0), widest = 0
  clump: Clump = List.filled_by(min(pulled.size, hair_count), hair => hair)
  for hair in clump { tugs[hair] = pulled[hair] }
  for a in clump {
    for b in clump {
      widest = max(widest, max(tugs[a].across - tugs[b].across, tugs[a].along - tugs[b].along))
    }
  }

  expect pull(clump, tugs) == if clump.size > 1 { max(widest, 1) } else { 0 }
}
