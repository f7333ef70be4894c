import ./helpers { dipped }
import ./touching { are_touching }

fn pressed(take brush: Brush, spread: F64) -> Brush {
  for _ in 0..20 { brush.bend(Bend { spread, drag: vec2(0.0, 1.0) }) }
  brush
}

fn width(brush: Brush) -> F64 {
  var widest = 0.0
  for tip in brush.tips { widest = max(widest, 2.0 * tip.x.abs()) }
  widest
}

test "a full dip fills every hair, and a deeper dip always takes up more" {
  expect dipped(100, 25).loads.inks.all(ink => ink == Ink { water: 75_000, soot: 25_000 })
  expect dipped(0).loads.units() == 0
  for depth in 5..100 by 5 {
    expect dipped(depth).loads.units() < dipped(depth + 5).loads.units()
  }
}

test "a shallow dip in black darkens a brush full of water, and leaves the water above it" {
  var brush = dipped(100, 0)
  brush.dip(40, 100)
  expect brush.loads.units() == hair_count * capacity
  expect brush.loads.soot() == dipped(40).loads.soot() and brush.loads.soot() > 0
}

test "a touch of black darkens that side, and leaves the other as it was" (side: Side) {
  var brush = dipped(100, 0)
  brush.touch_side(side)
  for id, hair in hairs {
    toward = hair.root.x * side.x + hair.root.y * side.y
    if toward > 0.8 { expect brush.loads.inks[id].darkness() > 0.4 }
    if toward < 0.0 { expect brush.loads.inks[id].soot == 0 }
  }
}

test "blotting takes half the ink" {
  var brush = dipped(100)
  brush.blot()
  expect brush.loads.units() == 12_000_000
}

test "a wet brush comes to one point, and a dry one is all loose hairs" {
  expect dipped(100).clumps.all.size == 1
  expect Brush.dry().clumps.all.size == hair_count
  expect width(dipped(100)) < width(Brush.dry()) / 3.0
}

test "pressing spreads the hairs and splits a damp brush, which joins up again in the air" {
  (light, hard) = (pressed(dipped(60), 0.1), pressed(dipped(60), 1.0))
  expect width(hard) > 2.0 * width(light)
  expect hard.clumps.all.size > light.clumps.all.size

  var lifted = copy hard
  lifted.lift()
  expect lifted.clumps.all.size < hard.clumps.all.size
  expect lifted.loads.units() == dipped(60).loads.units()
}

test "water holds a clump as well as ink does, and the sideways pull is what splits it" {
  (water, black) = (pressed(dipped(85, 0), 1.0), pressed(dipped(85, 100), 1.0))
  expect water.clumps == black.clumps and 2 <= water.clumps.all.size <= 4
}

test "a shallow dip clings in the middle, where it's wet, and its dry rim is loose" {
  // A trace of ink creeps to the rim, which is enough to hold a pair.
  for clump in dipped(20).clumps.all {
    if clump.any(id => hairs[id].root.length() < 0.2) { expect clump.size >= 10 }
    if clump.any(id => hairs[id].root.length() > 0.9) { expect clump.size <= 2 }
  }
}

test "a damp brush is torn along the stroke, as well as across it" {
  bend = Bend { spread: 1.0, drag: vec2(0.0, 1.0) }
  brush = pressed(dipped(45), 1.0)

  // No hair is over a third full, and a clump of those holds less than 0.45 of the radius.
  expect brush.loads.inks.all(ink => ink.units() < capacity / 3)
  for clump in brush.clumps.all {
    for a in clump {
      for b in clump {
        apart = brush.aim(a, 1.0, bend.drag) - brush.aim(b, 1.0, bend.drag)
        expect apart.x < 0.45 and apart.y < 0.45
      }
    }
  }
}

test "as the brush bends, ink creeps, but only in hairs whose tips touch another's" {
  var brush = pressed(dipped(25), 1.0)
  before = copy brush.loads.inks
  brush.bend(Bend { spread: 1.0 })
  expect brush.loads.inks != before

  var lone_hairs = 0
  for id, tip in brush.tips {
    if brush.tips.count(other => (other - tip).length() <= 0.09) > 1 { continue }
    lone_hairs += 1
    expect brush.loads.inks[id] == before[id]
  }

  expect lone_hairs > 5
}

test "a damp brush's clumps share no ink across the gaps between them" {
  var brush = dipped(55)
  held = brush.clumps.all.map(clump => clump.sum(id => Int(brush.loads.inks[id].units())))
  brush.bend(Bend {})
  expect held.size > 1
  expect held == brush.clumps.all.map(clump => clump.sum(id => Int(brush.loads.inks[id].units())))
}

fn pinched(take brush: Brush) -> Brush {
  brush.take_up(Hold { shape: :flat })
  brush
}

test "a flat brush is as wide as a round one fully spread, and at most a quarter as thick" (
  depth: Percent,
  spread: Percent,
  way: u8,
) {
  var brush = pinched(dipped(depth))
  drag = turned(vec2(1.0, 0.0), F64(way))
  for _ in 0..5 {
    expect 1.85 < width(brush) < 2.2 and brush.tips.all(tip => 2.0 * tip.y.abs() < 1.85 / 4.0)
    brush.bend(Bend { spread: F64(spread) / 100.0, drag })
  }

  expect 1.85 < width(pressed(dipped(100), 1.0)) < 2.2
}

test "pinching tears a damp brush by where its hairs lie in the row" {
  brush = pinched(dipped(45))

  // No hair is over a third full, and a clump of those holds less than 0.45 of the radius.
  for clump in brush.clumps.all {
    for a in clump {
      for b in clump { expect (brush.tips[a] - brush.tips[b]).x < 0.45 }
    }
  }

  expect pinched(dipped(100)).clumps.all.size == 1
}

test "in a flat brush, ink creeps between hairs that only the pinch has brought together" {
  var brush = pinched(Brush.dry())
  brush.loads.dip(20, capacity, 100)
  brush.bend(Bend {})
  var strangers = 0
  for id, ink in brush.loads.inks {
    if ink.units() == 0 { continue }
    expect (brush.tips[id] - brush.tips[20]).length() < 0.3
    if are_touching(brush.tips[id], brush.tips[20])
        and (hairs[id].root - hairs[20].root).length() > 0.17 {
      strangers += 1
    }
  }

  expect strangers > 0
}
