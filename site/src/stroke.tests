import vectors { vec2 }

const usual = Hold {}

// A stroke 600 pixels to the right, which is reported every 10 pixels.
fn straight(speed: F64, pressure: F64? = none) -> (Stroke, List<Pose>) {
  var stroke = Stroke(Sample { at: vec2(0.0, 0.0), time: 0.0, pressure }, 40.0, usual)
  var poses = List<Pose>()
  for x in 10..=600 by 10 {
    poses += stroke.follow(Sample { at: vec2(F64(x), 0.0), time: F64(x) / speed, pressure }, usual)
  }

  (stroke, poses)
}

fn spread_at(speed: F64, pressure: F64? = none) -> F64 {
  straight(speed, pressure).0.pose.bend.spread
}

test "speed spreads the hairs" {
  expect spread_at(0.1) < 0.55 < spread_at(0.6) < 0.8 < spread_at(3.0)
}

test "a pen's pressure spreads the hairs" {
  expect spread_at(0.1, 0.1) < 0.15 and spread_at(0.1, 0.9) > 0.85
}

test "the path has no gaps, however far apart the reports are" (points: List<(i8, i8)>) {
  var stroke = Stroke(Sample { at: vec2(0.0, 0.0), time: 0.0 }, 40.0, usual), at = vec2(0.0, 0.0)
  var poses = List<Pose>()
  for (x, y) in points {
    poses += stroke.follow(Sample { at: vec2(F64(x), F64(y)), time: 0.0 }, usual)
  }

  for pose in poses + stroke.finish() {
    expect (pose.at - at).length() <= 2.0 * step_length and 0.0 <= pose.bend.spread <= 1.0
    at = pose.at
  }
}

test "a slow stroke ends at the pointer, and a quick one flicks past it and tapers" {
  slow = straight(0.05).0.finish().last() else panic("it has a step")
  quick = straight(3.0).0.finish().last() else panic("it has a step")
  expect slow.at.x.is_near(600.0, 0.01)
  expect quick.at.x > 650.0 and quick.touch < 0.1
}

test "a mouse that reports every millisecond takes no more steps than it needs" {
  var stroke = Stroke(Sample { at: vec2(0.0, 0.0), time: 0.0 }, 40.0, usual), steps = 0
  for time in 1..=1000 {
    report = Sample { at: vec2((F64(time) * 0.6).round(), 0.0), time: F64(time) }
    steps += stroke.follow(report, usual).size
  }

  expect 140 <= steps <= 300
  expect stroke.pose.bend.spread.is_near(spread_at(0.6), 0.02)
}

test "a pause between reports isn't a rest" {
  var stroke = straight(1.0).0
  expect stroke.wait(630.0, usual).is_empty()
  expect not stroke.wait(660.0, usual).is_empty()
}

test "a new turn eases in, the short way round" {
  (from, to, degrees) = each((0, 90, 90.0), (345, 0, 15.0), (15, 330, -45.0))
  (start, end) = (Hold { turn: from }, Hold { turn: to })
  var stroke = Stroke(Sample { at: vec2(0.0, 0.0), time: 0.0 }, 40.0, start), done = 0.0
  for x in 8..=400 by 8 {
    for pose in stroke.follow(Sample { at: vec2(F64(x), 0.0), time: F64(x) }, end) {
      share = (pose.bend.angle - start.angle()) / (degrees / 360.0 * tau)
      expect done < share < done + 0.2
      done = share
    }
  }

  expect done.is_near(1.0, 0.01)
}
