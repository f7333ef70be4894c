import test_tabs { BrowserTab, css, wait }
import ./helpers { dipped, drag, open_quietly }

with test_tabs

// How light the close-up is at a point, from about 20 for black to over 230 for bare.
fn closeup_light(tab: BrowserTab, at: Point) -> Int { tab.color_at(css("#tip"), at.x, at.y).r }

// How far the black reaches to the left and right of a point, to the nearest 4 pixels.
fn black_width(tab: BrowserTab, middle: Point) -> Int {
  var black = List<Int>()
  for x in -56..=56 by 4 {
    if closeup_light(tab, middle + vec2(F64(x), 0.0)) < 100 { black.push(x) }
  }

  (black.max() else 0) - (black.min() else 0)
}

test "the end-on view has ink where a damp brush's tips are, and none between its clumps" {
  set_time_limit(120s)
  tab = open_quietly()
  tab.click("Wipe dry")
  tab.type("Depth", "40")
  tab.click("Dip in black")
  wait(50ms)

  brush = dipped(40)
  beads = brush.tips.map(tip => end_middle + tip * (zoom(brush, 14.0) * end_radius * 0.88))
  for clump in brush.clumps.all { expect closeup_light(tab, beads[clump[0]]) < 100 }

  var gaps = 0
  for y in -30..=30 by 10 {
    for x in -30..=30 by 10 {
      at = end_middle + vec2(F64(x), F64(y))
      if beads.any(bead => (bead - at).length() < 4.0) { continue }
      gaps += 1
      expect closeup_light(tab, at) > 230
    }
  }

  expect gaps > 10 and brush.clumps.all.size > 5
  expect tab.texts(css("figure dd"))[2] == "{brush.clumps.all.count(clump => clump.size > 1)}"
}

test "both views show a wet point that splays during a stroke, and gathers again after it" {
  set_time_limit(120s)
  tab = open_quietly()
  tab.click("Dip in black")
  wait(50ms)
  low = ferrule + vec2(0.0, 115.0)
  expect 20 < black_width(tab, end_middle) < 60 and 0 < black_width(tab, low) < 40

  tab.point_at(css("#paper"), 100.0, 100.0)
  tab.pointer_down()
  for y in [140.0, 180.0, 220.0, 260.0] {
    tab.point_at(css("#paper"), 100.0, y)
    wait(16ms)
  }

  // The fan lies across the stroke, which goes down the sheet.
  expect black_width(tab, end_middle) > 75 and black_width(tab, low) > 75
  expect closeup_light(tab, end_middle + vec2(15.0, 30.0)) > 230

  tab.pointer_up()
  wait(50ms)
  expect black_width(tab, end_middle) < 60 and black_width(tab, low) < 40
}

test "both views show which side has been touched in black" {
  set_time_limit(120s)
  tab = open_quietly()
  sides = [
    ("left", vec2(-1.0, 0.0)),
    ("top", vec2(0.0, -1.0)),
    ("bottom", vec2(0.0, 1.0)),
    ("right", vec2(1.0, 0.0)),
  ]

  for (side, way) in sides {
    tab.click("Dip in water")
    tab.click("Touch the {side} in black")
    wait(50ms)

    // There are small gaps between the beads, so one point could miss them.
    expect [14.0, 19.0].any(out => closeup_light(tab, end_middle + way * out) < 100)
    expect [14.0, 19.0].any(out => 170 < closeup_light(tab, end_middle - way * out) < 210)

    // The side view turns the top to the left, and the bottom to the right.
    (belly_middle, out) = (ferrule + vec2(0.0, 40.0), vec2((way.x + way.y) * 20.0, 0.0))
    expect closeup_light(tab, belly_middle + out) < 100
      and closeup_light(tab, belly_middle - out) > 170
  }
}

test "the close-up loses its dark side as the brush is stirred, and can be given another" {
  set_time_limit(120s)
  tab = open_quietly()
  tab.click("Load it again after each stroke")
  tab.click("Cloud")
  wait(50ms)
  expect bead_light(tab, vec2(0.0, -1.0)) - bead_light(tab, vec2(0.0, 1.0)) > 50
  tab.press("s")
  wait(50ms)
  expect (bead_light(tab, vec2(0.0, -1.0)) - bead_light(tab, vec2(0.0, 1.0))).abs() <= 5

  drag(tab, (0.2, 0.5), (0.34, 0.5))
  tab.click("Touch the left in black")
  wait(50ms)
  expect bead_light(tab, vec2(1.0, 0.0)) - bead_light(tab, vec2(-1.0, 0.0)) > 30
}

// How light the ink is at one side of the end-on view. One point could fall between the beads.
fn bead_light(tab: BrowserTab, way: Point) -> Int {
  min(closeup_light(tab, end_middle + way * 14.0), closeup_light(tab, end_middle + way * 19.0))
}

test "both views show a flat brush and its turn at once, and the figures keep its ink" {
  set_time_limit(120s)
  tab = open_quietly()
  tab.click("Dip in black")
  tab.press("f")
  wait(50ms)
  (low, end) = (ferrule + vec2(0.0, 115.0), vec2(0.0, 36.0))
  expect black_width(tab, end_middle) > 85 and black_width(tab, low) > 75
  expect closeup_light(tab, end_middle + end) > 230

  tab.type("Turn", "90")
  wait(50ms)
  expect black_width(tab, end_middle) < 30 and black_width(tab, low) < 45
  expect closeup_light(tab, end_middle + end) < 100
  expect tab.texts(css("figure dd")) == ["100%", "240 of 240", "1"]
}

test "a round brush's dark side, and the red dot, go round with its turn" {
  set_time_limit(120s)
  tab = open_quietly()
  tab.click("Dip in water")
  tab.click("Touch the top in black")
  tab.type("Turn", "90")
  wait(50ms)
  expect [14.0, 19.0].any(out => closeup_light(tab, end_middle + vec2(out, 0.0)) < 100)
  expect closeup_light(tab, ferrule + vec2(20.0, 40.0)) < 100
  expect tab.color_at(css("#tip"), end_middle.x + end_radius + 2.0, end_middle.y).g < 100
}
