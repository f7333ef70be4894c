import test_tabs { css, wait }
import ./helpers { figures, open_quietly }

with test_tabs

test "the figures follow the brush as it's blotted, wiped and dipped" {
  set_time_limit(120s)
  tab = open_quietly()
  expect figures(tab) == ["100%", "240 of 240", "1"]
  tab.click("Blot half")
  tab.click("Blot half")
  expect figures(tab)[..2] == ["25%", "240 of 240"]
  tab.click("Wipe dry")
  expect figures(tab) == ["0%", "0 of 240", "0"]

  // A fifth of the length reaches about a quarter of the hairs, and ink then creeps to some others.
  tab.type("Depth", "20")
  tab.click("Dip in black")
  var brush = Brush.dry()
  brush.dip(20, 100)
  inked = brush.loads.inks.count(ink => ink.soot > 0)
  expect 60 < inked < 240 and figures(tab)[..2] == ["1%", "{inked} of 240"]
}

test "the close-up shows ink up to the depth of the dip, and bare hair above it" {
  set_time_limit(120s)
  tab = open_quietly()
  tab.click("Wipe dry")
  tab.type("Depth", "50")
  tab.click("Dip in black")
  wait(50ms)
  (above, below) = (tab.color_at(css("#tip"), 82.0, 100.0), tab.color_at(css("#tip"), 82.0, 132.0))
  expect above.r > 150 and above.r > above.b + 40
  expect below.r < 70
}
