import test_tabs { css }
import ./helpers { click_and_wait, drag, light_at, open_quietly }

with test_tabs

test "a phone gets a tall sheet that fits, and ink lands under the pointer" {
  set_time_limit(120s)
  tab = open_quietly()
  tab.resize(360, 740)
  click_and_wait(tab, "New sheet")
  box = tab.bounding_box(css("#paper"))
  expect box.height > box.width and not tab.overflows_horizontally(css("html"))
  expect not tab.overflows_horizontally(css(".desk"))
  expect tab.bounding_box("Rain").y < 700.0

  tab.click("Line")
  drag(tab, (0.8, 0.5), (0.8, 0.95))
  expect light_at(tab, 0.8, 0.7) < 60 and light_at(tab, 0.7, 0.7) > 225
}

test "every control shows without scrolling, in a window of 1440 by 900 and on a small laptop" {
  set_time_limit(120s)
  tab = open_quietly()
  for (width, height) in [(1440, 900), (1440, 830), (1280, 770), (1366, 650)] {
    tab.resize(width, height)
    for label in ["Help", "Cloud", "Stir", "Size", "Flat", "Turn", "Weight"] {
      box = tab.bounding_box(label)
      expect box.y >= 0.0 and box.y + box.height <= F64(height)
    }
  }
}

test "random clicks and keys break nothing" {
  set_time_limit(240s)
  tab = open_quietly()
  tab.set_frame_rate(5)
  tab.run_random_steps(25)
}
