import test_tabs { BrowserTab, css, open_tab, wait }
import ./helpers { click_and_wait, drag, figures, light_at, open_quietly, reload }

with test_tabs

// The darkest point of a row, under the middle of the cloud.
fn darkest_in_row(tab: BrowserTab, y: F64) -> Int {
  List.filled_by(30, step => light_at(tab, 0.35 + 0.01 * F64(step), y)).sorted()[0]
}

test "README.md's first painting gives a cloud, with rain that fades before the ground" {
  set_time_limit(240s)
  tab = open_tab("/")
  wait(600ms)
  for label in ["New sheet", "Cloud"] { click_and_wait(tab, label) }
  expect figures(tab)[0] == "100%" and light_at(tab, 0.2, 0.07) >= 232
  drag(tab, (0.25, 0.2), (0.75, 0.2), moves: 30)
  expect light_at(tab, 0.5, 0.25) < 120 < light_at(tab, 0.5, 0.16) < 225
  expect figures(tab)[0] != "100%"

  for label in ["Rain", "Flat", "Load it again after each stroke"] { click_and_wait(tab, label) }
  expect figures(tab)[0] == "14%"
  for x in [0.4, 0.5, 0.6] {
    drag(tab, (x, 0.25), (x, 0.99), moves: 20)
    expect figures(tab)[0] == "14%"
  }

  (high, low) = (darkest_in_row(tab, 0.35), darkest_in_row(tab, 0.6))
  expect high < 150 and high < low < 225 and darkest_in_row(tab, 0.95) > 225

  reload(tab)
  expect light_at(tab, 0.5, 0.25) < 120 and darkest_in_row(tab, 0.35) < 150
}

test "a phone gets a tall sheet that fits, and ink lands under the pointer" {
  set_time_limit(120s)
  tab = open_quietly()
  tab.resize(360, 740)
  click_and_wait(tab, "New sheet")
  box = tab.bounding_box(css("#paper"))
  expect box.height > box.width and not tab.overflows_horizontally(css("html"))
  expect not tab.overflows_horizontally(css(".desk"))
  expect tab.bounding_box("Rain").y < 700.0

  tab.click("Line")
  drag(tab, (0.8, 0.5), (0.8, 0.95))
  expect light_at(tab, 0.8, 0.7) < 60 and light_at(tab, 0.7, 0.7) > 225
}

test "every control shows without scrolling, in a window of 1440 by 900 and on a small laptop" {
  set_time_limit(120s)
  tab = open_quietly()
  for (width, height) in [(1440, 900), (1440, 830), (1280, 770), (1366, 650)] {
    tab.resize(width, height)
    for label in ["Help", "Cloud", "Stir", "Size", "Flat", "Turn", "Weight"] {
      box = tab.bounding_box(label)
      expect box.y >= 0.0 and box.y + box.height <= F64(height)
    }
  }
}

test "random clicks and keys break nothing" {
  set_time_limit(240s)
  tab = open_quietly()
  tab.set_frame_rate(5)
  tab.run_random_steps(25)
}
