import test_tabs { css }
import ./helpers { drag, figures, light_at, open_quietly }

with test_tabs

test "the keys load, blot and resize the brush, even from a slider, and open the help" {
  set_time_limit(120s)
  tab = open_quietly()
  tab.press_in("Size", "b")
  expect figures(tab)[0] == "50%"
  tab.press("3")
  tab.press("]")
  expect tab.value("Depth") == "70" and tab.value("Size") == "17"
  for _ in 0..4 { tab.press("[") }
  expect tab.value("Size") == "3"

  tab.press("?")
  expect tab.has_text(css("dialog"), "Load for rain")
  expect tab.has_text(css("dialog"), "fingers do nothing on the paper until you reload")
  tab.click("Close")
  expect tab.count(css("dialog")) == 0
}

test "2 and 1 load for Rain and a Cloud, and Size stops at 120" {
  set_time_limit(120s)
  tab = open_quietly()
  for (key, shows) in [("2", ["44", "60", "14%"]), ("1", ["100", "80", "100%"])] {
    tab.press(key)
    expect [tab.value("Depth"), tab.value("Size"), figures(tab)[0]] == shows
  }

  for _ in 0..9 { tab.press("]") }
  expect tab.value("Size") == "120"
}

test "the keys undo and redo a stroke, and move its ink" {
  set_time_limit(120s)
  tab = open_quietly()
  tab.click("Line")
  drag(tab, (0.2, 0.3), (0.6, 0.3))
  left = figures(tab)[0]
  expect left != "48%"

  tab.press("ctrl+z")
  expect figures(tab)[0] == "48%" and light_at(tab, 0.3, 0.3) > 225
  tab.press("ctrl+shift+z")
  expect figures(tab)[0] == left and light_at(tab, 0.3, 0.3) < 60
}
