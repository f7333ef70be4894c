import test_tabs { css }
import ./helpers { figures, open_quietly }

with test_tabs

test "the keys load, blot and resize the brush, even from a slider, and open the help" {
  set_time_limit(120s)
  tab = open_quietly()
  tab.press_in("Size", "b")
  expect figures(tab)[0] == "50%"
  tab.press("3")
  tab.press("]")
  expect tab.value("Depth") == "70" and tab.value("Size") == "17"
  for _ in 0..4 { tab.press("[") }
  expect tab.value("Size") == "3"

  tab.press("?")
  expect tab.has_text(css("dialog"), "Load for rain")
  expect tab.has_text(css("dialog"), "fingers do nothing on the paper until you reload")
  tab.click("Close")
  expect tab.count(css("dialog")) == 0
}
