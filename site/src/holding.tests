import test_tabs { BrowserTab, css, open_tab, wait }
import ./helpers { click_and_wait, drag, light_at, open_quietly }

with test_tabs

fn shape(tab: BrowserTab) -> List<Text> { tab.texts(css("[aria-pressed=true]")) }

test "the keys change Weight by 10, and stop at its ends" {
  set_time_limit(120s)
  tab = open_quietly()
  expect tab.value("Weight") == "40"
  tab.type("Weight", "85")
  for (key, weight) in [("=", "95"), ("=", "100"), ("-", "90")] {
    tab.press(key)
    expect tab.value("Weight") == weight
  }

  tab.type("Weight", "5")
  tab.press("-")
  expect tab.value("Weight") == "0"
}

test "the keys change Turn by 15, and wrap round" {
  set_time_limit(120s)
  tab = open_quietly()
  expect tab.value("Turn") == "0"
  for (key, turn) in [(",", "345"), (",", "330"), (".", "345"), (".", "0"), (".", "15")] {
    tab.press(key)
    expect tab.value("Turn") == turn
  }

  tab.type("Turn", "180")
  drag(tab, (0.2, 0.5), (0.6, 0.5))
  expect light_at(tab, 0.4, 0.45) < 120 and light_at(tab, 0.4, 0.55) > 160
}

test "a change of hold doesn't stop a storm" {
  set_time_limit(120s)
  tab = open_tab("/")
  tab.press("=")
  wait(100ms)
  tab.type("Weight", "0")
  wait(100ms)
  expect tab.texts(css(".caption p")) == ["A full brush of pale ink wets the sky."]
}

test "Shape is switched by its buttons and by f, and paints so" {
  set_time_limit(120s)
  tab = open_quietly()
  expect shape(tab) == ["Round"]
  tab.press("f")
  expect shape(tab) == ["Flat"]
  tab.click("Dip in black")
  drag(tab, (0.2, 0.3), (0.6, 0.3))
  expect light_at(tab, 0.4, 0.3) < 60 and light_at(tab, 0.4, 0.36) > 225

  tab.click("Round")
  expect shape(tab) == ["Round"]
  tab.click("Dip in black")
  drag(tab, (0.2, 0.7), (0.6, 0.7))
  expect light_at(tab, 0.4, 0.76) < 60
}
