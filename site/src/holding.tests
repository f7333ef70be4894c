import test_tabs { BrowserTab, css, open_tab, wait }
import ./helpers { click_and_wait, drag, light_at, open_quietly }

with test_tabs

fn shape(tab: BrowserTab) -> List<Text> { tab.texts(css("[aria-pressed=true]")) }

test "the keys change Weight by 10, and stop at its ends" {
  set_time_limit(120s)
  tab = open_quietly()
  expect tab.value("Weight") == "40"
  tab.type("Weight", "85")
  for (key, weight) in [("=", "95"), ("=", "100"), ("-", "90")] {
    tab.press(key)
    expect tab.value("Weight") == weight
  }

  tab.type("Weight", "5")
  tab.press("-")
  expect tab.value("Weight") == "0"
}

test "the keys change Turn by 15, and wrap round" {
  set_time_limit(120s)
  tab = open_quietly()
  expect tab.value("Turn") == "0"
  for (key, turn) in [(",", "345"), (",", "330"), (".", "345"), (".", "0"), (".", "15")] {
    tab.press(key)
    expect tab.value("Turn") == turn
  }

  tab.type("Turn", "180")
  drag(tab, (0.2, 0.5), (0.6, 0.5))
  expect light_at(tab, 0.4, 0.45) < 120 and light_at(tab, 0.4, 0.55) > 160
}

test "a change of hold doesn't stop a storm" {
  set_time_limit(120s)
  tab = open_tab("/")
  tab.press("=")
  wait(100ms)
  tab.type("Weight", "0")
  wait(100ms)
  expect tab.texts(css(".caption p")) == ["A full brush of pale ink wets the sky."]
}

test "Shape is switched by its buttons and by f, and paints so" {
  set_time_limit(120s)
  tab = open_quietly()
  expect shape(tab) == ["Round"]
  tab.press("f")
  expect shape(tab) == ["Flat"]
  tab.click("Dip in black")
  drag(tab, (0.2, 0.3), (0.6, 0.3))
  expect light_at(tab, 0.4, 0.3) < 60 and light_at(tab, 0.4, 0.36) > 225

  tab.click("Round")
  expect shape(tab) == ["Round"]
  tab.click("Dip in black")
  drag(tab, (0.2, 0.7), (0.6, 0.7))
  expect light_at(tab, 0.4, 0.76) < 60
}

test "the outline under the pointer has the brush's shape and turn" {
  set_time_limit(120s)
  tab = open_quietly()
  tab.type("Size", "72")
  tab.point_at(css("#paper"), 200.0, 200.0)
  width = tab.bounding_box(css("#paper")).width / 10.0
  tab.press("f")
  level = tab.bounding_box(css(".ring"))
  expect level.width.is_near(width, 0.5) and level.height <= width / 4.0

  for _ in 0..6 { tab.press(".") }
  upright = tab.bounding_box(css(".ring"))
  expect upright.height.is_near(width, 0.5) and upright.width <= width / 4.0
  expect (upright.x + upright.width / 2.0).is_near(level.x + level.width / 2.0, 0.5)
}

test "the strip is tried again when the hold changes" {
  set_time_limit(120s)
  tab = open_quietly()
  tab.click("Dip in black")
  box = tab.bounding_box(css("#scrap"))
  corners = ["Round", "Flat"].map(label => {
    tab.click(label)
    wait(200ms)
    tab.color_at(css("#scrap"), 0.022 * box.width, 0.15 * box.height).g
  })

  expect corners[0] > 225 and corners[1] < 150
}

test "Help lists the hold's keys, and says how to paint a curtain and a fine line" {
  set_time_limit(120s)
  tab = open_quietly()
  tab.resize(1366, 650)
  tab.click("Help")
  expect tab.bounding_box(css("dialog h2")).y > 0.0
  for words in [
    "Round or flat",
    "Turn counterclockwise",
    "Turn clockwise",
    "Less weight",
    "More weight",
    "For a curtain",
    "a fine line by mouse",
  ] {
    expect tab.has_text(css("dialog"), words)
  }
}

fn settings(tab: BrowserTab) -> List<Text> { shape(tab) + [tab.value("Turn"), tab.value("Weight")] }

test "only its own controls change the hold, until a reload resets it" {
  set_time_limit(240s)
  tab = open_quietly()
  drag(tab, (0.2, 0.3), (0.34, 0.3))
  left = tab.texts(css("figure dd"))[..2].list()
  tab.press("f")
  for _ in 0..25 { tab.press(".") }
  for _ in 0..5 { tab.press("-") }
  wait(50ms)
  expect settings(tab) == ["Flat", "15", "0"] and tab.texts(css("figure dd"))[..2] == left

  click_and_wait(tab, "Undo")
  expect light_at(tab, 0.3, 0.3) > 225 and tab.texts(css("figure dd"))[0] == "100%"
  for label in ["Redo", "New sheet", "Rain", "Wipe dry", "Load it again after each stroke"] {
    click_and_wait(tab, label)
  }

  expect settings(tab) == ["Flat", "15", "0"]
  tab.reload()
  expect settings(tab) == ["Round", "0", "40"]
}

test "the keys turn the brush in a stroke, which goes on" {
  set_time_limit(120s)
  tab = open_quietly()
  tab.click("Dip in black")
  tab.click("Flat")
  scale = tab.bounding_box(css("#paper")).width / 1440.0
  for x in 100..=600 by 20 {
    tab.point_at(css("#paper"), F64(x) * scale, 450.0 * scale)
    if x == 100 { tab.pointer_down() }
    if 300 <= x < 420 { tab.press(".") }
    wait(16ms)
  }

  tab.pointer_up()
  wait(50ms)
  expect light_at(tab, 0.12, 0.5) < 60 and light_at(tab, 0.12, 0.57) > 225
  expect light_at(tab, 0.39, 0.43) < 120 and light_at(tab, 0.39, 0.57) < 120
  click_and_wait(tab, "Undo")
  expect light_at(tab, 0.12, 0.5) > 225 and tab.is_disabled("Undo")
}
