import test_tabs { BrowserTab, becomes_true, css, role, wait }
import ./helpers {
  click_and_wait, drag, figures, is_kept_black, light_at, line, open_quietly, reload, shown,
}
import ./picture { Picture }

with test_tabs

test "a stroke and a new sheet can be undone and redone" {
  set_time_limit(120s)
  tab = open_quietly()
  tab.click("Line")
  expect tab.is_disabled("Undo") and tab.is_disabled("Redo")
  loaded = figures(tab)
  drag(tab, (0.2, 0.3), (0.6, 0.3))
  expect figures(tab) != loaded

  click_and_wait(tab, "Undo")
  expect light_at(tab, 0.3, 0.3) > 225 and figures(tab) == loaded and tab.is_disabled("Undo")
  click_and_wait(tab, "Redo")
  expect light_at(tab, 0.3, 0.3) < 60 and tab.is_disabled("Redo")
  click_and_wait(tab, "New sheet")
  expect light_at(tab, 0.3, 0.3) > 225
  click_and_wait(tab, "Undo")
  expect light_at(tab, 0.3, 0.3) < 60
}

test "Undo and Redo leave a later dip alone" {
  set_time_limit(120s)
  tab = open_quietly()
  tab.click("Rain")
  expect figures(tab)[0] == "14%"
  drag(tab, (0.2, 0.3), (0.4, 0.3))
  tab.click("Line")
  loaded = figures(tab)
  drag(tab, (0.2, 0.7), (0.4, 0.7))
  left = figures(tab)
  expect loaded[0] == "48%" and left[0] != "48%"

  for (label, marks, ink) in [
    ("Undo", [true, false], loaded),
    ("Undo", [false, false], loaded),
    ("Redo", [true, false], loaded),
    ("Redo", [true, true], left),
  ] {
    click_and_wait(tab, label)
    expect [0.3, 0.7].map(y => has_ink(tab, y)) == marks and figures(tab) == ink
  }
}

// Rain has gaps between its streaks, so this looks right across a stroke.
fn has_ink(tab: BrowserTab, y: F64) -> Bool {
  [-0.02, -0.01, 0.0, 0.01, 0.02].any(offset => light_at(tab, 0.25, y + offset) < 200)
}

test "with the brush loading itself again, Undo doesn't bring back the last load" {
  set_time_limit(120s)
  tab = open_quietly()
  tab.click("Load it again after each stroke")
  tab.click("Rain")
  drag(tab, (0.2, 0.3), (0.4, 0.3))
  tab.click("Line")
  click_and_wait(tab, "Undo")
  expect not has_ink(tab, 0.3) and figures(tab)[0] == "48%"
}

test "a stroke that leaves no mark is still a step, so it clears Redo" {
  set_time_limit(120s)
  tab = open_quietly()
  rows = [0.2, 0.4, 0.6]
  for y in rows[..2] { line(tab, y) }
  for label in ["Undo", "Wipe dry"] { click_and_wait(tab, label) }
  expect tab.is_enabled("Redo")
  drag(tab, (0.2, 0.6), (0.3, 0.6))
  expect shown(tab, rows) == [0.2] and light_at(tab, 0.24, 0.6) > 225 and tab.is_disabled("Redo")
  click_and_wait(tab, "Undo")
  expect shown(tab, rows) == [0.2]
}

test "after a storm, Redo shows the storm, and not a stroke that was undone before it" {
  set_time_limit(120s)
  tab = open_quietly()
  rows = [0.6, 0.8]
  for y in rows { line(tab, y) }
  for label in ["Undo", "Watch a storm"] { click_and_wait(tab, label) }
  wait(600ms)
  click_and_wait(tab, "Take the brush")
  expect shown(tab, rows) == [0.6] and light_at(tab, 0.2, 0.07) >= 232

  click_and_wait(tab, "Redo")
  expect shown(tab, rows).is_empty() and light_at(tab, 0.2, 0.07) < 232
  expect tab.has_text(css(".caption"), "only for watching") and tab.is_disabled("Redo")
}

test "New sheet is disabled for as long as a storm covers a painting" {
  set_time_limit(240s)
  tab = open_quietly()
  line(tab, 0.6)
  tab.set_frame_rate(25)
  click_and_wait(tab, "Watch a storm")
  expect tab.is_disabled("New sheet")
  wait(21s)
  expect tab.count(css(".caption span")) == 0 and tab.is_disabled("New sheet")  // It has ended.
  click_and_wait(tab, "Watch a storm")
  expect tab.is_disabled("New sheet")

  reload(tab)
  expect shown(tab, [0.6]) == [0.6]
  for label in ["Watch a storm", "Take the brush"] { click_and_wait(tab, label) }
  expect shown(tab, [0.6]) == [0.6]
  click_and_wait(tab, "New sheet")
  expect shown(tab, [0.6]).is_empty() and not is_kept_black(tab, 0.24, 0.6)
}

test "New sheet clears away a storm that's over a bare sheet" {
  set_time_limit(120s)
  tab = open_quietly()
  tab.click("Watch a storm")
  wait(600ms)
  expect light_at(tab, 0.2, 0.07) < 232
  click_and_wait(tab, "New sheet")
  expect light_at(tab, 0.2, 0.07) >= 232 and not tab.is_visible("Take the brush")
}

fn sheet_size(tab: BrowserTab) -> Text {
  ["width", "height"].map(side => tab.attribute(css("#paper"), side) else "?").join(" by ")
}

test "a wide painting stays wide in an upright window, where New sheet gives a tall one" {
  set_time_limit(120s)
  tab = open_quietly()
  line(tab, 0.5)
  tab.resize(390, 844)
  reload(tab)
  expect sheet_size(tab) == "1440 by 900" and shown(tab, [0.5]) == [0.5]

  click_and_wait(tab, "New sheet")
  expect sheet_size(tab) == "960 by 1080" and light_at(tab, 0.24, 0.5) > 225
  expect tab.stored_file("painting")?.body == Picture.blank(16, 18).to_bytes()
  click_and_wait(tab, "Undo")
  expect sheet_size(tab) == "1440 by 900" and shown(tab, [0.5]) == [0.5]
}

test "Save downloads the whole sheet as a PNG" {
  set_time_limit(120s)
  tab = open_quietly()
  tab.click("Save")
  expect becomes_true(5s, () => tab.downloads().size == 1)
  file = tab.downloads()[0]
  expect file.name == "ink-painting.png" and file.body[1..].starts_with("PNG")
  expect file.body.be32(16) == 1440 and file.body.be32(20) == 900
}

test "in a narrow window, the keyboard can find out what New sheet's icon means" {
  set_time_limit(120s)
  tab = open_quietly()
  tab.resize(1024, 700)
  tab.press("tab")
  tab.press("tab")
  wait(400ms)
  expect tab.is_focused(role(:button, "New sheet")) and tab.texts(role(:tooltip)) == ["New sheet"]
}

test "each tool names itself when it has the focus, and no words wait for a mouse" {
  set_time_limit(120s)
  tab = open_quietly()
  tab.resize(1024, 700)
  tab.click("Rain")
  for y in [0.3, 0.6] { drag(tab, (0.2, y), (0.22, y), moves: 1) }
  click_and_wait(tab, "Undo")
  tab.press("shift+tab")
  for label in tab.texts(css(".tools button")) {
    wait(400ms)
    expect tab.is_focused(role(:button, label)) and tab.texts(role(:tooltip)) == [label]
    tab.press("tab")
  }

  // A browser shows a title only under a pointer.
  expect tab.count(css("body [title]")) == 0
}
