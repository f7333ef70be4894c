import test_tabs { BrowserTab, becomes_true, css, open_tab, role, wait }
import ./brush { Brush }
import ./helpers { click_and_wait, drag, light_at, open_quietly }

with test_tabs

test "a drag leaves ink where it went, and nowhere else" {
  set_time_limit(120s)
  tab = open_quietly()
  tab.click("Dip in black")
  drag(tab, (0.2, 0.3), (0.6, 0.3))
  expect light_at(tab, 0.3, 0.3) < 40
  expect light_at(tab, 0.3, 0.5) > 225 and light_at(tab, 0.8, 0.3) > 225
}

// Draws a level line from a full dip in black, and gives its width in the sheet's pixels.
fn line_width(tab: BrowserTab, pixels_a_frame: Int) -> Int {
  tab.click("New sheet")
  tab.click("Dip in black")
  scale = tab.bounding_box(css("#paper")).width / 1440.0
  for x in 0..=240 by pixels_a_frame {
    tab.point_at(css("#paper"), F64(100 + x) * scale, 450.0 * scale)
    if x == 0 { tab.pointer_down() }
    wait(16ms)
  }

  tab.pointer_up()
  wait(50ms)
  black_reach(tab, -1) + black_reach(tab, 1)
}

// How far up or down the black goes. This tries every row, since any one may fall between streaks.
fn black_reach(tab: BrowserTab, way: Int) -> Int {
  for out in reverse 0..=60 {
    if light_at(tab, 270.0 / 1440.0, F64(450 + way * out) / 900.0) < 100 { return out }
  }

  0
}

test "a fast mouse spreads the hairs to the brush's size, and a slow one doesn't" {
  set_time_limit(240s)
  tab = open_quietly()
  tab.type("Size", "50")
  (slow, fast) = (line_width(tab, 6), line_width(tab, 40))
  expect 45 < slow < 75 and 85 < fast < 115
}

test "a darker dish leaves a darker stroke" {
  set_time_limit(120s)
  tab = open_quietly()
  lights = ["water", "pale", "gray", "black"].map(dish => {
    y = match dish {
      "water" => 0.15
      "pale" => 0.38
      "gray" => 0.62
      else => 0.85
    }

    tab.click("Dip in {dish}")
    drag(tab, (0.1, y), (0.3, y), moves: 2)
    light_at(tab, 0.2, y)
  })

  expect lights[0] > 225 and lights[0] > lights[1] > lights[2] > lights[3]
}

test "a touch of black on the top darkens the top of the stroke" {
  set_time_limit(120s)
  tab = open_quietly()
  tab.click("Dip in water")
  tab.click("Touch the top in black")
  drag(tab, (0.2, 0.5), (0.6, 0.5))
  expect light_at(tab, 0.4, 0.45) < 120 and light_at(tab, 0.4, 0.55) > 200
}

test "a brush that's been wiped dry leaves nothing" {
  set_time_limit(120s)
  tab = open_quietly()
  tab.click("Wipe dry")
  drag(tab, (0.2, 0.5), (0.6, 0.5))
  expect light_at(tab, 0.3, 0.5) > 225 and light_at(tab, 0.3, 0.53) > 225
}

fn figures(tab: BrowserTab) -> List<Text> {
  wait(50ms)
  tab.texts(css("figure dd"))
}

test "the figures follow the brush as it's blotted, wiped and dipped" {
  set_time_limit(120s)
  tab = open_quietly()
  expect figures(tab) == ["100%", "240 of 240", "1"]
  tab.click("Blot half")
  tab.click("Blot half")
  expect figures(tab)[..2] == ["25%", "240 of 240"]
  tab.click("Wipe dry")
  expect figures(tab) == ["0%", "0 of 240", "0"]

  // A fifth of the length reaches about a quarter of the hairs, and ink then creeps to some others.
  tab.type("Depth", "20")
  tab.click("Dip in black")
  var brush = Brush.dry()
  brush.dip(20, 100)
  inked = brush.loads.inks.count(ink => ink.soot > 0)
  expect 60 < inked < 240 and figures(tab)[..2] == ["1%", "{inked} of 240"]
}

test "the close-up shows ink up to the depth of the dip, and bare hair above it" {
  set_time_limit(120s)
  tab = open_quietly()
  tab.click("Wipe dry")
  tab.type("Depth", "50")
  tab.click("Dip in black")
  wait(50ms)
  (above, below) = (tab.color_at(css("#tip"), 82.0, 100.0), tab.color_at(css("#tip"), 82.0, 132.0))
  expect above.r > 150 and above.r > above.b + 40
  expect below.r < 70
}

test "a stroke and a new sheet can be undone and redone" {
  set_time_limit(120s)
  tab = open_quietly()
  tab.click("Line")
  expect tab.is_disabled("Undo") and tab.is_disabled("Redo")
  loaded = figures(tab)
  drag(tab, (0.2, 0.3), (0.6, 0.3))
  expect figures(tab) != loaded

  click_and_wait(tab, "Undo")
  expect light_at(tab, 0.3, 0.3) > 225 and figures(tab) == loaded and tab.is_disabled("Undo")
  click_and_wait(tab, "Redo")
  expect light_at(tab, 0.3, 0.3) < 60 and tab.is_disabled("Redo")
  click_and_wait(tab, "New sheet")
  expect light_at(tab, 0.3, 0.3) > 225
  click_and_wait(tab, "Undo")
  expect light_at(tab, 0.3, 0.3) < 60
}

test "Undo and Redo leave a later dip alone" {
  set_time_limit(120s)
  tab = open_quietly()
  tab.click("Rain")
  expect figures(tab)[0] == "14%"
  drag(tab, (0.2, 0.3), (0.4, 0.3))
  tab.click("Line")
  loaded = figures(tab)
  drag(tab, (0.2, 0.7), (0.4, 0.7))
  left = figures(tab)
  expect loaded[0] == "48%" and left[0] != "48%"

  for (label, marks, ink) in [
    ("Undo", [true, false], loaded),
    ("Undo", [false, false], loaded),
    ("Redo", [true, false], loaded),
    ("Redo", [true, true], left),
  ] {
    click_and_wait(tab, label)
    expect [0.3, 0.7].map(y => has_ink(tab, y)) == marks and figures(tab) == ink
  }
}

// Rain has gaps between its streaks, so this looks right across a stroke.
fn has_ink(tab: BrowserTab, y: F64) -> Bool {
  [-0.02, -0.01, 0.0, 0.01, 0.02].any(offset => light_at(tab, 0.25, y + offset) < 200)
}

test "with the brush loading itself again, Undo doesn't bring back the last load" {
  set_time_limit(120s)
  tab = open_quietly()
  tab.click("Load it again after each stroke")
  tab.click("Rain")
  drag(tab, (0.2, 0.3), (0.4, 0.3))
  tab.click("Line")
  click_and_wait(tab, "Undo")
  expect not has_ink(tab, 0.3) and figures(tab)[0] == "48%"
}

test "the brush can load itself again after each stroke" {
  set_time_limit(120s)
  tab = open_quietly()
  tab.click("Rain")
  tab.click("Load it again after each stroke")
  loaded = figures(tab)
  drag(tab, (0.5, 0.1), (0.4, 0.9))

  // The hairs have fallen anew, so the clumps may differ.
  expect figures(tab)[..2] == loaded[..2] and tab.is_enabled("Undo")
}

test "the page opens by painting a storm, until someone takes the brush" {
  set_time_limit(120s)
  tab = open_tab("/")
  wait(600ms)
  expect tab.texts(css(".caption p")) == ["A full brush of pale ink wets the sky."]
  expect light_at(tab, 0.2, 0.07) < 232
  click_and_wait(tab, "Take the brush")
  expect tab.has_text(css(".caption"), "Drag on the paper") and not tab.is_visible("Take the brush")
  expect figures(tab) == ["100%", "240 of 240", "1"]
  click_and_wait(tab, "Wipe dry")
  expect tab.texts(css(".caption p")) == ["The brush has run dry. Dip it again."]
  tab.type("Depth", "20")
  click_and_wait(tab, "Dip in gray")
  expect tab.texts(css(".caption p")) == ["The brush is nearly dry. Dip it for more ink."]
}

const only_watching = "This storm is only for watching. Press the paper to get your painting back."

test "the caption says how to get a painting back, during a storm and after it" {
  set_time_limit(240s)
  tab = open_quietly()
  tab.click("Line")
  drag(tab, (0.2, 0.6), (0.6, 0.6))
  click_and_wait(tab, "Watch a storm")
  expect tab.has_text(css(".caption p"), "wets the sky") and tab.is_visible(only_watching)
  tab.resize(360, 740)
  expect tab.is_visible(only_watching) and tab.bounding_box(css(".caption p")).height <= 48.0
  tab.resize(1280, 800)
  click_and_wait(tab, "Take the brush")
  expect light_at(tab, 0.3, 0.6) < 60 and not tab.is_visible(only_watching)

  click_and_wait(tab, "Line")
  tab.set_frame_rate(25)
  tab.click("Watch a storm")
  wait(21s)
  expect tab.texts(css(".caption p")) == [only_watching] and tab.is_visible("Take the brush")
  drag(tab, (0.2, 0.1), (0.6, 0.1))
  expect light_at(tab, 0.3, 0.6) < 60 and light_at(tab, 0.3, 0.1) > 225
  expect tab.has_text(css(".caption"), "Drag on the paper") and not tab.is_visible("Take the brush")
}

// How light the scrap is, at shares of its length and height.
fn scrap_light(tab: BrowserTab, x: F64, y: F64 = 0.5) -> Int {
  box = tab.bounding_box(css("#scrap"))
  tab.color_at(css("#scrap"), x * box.width, y * box.height).g
}

test "the scrap shows how far the next stroke would go, and uses none of the brush's ink" {
  set_time_limit(120s)
  tab = open_quietly()
  tab.click("Dip in black")
  wait(500ms)
  expect scrap_light(tab, 0.1) < 40 and scrap_light(tab, 0.5) < 40
  expect figures(tab)[0] == "100%"

  tab.click("Wipe dry")
  tab.type("Depth", "35")
  tab.click("Dip in black")
  wait(500ms)
  expect scrap_light(tab, 0.03) < 200 and scrap_light(tab, 0.9) > 225
}

test "the scrap is tried again when the brush's size changes" {
  set_time_limit(120s)
  tab = open_quietly()
  tab.click("Dip in black")
  wait(200ms)
  expect scrap_light(tab, 0.15, y: 0.3) < 60
  tab.type("Size", "10")
  wait(200ms)
  expect scrap_light(tab, 0.15, y: 0.3) > 225 and scrap_light(tab, 0.15) < 60
}

test "Stir evens the strip at once, and leaves the figures, the settings and Undo alone" {
  set_time_limit(120s)
  tab = open_quietly()
  for (label, value) in [("Depth", "35"), ("Size", "70"), ("Weight", "60")] {
    tab.type(label, value)
  }

  wait(200ms)
  expect scrap_light(tab, 0.15, y: 0.25) - scrap_light(tab, 0.15, y: 0.75) > 60
  tab.click("Stir")
  wait(200ms)
  expect (scrap_light(tab, 0.15, y: 0.25) - scrap_light(tab, 0.15, y: 0.75)).abs() < 25
  expect scrap_light(tab, 0.15) < 140 and figures(tab)[..2] == ["100%", "240 of 240"]
  expect ["Depth", "Size", "Weight"].map(label => tab.value(label)) == ["35", "70", "60"]

  tab.click("Line")
  tab.press("s")
  expect figures(tab)[0] == "48%"
  tab.click("Wipe dry")
  tab.click("Stir")
  expect figures(tab) == ["0%", "0 of 240", "0"] and tab.is_disabled("Undo")
}

test "s stops a storm, and Help lists it and says how to mix a tone" {
  set_time_limit(120s)
  tab = open_quietly()
  tab.click("Watch a storm")
  wait(1s)
  expect tab.is_visible("Take the brush")
  tab.press("s")
  expect figures(tab) == ["100%", "240 of 240", "1"] and not tab.is_visible("Take the brush")

  tab.click("Help")
  expect tab.texts(css("dialog dl > div")).has("Stir S")
  expect tab.has_text(css("dialog"), "For a tone between two dishes")
}

test "Save downloads the whole sheet as a PNG" {
  set_time_limit(120s)
  tab = open_quietly()
  tab.click("Save")
  expect becomes_true(5s, () => tab.downloads().size == 1)
  file = tab.downloads()[0]
  expect file.name == "ink-painting.png" and file.body[1..].starts_with("PNG")
  expect file.body.be32(16) == 1440 and file.body.be32(20) == 900
}

test "the keys load, blot and resize the brush, even from a slider, and open the help" {
  set_time_limit(120s)
  tab = open_quietly()
  tab.press_in("Size", "b")
  expect figures(tab)[0] == "50%"
  tab.press("3")
  tab.press("]")
  expect tab.value("Depth") == "70" and tab.value("Size") == "17"
  for _ in 0..4 { tab.press("[") }
  expect tab.value("Size") == "3"

  tab.press("?")
  expect tab.has_text(css("dialog"), "Load for rain")
  expect tab.has_text(css("dialog"), "fingers do nothing on the paper until you reload")
  tab.click("Close")
  expect tab.count(css("dialog")) == 0
}

test "in a narrow window, the keyboard can find out what New sheet's icon means" {
  set_time_limit(120s)
  tab = open_quietly()
  tab.resize(1024, 700)
  tab.press("tab")
  tab.press("tab")
  wait(400ms)
  expect tab.is_focused(role(:button, "New sheet")) and tab.texts(role(:tooltip)) == ["New sheet"]
}

test "each tool names itself when it has the focus, and no words wait for a mouse" {
  set_time_limit(120s)
  tab = open_quietly()
  tab.resize(1024, 700)
  tab.click("Rain")
  for y in [0.3, 0.6] { drag(tab, (0.2, y), (0.22, y), moves: 1) }
  click_and_wait(tab, "Undo")
  tab.press("shift+tab")
  for label in tab.texts(css(".tools button")) {
    wait(400ms)
    expect tab.is_focused(role(:button, label)) and tab.texts(role(:tooltip)) == [label]
    tab.press("tab")
  }

  // A browser shows a title only under a pointer.
  expect tab.count(css("body [title]")) == 0
}

test "a second finger makes no mark, and an interrupted touch ends its stroke" {
  set_time_limit(120s)
  tab = open_quietly()
  tab.click("Line")
  (sheet, box) = (css("#paper"), tab.bounding_box(css("#paper")))
  tab.finger_down(sheet, 0.1 * box.width, 0.2 * box.height)
  tab.finger_down(sheet, 0.1 * box.width, 0.8 * box.height, finger: 2)
  tab.finger_move(sheet, 0.3 * box.width, 0.8 * box.height, finger: 2)
  tab.finger_move(sheet, 0.3 * box.width, 0.2 * box.height)
  tab.cancel_touch()
  left = figures(tab)
  expect light_at(tab, 0.2, 0.2) < 60 and light_at(tab, 0.2, 0.8) > 225

  // A brush that was still down would go on seeping, and would ignore the next finger.
  wait(300ms)
  expect figures(tab) == left
  tab.finger_down(sheet, 0.5 * box.width, 0.5 * box.height, finger: 3)
  wait(300ms)
  expect light_at(tab, 0.5, 0.5) < 60
}

test "hovering shows the brush's width, and neither that nor a right click paints" {
  set_time_limit(120s)
  tab = open_quietly()
  tab.type("Size", "72")
  tab.right_click(css("#paper"))
  tab.point_at(css("#paper"), 200.0, 200.0)
  expect tab.bounding_box(css(".ring")).width
    .is_near(tab.bounding_box(css("#paper")).width / 10.0, 0.5)
  expect figures(tab)[0] == "100%" and tab.is_disabled("Undo")
}

test "a phone gets a tall sheet that fits, and ink lands under the pointer" {
  set_time_limit(120s)
  tab = open_quietly()
  tab.resize(360, 740)
  click_and_wait(tab, "New sheet")
  box = tab.bounding_box(css("#paper"))
  expect box.height > box.width and not tab.overflows_horizontally(css("html"))
  expect not tab.overflows_horizontally(css(".desk"))
  expect tab.bounding_box("Rain").y < 700.0

  tab.click("Line")
  drag(tab, (0.8, 0.5), (0.8, 0.95))
  expect light_at(tab, 0.8, 0.7) < 60 and light_at(tab, 0.7, 0.7) > 225
}

test "random clicks and keys break nothing" {
  set_time_limit(240s)
  tab = open_quietly()
  tab.set_frame_rate(5)
  tab.run_random_steps(25)
}
