import test_tabs { BrowserTab, css, wait }
import ./helpers { click_and_wait, drag, figures, light_at, open_quietly }

with test_tabs

test "a drag leaves ink where it went, and nowhere else" {
  set_time_limit(120s)
  tab = open_quietly()
  tab.click("Dip in black")
  drag(tab, (0.2, 0.3), (0.6, 0.3))
  expect light_at(tab, 0.3, 0.3) < 40
  expect light_at(tab, 0.3, 0.5) > 225 and light_at(tab, 0.8, 0.3) > 225
}

// Drags the mouse through some of a wide sheet's pixels, or through places beyond its edge.
fn drag_through(tab: BrowserTab, places: [(F64, F64)]) {
  paper = tab.bounding_box(css("#paper"))
  scale = paper.width / 1440.0
  for at, (x, y) in places {
    tab.point_at(css("body"), paper.x + x * scale, paper.y + y * scale)
    if at == 0 { tab.pointer_down() }
    wait(100ms)
  }

  tab.pointer_up()
  wait(50ms)
}

test "a stroke that begins off the paper leaves nothing, but one that strays off it goes on" {
  set_time_limit(120s)
  tab = open_quietly()
  tab.click("Line")
  drag_through(tab, [(-8.0, 300.0), (150.0, 300.0), (300.0, 300.0)])
  expect [20.0, 150.0, 290.0].all(x => light_at(tab, x / 1440.0, 300.0 / 900.0) > 225)
  expect figures(tab)[0] == "48%" and tab.is_disabled("Undo")

  drag_through(tab, [(100.0, 300.0), (-8.0, 400.0), (100.0, 500.0)])
  legs = [(73.0 / 1440.0, 325.0 / 900.0), (73.0 / 1440.0, 475.0 / 900.0)]
  expect legs.all(((x, y)) => light_at(tab, x, y) < 60)
  click_and_wait(tab, "Undo")
  expect legs.all(((x, y)) => light_at(tab, x, y) > 225) and tab.is_disabled("Undo")
}

// Draws a level line from a full dip in black, and gives its width in the sheet's pixels.
fn line_width(tab: BrowserTab, pixels_a_frame: Int) -> Int {
  tab.click("New sheet")
  tab.click("Dip in black")
  scale = tab.bounding_box(css("#paper")).width / 1440.0
  for x in 0..=240 by pixels_a_frame {
    tab.point_at(css("#paper"), F64(100 + x) * scale, 450.0 * scale)
    if x == 0 { tab.pointer_down() }
    wait(16ms)
  }

  tab.pointer_up()
  wait(50ms)
  black_reach(tab, -1) + black_reach(tab, 1)
}

// How far up or down the black goes. This tries every row, since any one may fall between streaks.
fn black_reach(tab: BrowserTab, way: Int) -> Int {
  for out in reverse 0..=60 {
    if light_at(tab, 270.0 / 1440.0, F64(450 + way * out) / 900.0) < 100 { return out }
  }

  0
}

test "a fast mouse spreads the hairs to the brush's size, and a slow one doesn't" {
  set_time_limit(240s)
  tab = open_quietly()
  tab.type("Size", "50")
  (slow, fast) = (line_width(tab, 6), line_width(tab, 40))
  expect 45 < slow < 75 and 85 < fast < 115
}

test "a second finger makes no mark, and an interrupted touch ends its stroke" {
  set_time_limit(120s)
  tab = open_quietly()
  tab.click("Line")
  (sheet, box) = (css("#paper"), tab.bounding_box(css("#paper")))
  tab.finger_down(sheet, 0.1 * box.width, 0.2 * box.height)
  tab.finger_down(sheet, 0.1 * box.width, 0.8 * box.height, finger: 2)
  tab.finger_move(sheet, 0.3 * box.width, 0.8 * box.height, finger: 2)
  tab.finger_move(sheet, 0.3 * box.width, 0.2 * box.height)
  tab.cancel_touch()
  left = figures(tab)
  expect light_at(tab, 0.2, 0.2) < 60 and light_at(tab, 0.2, 0.8) > 225

  // A brush that was still down would go on seeping, and would ignore the next finger.
  wait(300ms)
  expect figures(tab) == left
  tab.finger_down(sheet, 0.5 * box.width, 0.5 * box.height, finger: 3)
  wait(300ms)
  expect light_at(tab, 0.5, 0.5) < 60
}

test "hovering shows the brush's width, and neither that nor a right click paints" {
  set_time_limit(120s)
  tab = open_quietly()
  tab.type("Size", "72")
  tab.right_click(css("#paper"))
  tab.point_at(css("#paper"), 200.0, 200.0)
  expect tab.bounding_box(css(".ring")).width
    .is_near(tab.bounding_box(css("#paper")).width / 10.0, 0.5)
  expect figures(tab)[0] == "100%" and tab.is_disabled("Undo")
}
