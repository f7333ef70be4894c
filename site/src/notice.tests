import test_tabs { BoundingBox, BrowserTab, css, wait }
import ./helpers { line, open_quietly, outdated, warning }
import ./picture { Picture }

with test_tabs

const controls = "button, input, label"

fn bring_on(tab: BrowserTab, words: Str) {
  if words == outdated {
    tab.set_storage_full(false)
    tab.store_file("painting", Picture.blank(1, 1).to_bytes())
  }

  tab.set_storage_full(true)
  line(tab, 0.2)
}

fn is_within(box: BoundingBox, window: (Int, Int)) -> Bool {
  0.0 <= box.x <= F64(window.0) - box.width and 0.0 <= box.y <= F64(window.1) - box.height
}

fn box_of(tab: BrowserTab, words: Str) -> BoundingBox {
  tab.bounding_box(css("body :not(:has(*))", text: words))
}

fn expect_in_the_clear(tab: BrowserTab, words: Str, window: (Int, Int)) {
  box = box_of(tab, words)
  expect is_within(box, window)
  for other in tab.bounding_boxes(css("#paper, {controls}")) { expect not box.overlaps(other) }
}

test "a warning stays in sight, covers nothing, and leaves the paper where it was" {
  set_time_limit(240s)
  (window, words) = (each((1440, 900), (1366, 768), (390, 844)), each(warning, outdated))
  tab = open_quietly()
  tab.resize(window.0, window.1)
  (paper, buttons) = (tab.bounding_box(css("#paper")), tab.count(css("button")))
  bring_on(tab, words)
  expect_in_the_clear(tab, words, window)

  for y in [0.4, 0.6, 0.8] { line(tab, y) }
  tab.press("escape")
  wait(6s)
  expect_in_the_clear(tab, words, window)
  expect tab.bounding_box(css("#paper")) == paper and tab.count(css("button")) == buttons
  if window == (1440, 900) {
    expect tab.bounding_boxes(css(controls)).all(control => is_within(control, window))
  }
}

// These lie on both sides of each width and height at which the layout changes.
const widths = [320, 390, 639, 640, 768, 899, 900, 1189, 1190, 1366, 1920]
const heights = [375, 519, 520, 640, 769, 830, 1024]

fn places(tab: BrowserTab) -> List<BoundingBox> { tab.bounding_boxes(css("#paper, {controls}")) }

test "in any window, a warning is in sight, covers nothing and moves nothing" {
  set_time_limit(240s)
  windows = widths.flat_map(width => heights.map(height => (width, height)))
  tab = open_quietly()
  before = windows.map(window => {
    tab.resize(window.0, window.1)
    places(tab)
  })

  for words in [warning, outdated] {
    bring_on(tab, words)
    for at, window in windows {
      tab.resize(window.0, window.1)
      expect_in_the_clear(tab, words, window)
      expect places(tab) == before[at] and not tab.overflows_horizontally(css("html"))
    }
  }
}

test "a warning is still in sight on a phone that's scrolled down to the last control" {
  set_time_limit(120s)
  tab = open_quietly()
  tab.resize(390, 844)
  bring_on(tab, outdated)
  box = box_of(tab, outdated)
  tab.scroll_by("Line", 0.0, 2000.0)
  wait(500ms)
  expect is_within(tab.bounding_box("Weight"), (390, 844)) and box_of(tab, outdated) == box
}

test "one warning shows at a time, in a region that a screen reader is already listening to" {
  set_time_limit(120s)
  tab = open_quietly()
  expect tab.count(css("header [aria-live]")) == 1 and tab.count(css("header p")) == 0
  for words in [warning, outdated] {
    bring_on(tab, words)
    expect tab.texts(css("header [aria-live]")) == [words]
    tab.click("Help")
    expect tab.texts(css("dialog footer [aria-live]")) == [words]
    tab.click("Close")
  }
}
