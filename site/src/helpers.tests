import test_tabs { BrowserTab, css, open_blank_tab, wait }
import vectors { vec2 }
import ./brush { Brush }
import ./hairs { Lie }
import ./ink { Percent }
import ./loads { Tips, hair_count }
import ./picture { Picture, tile_size }

pub fn dipped(depth: Percent, strength: Percent = 100) -> Brush {
  var brush = Brush.dry()
  brush.dip(depth, strength)
  brush
}

// A dry brush whose hairs lie as they do after so many strokes.
pub fn worn(strokes: u8) -> Brush {
  var brush = Brush.dry(), lie = Lie.first()
  for _ in 0..strokes { lie = lie.next() }
  brush.fall(lie)
  brush
}

pub fn shade_at(picture: Picture, x: Int, y: Int) -> u8 {
  tile = y / tile_size * picture.columns + x / tile_size
  picture.tiles[tile].value[y % tile_size * tile_size + x % tile_size]
}

pub fn mean_in_box(width: Int, height: Int, value_at: fn(Int, Int) -> Int) -> F64 {
  var total = 0
  for y in 0..height {
    for x in 0..width { total += value_at(x, y) }
  }

  F64(total) / F64(width * height)
}

// The mean shade of a box, from 0.0 for bare paper to 255.0 for black.
pub fn mean_shade(picture: Picture, left: Int, top: Int, width: Int, height: Int) -> F64 {
  mean_in_box(width, height, (x, y) => shade_at(picture, left + x, top + y))
}

// Someone who has asked for less motion gets a bare sheet, and not a storm.
pub fn open_quietly() -> BrowserTab {
  tab = open_blank_tab()
  tab.set_reduced_motion(true)
  tab.visit("/")
  wait(50ms)
  tab
}

// Drags the pointer in a line. The points are shares of the paper's width and height.
pub fn drag(tab: BrowserTab, from: (F64, F64), to: (F64, F64), moves: Int = 3) {
  box = tab.bounding_box(css("#paper"))
  for move in 0..=moves {
    done = F64(move) / F64(moves)
    (x, y) = (from.0 + (to.0 - from.0) * done, from.1 + (to.1 - from.1) * done)
    tab.point_at(css("#paper"), x * box.width, y * box.height)
    if move == 0 { tab.pointer_down() }
  }

  tab.pointer_up()
  wait(50ms)
}

// How light the paper is at a point, from about 20 for black to about 240 for bare.
pub fn light_at(tab: BrowserTab, x: F64, y: F64) -> Int {
  box = tab.bounding_box(css("#paper"))
  tab.color_at(css("#paper"), x * box.width, y * box.height).g
}

pub fn click_and_wait(tab: BrowserTab, label: Str) {
  tab.click(label)
  wait(50ms)
}

pub fn line(tab: BrowserTab, y: F64) {
  tab.click("Line")
  drag(tab, (0.2, y), (0.3, y), moves: 1)
}

// Which of these rows have a line on the paper.
pub fn shown(tab: BrowserTab, rows: [F64]) -> List<F64> {
  rows.filter(y => light_at(tab, 0.24, y) < 60)
}

// Whether the painting that the browser has is black at shares of its width and height.
pub fn is_kept_black(tab: BrowserTab, x: F64, y: F64) -> Bool {
  file = tab.stored_file("painting") else return false
  picture = Picture.from_bytes(file.body) else panic("the page saves whole pictures")
  (column, row) = (x * F64(picture.width()), y * F64(picture.height()))
  shade_at(picture, column.to_int_clamped(), row.to_int_clamped()) > 200
}

pub fn reload(tab: BrowserTab) {
  tab.reload()
  wait(200ms)
}

pub const warning = "This browser can't keep your painting. Use Save to download it."

pub const outdated =
  "Another tab has changed your painting. Use Save to download this one, or reload to see that one."

// Ink left, Hairs with ink and Clumps.
pub fn figures(tab: BrowserTab) -> List<Text> {
  wait(50ms)
  tab.texts(css("figure dd"))
}

// How light the scrap is, at shares of its length and height.
pub fn scrap_light(tab: BrowserTab, x: F64, y: F64 = 0.5) -> Int {
  box = tab.bounding_box(css("#scrap"))
  tab.color_at(css("#scrap"), x * box.width, y * box.height).g
}

// The hairs stand in a row, this far apart.
pub fn in_a_row(gap: F64) -> Tips {
  List.filled_by(hair_count, hair => vec2(F64(hair) * gap, 0.0))
}
