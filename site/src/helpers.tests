import test_tabs { BrowserTab, open_blank_tab, wait }
import ./brush { Brush }
import ./ink { Percent }
import ./picture { Picture, tile_size }

pub fn dipped(depth: Percent, strength: Percent = 100) -> Brush {
  var brush = Brush.dry()
  brush.dip(depth, strength)
  brush
}

pub fn shade_at(picture: Picture, x: Int, y: Int) -> u8 {
  tile = y / tile_size * picture.columns + x / tile_size
  picture.tiles[tile].value[y % tile_size * tile_size + x % tile_size]
}

// The mean shade of a box, from 0.0 for bare paper to 255.0 for black.
pub fn mean_shade(picture: Picture, left: Int, top: Int, width: Int, height: Int) -> F64 {
  var total = 0
  for y in top..top + height {
    for x in left..left + width { total += shade_at(picture, x, y) }
  }

  F64(total) / F64(width * height)
}

// Someone who has asked for less motion gets a bare sheet, and not a storm.
pub fn open_quietly() -> BrowserTab {
  tab = open_blank_tab()
  tab.set_reduced_motion(true)
  tab.visit("/")
  wait(50ms)
  tab
}
