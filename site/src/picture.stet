// What a sheet looks like: a shade for each pixel, from 0 for bare paper to 255 for black. It's cut
// into tiles, so that only what has changed is drawn again, and so that versions share the rest.
import ./curves { mix }
import ./grain

pub const tile_size = 60
pub const tile_area = tile_size * tile_size

// A sheet's width or height, in tiles.
pub type Span = Int where 1 <= it <= 32
pub type Shades = List<u8> where it.size == tile_area

pub data Picture { columns: Span, rows: Span, tiles: List<Frozen<Shades>> }
  where tiles.size == columns * rows

pub fn Picture.blank(columns: Span, rows: Span) -> Picture {
  bare: Shades = List.filled(tile_area, u8(0))
  Picture { columns, rows, tiles: List.filled(columns * rows, Frozen.of(bare)) }
}

pub fn Picture.is_blank(self) -> Bool { self == Picture.blank(@columns, @rows) }

pub fn Picture.width(self) -> u16 { u16(@columns * tile_size) }
pub fn Picture.height(self) -> u16 { u16(@rows * tile_size) }

pub fn Picture.all_tiles(self) -> List<Int> { List.filled_by(@tiles.size, tile => tile) }

// The pixel at a tile's top left.
pub fn Picture.corner(self, tile: Int) -> (u16, u16) {
  (u16(tile % @columns * tile_size), u16(tile / @columns * tile_size))
}

// A tile, and those that share an edge or a corner with it.
pub fn Picture.around(self, tile: Int) -> List<Int> {
  (column, row) = (tile % @columns, tile / @columns)
  var tiles = List<Int>()
  for y in max(row - 1, 0)..min(row + 2, @rows) {
    for x in max(column - 1, 0)..min(column + 2, @columns) { tiles.push(y * @columns + x) }
  }

  tiles
}

// A saved picture is its columns, its rows, and then the shades of each tile.
pub fn Picture.to_bytes(self) -> List<u8> {
  var bytes: List<u8> = [u8(@columns), u8(@rows)]
  for tile in @tiles { bytes.extend(tile.value) }
  bytes
}

pub fn Picture.from_bytes(bytes: [u8]) -> Picture? {
  columns = try Span.of(Int(try bytes.get(0)))
  rows = try Span.of(Int(try bytes.get(1)))
  if bytes.size != 2 + columns * rows * tile_area { return none }
  tiles = List.filled_by(columns * rows, tile => {
    Frozen.of(Shades(bytes[2 + tile * tile_area..][..tile_area].list()))
  })

  Picture { columns, rows, tiles }
}

// Each layer of soot lets through a share of the light that reaches it. This is a table of that
// curve, with this many entries for each unit of density.
const steps = 256.0

const shades: List<u8> = List.filled_by(2048, step => {
  u8((255.0 * (1.0 - (-F64(step) / steps).exp())).round().to_int_clamped(0, 255))
})

pub fn shade_of(density: F64) -> u8 { shades[(density * steps).to_int_clamped(0, 2047)] }

const densities: List<F64> = List.filled_by(256, shade => {
  (F64(shades.find(u8(shade)) else panic("the table has every shade")) + 0.5) / steps
})

pub fn density_of(shade: u8) -> F64 {
  if shade == 0 { 0.0 } else { densities[shade] }
}

// Pine soot is blue when it's thin, so red fades first.
const reds: List<u8> = channel(246.0, 19.0, 1.08)
const greens: List<u8> = channel(241.0, 19.0, 1.0)
const blues: List<u8> = channel(229.0, 23.0, 0.86)

fn channel(paper: F64, soot: F64, fading: F64) -> List<u8> {
  List.filled_by(256, shade => {
    u8(mix(soot, paper, (1.0 - F64(shade) / 255.0).pow(fading)).to_int_clamped(0, 255))
  })
}

// Writes a tile's red, green, blue and opacity, with the paper's bumps lit from the top left.
pub fn Picture.color(self, tile: Int, edit pixels: [u8]) {
  (left, top) = @corner(tile)
  tile_shades = @tiles[tile].value
  for row in 0..tile_size {
    for column in 0..tile_size {
      (x, y) = (left + u16(column), top + u16(row))
      slope = Int(grain.height_at(x + 1, y + 1)) - Int(grain.height_at(x, y))
      at = row * tile_size + column
      shade = tile_shades[at]
      light = slope * (300 - Int(shade)) / 8192
      pixels[at * 4] = u8((Int(reds[shade]) + light).clamp(0, 255))
      pixels[at * 4 + 1] = u8((Int(greens[shade]) + light).clamp(0, 255))
      pixels[at * 4 + 2] = u8((Int(blues[shade]) + light).clamp(0, 255))
      pixels[at * 4 + 3] = 255
    }
  }
}

test "a picture that's turned back into soot looks the same" {
  for shade in 0..256 { expect shade_of(density_of(u8(shade))) == u8(shade) }
}

test "a saved picture reads back, unless it's been cut short" {
  var picture = Picture.blank(3, 2)
  picture.tiles[4] = Frozen.of(Shades(List.filled_by(tile_area, at => u8.wrap(at))))
  bytes = picture.to_bytes()
  expect Picture.from_bytes(bytes) == picture
  expect Picture.from_bytes(bytes[..each(0, 1, 2, bytes.size - 1)]) is none
}

expect [shade_of(0.0), shade_of(0.695), shade_of(1000.0)] == [0, 127, 255]
