// A sheet of paper, and the soot that's on it.
import ./curves { Point, ramp }
import ./grain { Level, full_catch }
import ./picture { Picture, Shades, density_of, shade_of, tile_area, tile_size }
import ./wash { Wash }

// The tiles take turns to bleed, so that a large wash doesn't hold up a frame.
const turns = 3

// The pixels that a hair has touched in one short move, and how well each takes its ink.
pub type Contact {
  xs: List<u16> = [],
  ys: List<u16> = [],
  weights: List<F64> = [],
  pub readonly share: F64 = 0.0,  // How much of the move took ink, from 0.0 to 1.0.
}

pub fn Contact.new() -> Contact { Contact {} }

// Whether all of its pixels are higher than this.
pub spec fn Contact.is_above(self, level: Int) -> Bool {
  @xs.size == @ys.size == @weights.size
    and every at, x in @xs { grain.height_at(x, @ys[at]) > level }
}

pub type Sheet {
  pub readonly picture: Picture,  // How it looked at the last `develop`.
  width: u16,
  height: u16,
  stain: List<F32>,  // The density of the soot that hairs have rubbed into each pixel.
  wash: Wash,
  is_wet: List<Bool>,  // Which tiles may have water in them, or at their right or bottom edge.
  turn: Int = 0,
  is_stale: List<Bool>,  // Which tiles have changed since the last `develop`.
}

// A dry sheet that shows this picture.
pub fn Sheet.new(picture: Picture) -> Sheet {
  (width, height) = (picture.width(), picture.height())
  var stain = List.filled(Int(width) * height, F32(0.0))
  for tile, shades in picture.tiles {
    (left, top) = picture.corner(tile)
    for at, shade in shades.value {
      stain[(top + at / tile_size) * width + left + at % tile_size] = F32(density_of(shade))
    }
  }

  Sheet {
    picture,
    width,
    height,
    stain,
    wash: Wash(picture.columns, picture.rows),
    is_wet: List.filled(picture.tiles.size, false),
    is_stale: List.filled(picture.tiles.size, true),
  }
}

// Finds what a hair at this level would touch between two points. The caller lends the Contact,
// since a fast stroke needs a hundred thousand of them a second.
pub fn Sheet.feel(self, from: Point, to: Point, level: Level, edit contact: Contact) {
  claim contact.is_above(level)

  contact.xs.clear()
  contact.ys.clear()
  contact.weights.clear()
  contact.share = 0.0

  steps = (to - from).length().ceil().to_int_clamped(1, 100)
  for step in 0..steps {
    at = from.mix(to, (F64(step) + 0.5) / F64(steps))
    if not (0.0 <= at.x < F64(@width - 1) and 0.0 <= at.y < F64(@height - 1)) { continue }

    // A tip is about a pixel wide, so it overlaps the four that are round it.
    (x, y) = (u16(at.x.to_int_clamped(0, 2000)), u16(at.y.to_int_clamped(0, 2000)))
    (right, below) = (at.x - F64(x), (at.y - F64(y)) / F64(steps))
    (left, above) = (1.0 - right, 1.0 / F64(steps) - below)
    contact.add(x, y, left * above, level)
    contact.add(x + 1, y, right * above, level)
    contact.add(x, y + 1, left * below, level)
    contact.add(x + 1, y + 1, right * below, level)
  }
}

fn Contact.add(edit self, x: u16, y: u16, overlap: F64, level: Level) {
  weight = overlap * F64(grain.catch_at(grain.height_at(x, y), level)) / F64(full_catch)
  if weight <= 0.0 { return }
  @xs.push(x)
  @ys.push(y)
  @weights.push(weight)
  @share += weight
}

// What a hair has given. `runniness` is the share that runs into the wash, and doesn't stay put.
pub data Drop { soot: F64, water: F64 = 0.0, runniness: F64 = 0.0 }

// Shares a drop among the pixels that a hair has touched. Even a dry mark blurs on wet paper.
pub fn Sheet.soak(edit self, contact: Contact, drop: Drop) {
  // No other pixel is stained.
  claim @stain.size == old @stain.size
  claim every pixel, density in @stain {
    identical(density, (old @stain)[pixel]) or any at, x in contact.xs {
      at < contact.ys.size and pixel == contact.ys[at] * @width + x
    }
  }

  for at, weight in contact.weights {
    (x, y, share) = (contact.xs[at], contact.ys[at], weight / contact.share)
    running = max(drop.runniness, 0.85 * ramp(0.1, 0.8, @wash.depth_at(x, y)))
    @stain[Int(y) * @width + x] += F32(drop.soot * share * (1.0 - running))
    tile = Int(y) / tile_size * @picture.columns + Int(x) / tile_size
    @is_stale[tile] = true
    if running > 0.0 {
      @wash.pour(x, y, drop.water * share * running, drop.soot * share * running)
      @is_wet[tile] = true
    }
  }
}

pub fn Sheet.is_dry(self) -> Bool { not @is_wet.has(true) }

// Lets the water spread and dry for one tick, in the tiles whose turn it is.
pub fn Sheet.bleed(edit self) {
  @turn = (@turn + 1) % turns
  for tile in @turn..@is_wet.size by turns {
    // Water may have crossed from a tile beside this one, or be about to.
    around = @picture.around(tile)
    if not around.any(near => @is_wet[near]) { continue }

    (left, top) = @picture.corner(tile)
    was_wet = replace(edit @is_wet[tile], @wash.tick(left, top))
    if @is_wet[tile] {
      @is_stale[tile] = true
    } else if was_wet {
      // The pixels along a neighbor's edge take some of their soot from this tile.
      for near in around { @is_stale[near] = true }
    }
  }
}

// Brings the picture up to date, and returns the tiles that have to be drawn again.
pub fn Sheet.develop(edit self) -> List<Int> {
  var changed = List<Int>()
  for tile in 0..@is_stale.size {
    if not @is_stale[tile] { continue }
    @picture.tiles[tile] = Frozen.of(@shades(tile))
    @is_stale[tile] = false
    changed.push(tile)
  }

  changed
}

// How it looks at this moment.
pub fn Sheet.snapshot(self) -> Picture {
  var picture = @picture
  for tile, is_stale in @is_stale {
    if is_stale { picture.tiles[tile] = Frozen.of(@shades(tile)) }
  }

  picture
}

fn Sheet.shades(self, tile: Int) -> Shades {
  (left, top) = @picture.corner(tile)
  var shades = List.filled(tile_area, u8(0))
  var washed = List.filled(tile_size, 0.0)
  for row in 0..tile_size {
    y = top + u16(row)
    @wash.read_row(left, y, edit washed)
    for column in 0..tile_size {
      x = left + u16(column)

      // Soot from a wash gathers in the paper's hollows, which makes it grainy.
      gathering = 1.16 - F64(grain.height_at(x, y)) / 800.0
      density = F64(@stain[Int(y) * @width + x]) + washed[column] * gathering
      shades[row * tile_size + column] = shade_of(density)
    }
  }

  shades
}
