// Water in the paper, which carries soot along the fibers until it dries. It's smoother than a
// hair's mark, so it's kept on a coarser grid.
import ./curves { mix }
import ./grain

// A cell is this many pixels each way.
pub const cell_size = 2

// These are for one tick. A depth of 1.0 is about what a full brush leaves.
const spreading = 0.2   // The share of a difference in depth that flows to a neighbor.
const mingling = 0.18   // The share of the water that two wet neighbors swap.
const carrying = 0.8    // Soot lags behind the water, which leaves a pale fringe.
const settling = 0.006  // The share of the loose soot that sticks to the fibers.
const evaporation = 0.003

// Soot moves freely only in water that's this deep, so it thins out toward the edge of a wash.
const free_depth = 0.5

// Water has to be about this deep to creep into dry paper, so a wash has a ragged edge.
const dry_resistance = 0.3

pub type Wash {
  columns: Int,
  rows: Int,
  water: List<F32>,
  loose: List<F32>,  // The soot that the water can still move.
  soot: List<F32>,   // All of the soot, loose or settled.
  pub readonly wet_cells: List<u32> = [],
}

pub fn Wash.new(width: u16, height: u16) -> Wash {
  (columns, rows) = (Int(width) / cell_size, Int(height) / cell_size)
  none_at_all = List.filled(columns * rows, F32(0.0))
  Wash { columns, rows, water: none_at_all, loose: none_at_all, soot: none_at_all }
}

fn Wash.cell_at(self, x: u16, y: u16) -> Int { Int(y) / cell_size * @columns + Int(x) / cell_size }

pub fn Wash.depth_at(self, x: u16, y: u16) -> F64 { F64(@water[@cell_at(x, y)]) }

// The pixel at a cell's top left.
pub fn Wash.corner(self, cell: u32) -> (Int, Int) {
  (Int(cell) % @columns * cell_size, Int(cell) / @columns * cell_size)
}

// Adds what has fallen on one pixel to its cell.
pub fn Wash.pour(edit self, x: u16, y: u16, water: F64, soot: F64) {
  area = F64(cell_size * cell_size)
  @add(@cell_at(x, y), water / area, soot / area)
}

fn Wash.add(edit self, cell: Int, water: F64, soot: F64) {
  was_dry = @water[cell] == 0.0
  @water[cell] += F32(water)
  @loose[cell] += F32(soot)
  @soot[cell] += F32(soot)
  if was_dry and @water[cell] > 0.0 { @wet_cells.push(u32(cell)) }
}

// Lets the water spread and dry a little.
pub fn Wash.tick(edit self) {
  for at in 0..@wet_cells.size {
    cell = Int(@wet_cells[at])
    (column, row) = (cell % @columns, cell / @columns)

    // Each neighbor is offered the same, or the ink would drift toward the first.
    source = Source { cell, depth: F64(@water[cell]), loose: F64(@loose[cell]) }
    if column > 0 { @seep(source, column - 1, row) }
    if row > 0 { @seep(source, column, row - 1) }
    if column + 1 < @columns { @seep(source, column + 1, row) }
    if row + 1 < @rows { @seep(source, column, row + 1) }
  }

  for cell in @wet_cells {
    @water[cell] = F32(max(F64(@water[cell]) * 0.99 - evaporation, 0.0))
    @loose[cell] = if @water[cell] == 0.0 { 0.0 } else { @loose[cell] * F32(1.0 - settling) }
  }

  @wet_cells.retain(cell => @water[cell] > 0.0)

  // Whichever cell goes first gets a little further, so they take turns.
  @wet_cells.reverse()
}

data Source { cell: Int, depth: F64, loose: F64 }

fn Wash.seep(edit self, from: Source, column: Int, row: Int) {
  to = row * @columns + column
  (depth, there) = (from.depth, F64(@water[to]))
  tightness = F64(grain.height_at(u16(column), u16(row))) / 255.0
  resistance = if there > 0.0 { 0.0 } else { dry_resistance * 2.0 * tightness }
  water = max(depth - there - resistance, 0.0) * spreading * (1.2 - tightness)
  carried = (water * carrying + min(depth, there) * mingling) * min(there / free_depth, 1.0)
  soot = from.loose / depth * carried

  @water[from.cell] -= F32(water)
  @loose[from.cell] -= F32(soot)
  @soot[from.cell] -= F32(soot)
  @add(to, water, soot)
}

// The density of the soot at a pixel, blended from the four nearest cells.
pub fn Wash.density_at(self, x: u16, y: u16) -> F64 {
  (column, right) = nearest(x, @columns)
  (row, below) = nearest(y, @rows)
  cell = row * @columns + column
  upper = mix(F64(@soot[cell]), F64(@soot[cell + 1]), right)
  lower = mix(F64(@soot[cell + @columns]), F64(@soot[cell + @columns + 1]), right)
  mix(upper, lower, below)
}

// The last cell whose middle is before a pixel's, and how far on the pixel is toward the next.
fn nearest(pixel: u16, count: Int) -> (Int, F64) {
  cell = ((Int(pixel) - 1) / cell_size).clamp(0, count - 2)
  (cell, ((F64(pixel) + 0.5) / F64(cell_size) - 0.5 - F64(cell)).clamp(0.0, 1.0))
}
