// Water in the paper, which carries soot along the fibers until it dries. It's smoother than a
// hair's mark, so it's kept on a coarser grid.
import ./curves { mix }
import ./grain

// A cell is this many pixels each way.
pub const cell_size = 3

// These are for one tick. A depth of 1.0 is about what a full brush leaves.
const spreading = 0.2   // The share of a difference in depth that flows to a neighbor.
const mingling = 0.1    // The share of the water that two wet neighbors swap.
const carrying = 0.8    // Soot lags behind the water, which leaves a pale fringe.
const settling = 0.006  // The share of the loose soot that sticks to the fibers.
const evaporation = 0.003

// Water has to be about this deep to creep into dry paper, so a wash has a ragged edge.
const dry_resistance = 0.5

pub type Wash {
  columns: Int,
  rows: Int,
  water: List<F32>,
  loose: List<F32>,  // The soot that the water can still move.
  soot: List<F32>,   // All of the soot, loose or settled.
  pub readonly wet_cells: List<u32> = [],
}

pub fn Wash.new(width: u16, height: u16) -> Wash {
  (columns, rows) = (Int(width) / cell_size, Int(height) / cell_size)
  none_at_all = List.filled(columns * rows, F32(0.0))
  Wash { columns, rows, water: none_at_all, loose: none_at_all, soot: none_at_all }
}

fn Wash.cell_at(self, x: u16, y: u16) -> Int { Int(y) / cell_size * @columns + Int(x) / cell_size }

pub fn Wash.depth_at(self, x: u16, y: u16) -> F64 { F64(@water[@cell_at(x, y)]) }

// The pixel at a cell's top left.
pub fn Wash.corner(self, cell: u32) -> (Int, Int) {
  (Int(cell) % @columns * cell_size, Int(cell) / @columns * cell_size)
}

// Adds what has fallen on one pixel to its cell.
pub fn Wash.pour(edit self, x: u16, y: u16, water: F64, soot: F64) {
  area = F64(cell_size * cell_size)
  @add(@cell_at(x, y), water / area, soot / area)
}

fn Wash.add(edit self, cell: Int, water: F64, soot: F64) {
  was_dry = @water[cell] == 0.0
  @water[cell] += F32(water)
  @loose[cell] += F32(soot)
  @soot[cell] += F32(soot)
  if was_dry and @water[cell] > 0.0 { @wet_cells.push(u32(cell)) }
}

// Lets the water spread and dry a little.
pub fn Wash.tick(edit self) {
  for at in 0..@wet_cells.size {
    cell = Int(@wet_cells[at])
    (column, row) = (cell % @columns, cell / @columns)
    if column > 0 { @seep(cell, column - 1, row) }
    if row > 0 { @seep(cell, column, row - 1) }
    if column + 1 < @columns { @seep(cell, column + 1, row) }
    if row + 1 < @rows { @seep(cell, column, row + 1) }
  }

  for cell in @wet_cells {
    @water[cell] = F32(max(F64(@water[cell]) * 0.99 - evaporation, 0.0))
    @loose[cell] = if @water[cell] == 0.0 { 0.0 } else { @loose[cell] * F32(1.0 - settling) }
  }

  @wet_cells.retain(cell => @water[cell] > 0.0)

  // Whichever cell goes first gets a little further, so they take turns.
  @wet_cells.reverse()
}

fn Wash.seep(edit self, from: Int, column: Int, row: Int) {
  to = row * @columns + column
  (depth, there) = (F64(@water[from]), F64(@water[to]))
  tightness = F64(grain.height_at(u16(column), u16(row))) / 255.0
  resistance = if there > 0.0 { 0.0 } else { dry_resistance * 2.0 * tightness }
  water = max(depth - there - resistance, 0.0) * spreading * (1.2 - tightness)
  soot = F64(@loose[from]) / depth * (water * carrying + min(depth, there) * mingling)

  @water[from] -= F32(water)
  @loose[from] -= F32(soot)
  @soot[from] -= F32(soot)
  @add(to, water, soot)
}

// The density of the soot at a pixel, blended from the four nearest cells.
pub fn Wash.density_at(self, x: u16, y: u16) -> F64 {
  (column, right) = nearest(x, @columns)
  (row, below) = nearest(y, @rows)
  cell = row * @columns + column
  upper = mix(F64(@soot[cell]), F64(@soot[cell + 1]), right)
  lower = mix(F64(@soot[cell + @columns]), F64(@soot[cell + @columns + 1]), right)
  mix(upper, lower, below)
}

// The last cell whose middle is at or before a pixel, and how far on the pixel is toward the next.
fn nearest(pixel: u16, count: Int) -> (Int, F64) {
  past_middle = (Int(pixel) - cell_size / 2).clamp(0, (count - 1) * cell_size - 1)
  (past_middle / cell_size, F64(past_middle % cell_size) / F64(cell_size))
}
