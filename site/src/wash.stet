// Water in the paper, which carries soot along the fibers until it dries. It's smoother than a
// hair's mark, so it's kept on a coarser grid, and it's moved on a tile at a time.
import ./grain
import ./picture { Span, tile_size }

// A cell is two pixels each way, so a tile is this many cells each way.
const tile_cells = tile_size / 2

// These are for one tick. A depth of 1.0 is about what a full brush leaves.
const spreading = 0.4   // The share of a difference in depth that flows to a neighbor.
const mingling = 0.45   // The share of the water that two wet neighbors swap.
const carrying = 0.8    // Soot lags behind the water, which leaves a pale fringe.
const settling = 0.012  // The share of the loose soot that sticks to the fibers.
const soaking = 0.022   // The share of the water that sinks into the paper.
const evaporation = 0.007

// Soot moves freely only in water that's this deep, so it thins out toward the edge of a wash.
const free_depth = 0.5

// Water has to be up to this deep to seep into dry paper, so a wash has a ragged edge.
const dry_resistance = 0.6

pub type Wash {
  columns: u16,
  rows: u16,
  water: List<F32>,
  loose: List<F32>,  // The soot that the water can still move.
  settled: List<F32>,
}

pub fn Wash.new(columns: Span, rows: Span) -> Wash {
  nothing = List.filled(columns * rows * tile_cells * tile_cells, F32(0.0))
  Wash {
    columns: u16(columns * tile_cells),
    rows: u16(rows * tile_cells),
    water: nothing,
    loose: nothing,
    settled: nothing,
  }
}

fn Wash.cell(self, column: u16, row: u16) -> u32 { u32(row) * @columns + column }

pub fn Wash.depth_at(self, x: u16, y: u16) -> F64 { F64(@water[@cell(x / 2, y / 2)]) }

// Adds what has fallen on one pixel to its cell, which has four.
pub fn Wash.pour(edit self, x: u16, y: u16, water: F64, soot: F64) {
  cell = @cell(x / 2, y / 2)
  @water[cell] += F32(water / 4.0)
  @loose[cell] += F32(soot / 4.0)
}

// Lets the water spread and dry a little in the tile that has this pixel at its top left. That
// includes the water that crosses its right and bottom edges. Returns whether there was any.
pub fn Wash.tick(edit self, left: u16, top: u16) -> Bool {
  var was_wet = false
  for row in top / 2..top / 2 + tile_cells {
    for column in left / 2..left / 2 + tile_cells {
      cell = @cell(column, row)
      right = if column + 1 < @columns { cell + 1 } else { cell }
      below = if row + 1 < @rows { cell + @columns } else { cell }
      if @water[cell] + @water[right] + @water[below] == 0.0 { continue }

      was_wet = true
      tightness = F64(grain.height_at(column, row)) / 255.0
      @seep(cell, right, tightness)
      @seep(cell, below, tightness)
      @dry(cell)
    }
  }

  was_wet
}

// Moves water and soot between two cells, through fibers whose tightness is from 0.0 to 1.0.
fn Wash.seep(edit self, one: u32, other: u32, tightness: F64) {
  from = if @water[one] > @water[other] { one } else { other }
  to = if from == one { other } else { one }
  (deep, shallow) = (F64(@water[from]), F64(@water[to]))
  resistance = if shallow > 0.0 { 0.0 } else { dry_resistance * tightness }
  water = max(deep - shallow - resistance, 0.0) * spreading * (1.2 - tightness)
  @water[from] -= F32(water)
  @water[to] += F32(water)
  if shallow == 0.0 { return }

  strength = F64(@loose[from]) / deep
  moved = strength * water * carrying + (strength * shallow - F64(@loose[to])) * mingling
  soot = F32(moved * min(shallow / free_depth, 1.0))
  @loose[from] -= soot
  @loose[to] += soot
}

fn Wash.dry(edit self, cell: u32) {
  @water[cell] = F32(max(F64(@water[cell]) * (1.0 - soaking) - evaporation, 0.0))
  stuck = if @water[cell] == 0.0 { @loose[cell] } else { @loose[cell] * F32(settling) }
  @loose[cell] -= stuck
  @settled[cell] += stuck
}

// Writes the density of the soot for one row of a tile. Each pixel takes three parts from its own
// cell and one from the next nearest, each way, so that the cells don't show.
pub fn Wash.read_row(self, left: u16, y: u16, edit densities: [F64]) {
  (row, first) = (y / 2, left / 2)
  near_row = if y % 2 == 0 { max(row, 1) - 1 } else { min(row + 1, @rows - 1) }
  var before = @blend(max(first, 1) - 1, row, near_row), here = @blend(first, row, near_row)
  for step in 0..tile_cells {
    after = @blend(min(first + u16(step) + 1, @columns - 1), row, near_row)
    densities[2 * step] = 0.75 * here + 0.25 * before
    densities[2 * step + 1] = 0.75 * here + 0.25 * after
    before = here
    here = after
  }
}

fn Wash.blend(self, column: u16, row: u16, near_row: u16) -> F64 {
  0.75 * @soot(@cell(column, row)) + 0.25 * @soot(@cell(column, near_row))
}

fn Wash.soot(self, cell: u32) -> F64 { F64(@loose[cell]) + F64(@settled[cell]) }
