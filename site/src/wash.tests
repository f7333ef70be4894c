import math

// Pours a square puddle, 12 pixels each way, on a wash that's 120 each way.
fn Wash.puddle(edit self, left: u16, top: u16, water: F64, soot: F64) {
  for y in top..top + 12 {
    for x in left..left + 12 { @pour(x, y, water, soot) }
  }
}

// Returns whether there was any water.
fn Wash.tick_all(edit self) -> Bool {
  [@tick(0, 0), @tick(60, 0), @tick(0, 60), @tick(60, 60)].has(true)
}

fn Wash.dry_out(edit self) {
  for _ in 0..200 { _ = @tick_all() }
  expect not @tick_all()
}

fn Wash.density_at(self, x: u16, y: u16) -> F64 {
  var row = List.filled(tile_size, 0.0)
  @read_row(x / 60 * 60, y, edit row)
  row[x % 60]
}

test "a deep puddle bleeds outward, and a shallow one keeps its edge" {
  var deep = Wash(2, 2), shallow = Wash(2, 2)
  deep.puddle(54, 54, 6.0, 1.0)
  shallow.puddle(54, 54, 0.02, 1.0)
  deep.dry_out()
  shallow.dry_out()
  expect deep.density_at(70, 60) > 0.02 and deep.density_at(110, 60) == 0.0
  expect shallow.density_at(70, 60) == 0.0 and shallow.density_at(60, 60) > 0.9
}

test "a puddle spreads evenly each way" {
  var wash = Wash(2, 2)
  wash.puddle(54, 54, 8.0, 1.0)
  wash.dry_out()
  var middle = (0.0, 0.0)
  for cell, soot in wash.settled {
    (x, y) = (cell % 60 * 2 + 1, cell / 60 * 2 + 1)
    middle = (middle.0 + F64(x) * F64(soot) / 36.0, middle.1 + F64(y) * F64(soot) / 36.0)
  }

  expect middle.0.is_near(60.0, 0.7) and middle.1.is_near(60.0, 0.7)
}

test "ink runs into wet paper beside it, and not into paper that has dried" (has_dried: Bool) {
  var wash = Wash(2, 2)
  wash.puddle(60, 54, 0.3, 0.0)
  if has_dried { wash.dry_out() }
  wash.puddle(48, 54, 0.05, 1.0)
  wash.dry_out()
  expect (wash.density_at(67, 60) > 0.01) == not has_dried
}

type Corner = u16 where it <= 108

test "water moves soot, but never makes or loses any" (puddles: [(Corner, Corner, u8); 3]) {
  var wash = Wash(2, 2)
  for (left, top, water) in puddles {
    wash.puddle(left, top, F64(water) / 32.0, 1.0)
    for _ in 0..15 { _ = wash.tick_all() }
  }

  expect math.sum_of(wash.loose + wash.settled, soot => F64(soot)).is_near(3.0 * 36.0, 0.01)
  expect wash.loose.all(soot => soot >= 0.0)
}
