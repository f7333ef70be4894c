import math
import vectors { vec2 }
import ./helpers { shade_at }

const soaking: Level = -100

fn bare_sheet() -> Sheet {
  var sheet = Sheet(Picture.blank(3, 2))
  _ = sheet.develop()
  sheet
}

fn Sheet.line(edit self, from: Point, to: Point, level: Level, soot: F64) {
  var contact = Contact()
  @feel(from, to, level, edit contact)
  @soak(contact, Drop { soot })
}

fn Sheet.soot(self) -> F64 { math.sum_of(@stain, density => F64(density)) }

test "a wet hair leaves an even line, and only its tiles are drawn again" {
  var sheet = bare_sheet()
  sheet.line(vec2(100.0, 70.0), vec2(140.0, 70.0), soaking, 40.0)
  expect sheet.develop() == [4, 5]
  expect sheet.develop() == []

  // A density of 1.0 stops 63% of the light.
  for x in 101..140 { expect shade_at(sheet.picture, x, 70) == 161 }
  expect shade_at(sheet.picture, 120, 69) == 0 and shade_at(sheet.picture, 120, 71) == 0
}

test "a dry hair marks the bumps and misses the hollows" {
  var sheet = bare_sheet()
  sheet.line(vec2(10.0, 30.0), vec2(110.0, 30.0), 150, 300.0)
  _ = sheet.develop()
  for x in 11..110 {
    expect (shade_at(sheet.picture, x, 30) > 0) == (grain.height_at(u16(x), 30) > 150)
  }
}

test "all of a hair's soot lands on the sheet, unless it touches none" (x: i8, y: i8, far: u8) {
  var sheet = bare_sheet(), contact = Contact()
  sheet.feel(vec2(F64(x), F64(y)), vec2(F64(far), 118.5), soaking, edit contact)
  sheet.soak(contact, Drop { soot: 7.0 })
  expect sheet.soot().is_near(if contact.share > 0.0 { 7.0 } else { 0.0 }, 0.001)
}

test "the share of a drop that runs goes into the wash, and the rest stains the paper" {
  var sheet = bare_sheet(), contact = Contact()
  sheet.feel(vec2(50.2, 30.7), vec2(53.5, 33.1), soaking, edit contact)
  sheet.soak(contact, Drop { soot: 8.0, water: 0.2, runniness: 0.75 })
  var water = 0.0, loose = 0.0, row = List.filled(tile_size, 0.0)
  for y in 0..60 {
    sheet.wash.read_row(0, u16(y), edit row)
    for x, density in row {
      water += sheet.wash.depth_at(u16(x), u16(y))
      loose += density
    }
  }

  expect sheet.soot().is_near(2.0, 0.001) and loose.is_near(6.0, 0.001)
  expect water.is_near(0.15, 0.001)
}

test "a sheet that's made from a picture shows that picture" {
  var sheet = bare_sheet()
  sheet.line(vec2(100.0, 20.0), vec2(140.0, 90.0), 100, 90.0)
  _ = sheet.develop()

  var remade = Sheet(sheet.picture)
  expect remade.develop().size == 6
  expect remade.picture == sheet.picture
}

test "the picture catches up with a wash that spreads over the edges of tiles" {
  var sheet = bare_sheet(), contact = Contact()
  y = each(55.0, 64.0)
  sheet.feel(vec2(50.0, y), vec2(58.0, y), soaking, edit contact)
  sheet.soak(contact, Drop { soot: 400.0, water: 2000.0, runniness: 1.0 })
  while not sheet.is_dry() {
    sheet.bleed()
    _ = sheet.develop()
  }

  for tile in 0..6 { expect sheet.picture.tiles[tile].value == sheet.shades(tile) }
  expect shade_at(sheet.picture, 62, 62) > 0 and shade_at(sheet.picture, 57, 57) > 0
}

test "a dry hair's mark blurs if the paper is wet" (is_wet: Bool) {
  var sheet = bare_sheet(), contact = Contact()
  for y in 20..40 {
    sheet.feel(vec2(10.0, F64(y)), vec2(50.0, F64(y)), soaking, edit contact)
    if is_wet {
      sheet.soak(contact, Drop { soot: 0.0, water: 40.0, runniness: 1.0 })
    }
  }

  sheet.line(vec2(20.0, 30.0), vec2(40.0, 30.0), soaking, 60.0)
  while not sheet.is_dry() { sheet.bleed() }
  expect (shade_at(sheet.snapshot(), 30, 34) > 10) == is_wet
}
