// What stirring does to the brush, and what it leaves alone.
import test_tabs { css, wait }
import ./brush { Care }
import ./desk { Desk, Drag, start_stroke }
import ./helpers { figures, in_a_row, open_quietly, scrap_light, worn }
import ./hold { Hold, Shape }
import ./ink { capacity }
import ./recipes { Recipe }

test "stirring mixes two full hairs, and their odd units overfill neither" {
  var loads = Loads.dry()
  loads.dip(0, capacity, 0)
  loads.dip(1, capacity, 0)
  loads.dip(1, 7, 100)
  stir(edit loads, [(0, 1)], in_a_row(0.089))
  expect loads.inks[..2] == [Ink { water: 99_997, soot: 3 }, Ink { water: 99_996, soot: 4 }]
}

test "stirring hands ink on from hair to hair, but never across a gap" {
  var loads = Loads.dry(), tips = in_a_row(0.06)
  tips[3].y = 0.07
  loads.dip(0, 90_000, 100)
  stir(edit loads, [(0, 1), (1, 2), (2, 3), (0, 4)], tips)
  expect loads.inks[..3].all(ink => 29_999 <= ink.soot <= 30_001)
  expect loads.inks[..3].sum(ink => ink.soot) == 90_000 and loads.units() == 90_000
}

fn Desk.loads(self) -> Loads { @session.studio.brush.loads }

fn spread(amounts: [Int]) -> Int { amounts.sorted()[amounts.size - 1] - amounts.sorted()[0] }

// This is written apart from `is_stirred`, so that one slip can't change both.
fn is_stirred_from(after: Loads, before: Loads) -> Bool {
  spread(after.inks.map(ink => Int(ink.water))) <= 500
    and spread(after.inks.map(ink => Int(ink.soot))) <= 500
    and after.water() == before.water()
    and after.soot() == before.soot()
}

test "Gray with its tip in Black stirs to a tone between them" {
  var desk = Desk(:cloud, Hold {})
  for care in [Care.dip(100, 11), Care.dip(50, 100)] { desk.care(care) }
  before = desk.loads()
  desk.care(:stir)
  expect desk.loads().inks.all(ink => 28_300 <= ink.soot <= 29_400)
  expect desk.loads().percent_full() == 100 and is_stirred_from(desk.loads(), before)
}

test "a stirred Cloud has lost its dark side" {
  set_time_limit(120s)
  var plain = Desk(:cloud, Hold {}, columns: 10), stirred = Desk(:cloud, Hold {}, columns: 10)
  stirred.care(:stir)
  (sided, even) = (plain.draw(Drag { length: 400.0 }), stirred.draw(Drag { length: 400.0 }))
  expect sided.mean_shade(100, -50, 200, 50).is_near(70.0, 7.0)
  expect sided.mean_shade(100, 0, 200, 50).is_near(180.0, 7.0)

  (above, below) = (even.mean_shade(100, -50, 200, 50), even.mean_shade(100, 0, 200, 50))
  expect (above - below).abs() * 10.0 <= min(above, below)
  expect above.is_near(155.0, 7.0) and below.is_near(155.0, 7.0)
}

test "a stirred Line has the same soot in every hair, and still no water" {
  var desk = Desk(:line, Hold {})
  expect spread(desk.loads().inks.map(ink => Int(ink.soot))) > 14_000
  desk.care(:stir)
  expect desk.loads().inks.all(ink => 47_100 <= ink.soot <= 48_200 and ink.water == 0)
  expect desk.loads().soot() == 11_434_158 and desk.loads().percent_full() == 48
}

test "stirring leaves a dry brush dry and loose, and isn't a step for Undo" {
  var desk = Desk(:cloud, Hold {})
  for care in [Care.wipe, Care.stir] { desk.care(care) }
  expect desk.loads() == Loads.dry() and not desk.session.history.can_undo()
  expect desk.session.studio.brush.clumps.all.all(clump => clump.size == 1)
}

test "Load it again gives each hair the ink that the stirring gave it" {
  set_time_limit(120s)
  var desk = Desk(:rain, Hold {})
  desk.session.handle(:set_refilling(true))
  desk.load(:cloud)
  desk.care(:stir)
  stirred = desk.loads()
  expect not desk.draw(Drag { length: 200.0 }).picture.is_blank()
  expect desk.loads() == stirred and is_stirred_from(stirred, Recipe.cloud.brush().loads)
}

test "stirring leaves the picture alone, and undoing an earlier stroke then changes only that" {
  set_time_limit(120s)
  var desk = Desk(:cloud, Hold {})
  mark = desk.draw(Drag { length: 200.0 })
  before = desk.loads()
  desk.care(:stir)
  stirred = desk.loads()
  _ = desk.session.step_away()
  expect desk.session.studio.sheet.snapshot() == mark.picture and is_stirred_from(stirred, before)

  desk.session.handle(:undo)
  expect desk.session.studio.sheet.snapshot().is_blank() and desk.loads() == stirred
}

test "stirring stops a storm, and stirs the painter's own brush" {
  set_time_limit(120s)
  var desk = Desk(:cloud, Hold {})
  desk.session.handle(:watch(:wide, 1))
  for frame in 0..=25 { _ = desk.session.advance(F64(frame) * 40.0) }
  expect desk.session.stage() is not none
  desk.care(:stir)
  expect desk.session.stage() is none and not desk.session.studio.is_painting()
  expect desk.loads().inks.all(ink => 12_900 <= ink.soot <= 14_000)
  expect desk.loads().percent_full() == 100
  expect is_stirred_from(desk.loads(), Recipe.cloud.brush().loads)
}

test "stirring ends a stroke just as lifting does, and the rest of the drag makes no mark" {
  var stirred = Desk(:cloud, Hold {})
  stirred.session.handle(:set_refilling(each(false, true)))
  start_stroke(edit stirred.session, Drag { length: 80.0, report_gap: 80.0 }, radius: 40.0)
  var lifted = copy stirred
  lifted.session.handle(:act(:lift))
  stirred.care(:stir)
  stirred.session.handle(:act(:move(Drag {}.sample(200.0))))
  expect stirred.session.studio.sheet == lifted.session.studio.sheet
  expect is_stirred_from(stirred.loads(), lifted.loads())
}

test "one stir evens any load, in any hold and however the hairs have fallen" (
  cares: [Care; 3],
  shape: Shape,
  steps: u8,
  strokes: u8,
) {
  set_time_limit(120s)
  var brush = worn(strokes)
  brush.take_up(Hold { shape }.turned(steps))
  for care in cares { brush.care(care) }
  before = copy brush
  brush.care(:stir)
  expect is_stirred_from(brush.loads, before.loads)
  expect brush.shape == shape and brush.angle == before.angle and brush.lie == before.lie
}

test "a scant brush stirs to one tone too" {
  var brush = Recipe.cloud.brush()
  for _ in 0..5 { brush.care(:blot) }
  brush.care(:stir)
  expect brush.loads.inks.all(ink => 0.13 < ink.darkness() < 0.14)
}

test "a stirred brush springs back to its shape and turn" {
  var brush = Recipe.cloud.brush()
  brush.take_up(Hold { shape: :flat, turn: 90 })
  brush.care(:stir)
  expect brush.tips.all(tip => tip.x.abs() < 0.25) and brush.tips.any(tip => tip.y > 0.9)
}

test "Stir evens the strip at once, and leaves the figures, the settings and Undo alone"
    with test_tabs {
  set_time_limit(120s)
  tab = open_quietly()
  for (label, value) in [("Depth", "35"), ("Size", "70"), ("Weight", "60")] {
    tab.type(label, value)
  }

  wait(200ms)
  expect scrap_light(tab, 0.15, y: 0.25) - scrap_light(tab, 0.15, y: 0.75) > 60
  tab.click("Stir")
  wait(200ms)
  expect (scrap_light(tab, 0.15, y: 0.25) - scrap_light(tab, 0.15, y: 0.75)).abs() < 25
  expect scrap_light(tab, 0.15) < 140 and figures(tab)[..2] == ["100%", "240 of 240"]
  expect ["Depth", "Size", "Weight"].map(label => tab.value(label)) == ["35", "70", "60"]

  tab.click("Line")
  tab.press("s")
  expect figures(tab)[0] == "48%"
  tab.click("Wipe dry")
  tab.click("Stir")
  expect figures(tab) == ["0%", "0 of 240", "0"] and tab.is_disabled("Undo")
}

test "s stops a storm, and Help lists it and says how to mix a tone" with test_tabs {
  set_time_limit(120s)
  tab = open_quietly()
  tab.click("Watch a storm")
  wait(1s)
  expect tab.is_visible("Take the brush")
  tab.press("s")
  expect figures(tab) == ["100%", "240 of 240", "1"] and not tab.is_visible("Take the brush")

  tab.click("Help")
  expect tab.texts(css("dialog dl > div")).has("Stir S")
  expect tab.has_text(css("dialog"), "For a tone between two dishes")
}
