import test_tabs { BrowserTab, becomes_true, css, wait }
import ./helpers {
  click_and_wait, drag, is_kept_black, light_at, line, open_quietly, outdated, reload, shown,
  warning,
}

with test_tabs

test "a painting is still there after a reload, and no storm is painted over it" {
  set_time_limit(120s)
  tab = open_quietly()
  tab.click("Line")
  drag(tab, (0.2, 0.6), (0.6, 0.6))
  wait(500ms)
  tab.set_reduced_motion(false)
  tab.reload()
  wait(200ms)
  expect light_at(tab, 0.3, 0.6) < 60 and light_at(tab, 0.3, 0.7) > 225
  expect tab.has_text(css(".caption"), "Drag on the paper")
}

test "a run of quick strokes is still there after a reload" {
  set_time_limit(120s)
  tab = open_quietly()
  tab.click("Line")
  rows = [0.1, 0.2, 0.3, 0.4, 0.5]
  for y in rows { drag(tab, (0.2, y), (0.3, y), moves: 1) }
  tab.reload()
  wait(200ms)
  for y in rows { expect light_at(tab, 0.24, y) < 60 }
}

test "the browser has each kind of change as soon as the paper shows it" {
  set_time_limit(120s)
  tab = open_quietly()
  tab.click("Line")
  changes = ["stroke", "stroke", "Undo", "Undo", "Redo", "New sheet", "stroke", "Undo", "Undo"]
  var rows = List<F64>()
  for change in changes {
    if change == "stroke" {
      y = 0.2 * F64(rows.size + 1)
      rows.push(y)
      drag(tab, (0.2, y), (0.3, y), moves: 1)
    } else {
      click_and_wait(tab, change)
    }

    for y in rows {
      expect is_kept_black(tab, 0.24, y) == (light_at(tab, 0.24, y) < 60)
    }
  }
}

test "a storm that's undone and redone doesn't replace the painting" {
  set_time_limit(120s)
  tab = open_quietly()
  tab.click("Line")
  drag(tab, (0.2, 0.6), (0.6, 0.6))
  for label in ["Watch a storm", "Undo", "Redo"] { click_and_wait(tab, label) }
  tab.reload()
  wait(200ms)
  expect light_at(tab, 0.3, 0.6) < 60
}

test "a drag on a storm brings back the painting that it covers, and makes no mark" {
  set_time_limit(120s)
  tab = open_quietly()
  tab.click("Line")
  drag(tab, (0.2, 0.6), (0.6, 0.6))
  for label in ["Line", "Watch a storm", "Watch a storm"] { click_and_wait(tab, label) }
  expect light_at(tab, 0.3, 0.6) > 225
  drag(tab, (0.2, 0.8), (0.6, 0.8))
  expect light_at(tab, 0.3, 0.6) < 60 and light_at(tab, 0.3, 0.8) > 225
  expect is_kept_black(tab, 0.3, 0.6) and not is_kept_black(tab, 0.3, 0.8)

  drag(tab, (0.2, 0.9), (0.6, 0.9))
  reload(tab)
  expect [0.6, 0.8, 0.9].map(y => light_at(tab, 0.3, y) < 60) == [true, false, true]
}

test "a storm over a bare sheet takes a stroke, and both are kept" {
  set_time_limit(120s)
  tab = open_quietly()
  tab.click("Line")
  drag(tab, (0.2, 0.6), (0.6, 0.6))
  for label in ["Line", "New sheet", "Watch a storm"] { click_and_wait(tab, label) }
  wait(600ms)
  drag(tab, (0.2, 0.8), (0.6, 0.8))
  expect not tab.is_visible("Take the brush")
  reload(tab)
  expect light_at(tab, 0.2, 0.07) < 232 and light_at(tab, 0.3, 0.8) < 60
  expect light_at(tab, 0.3, 0.6) > 225
}

test "a damaged painting gives a bare sheet, and a full device gives a warning" {
  set_time_limit(120s)
  tab = open_quietly()
  tab.store_file("painting", [24, 15, 255, 255])
  tab.reload()
  wait(200ms)
  expect light_at(tab, 0.01, 0.01) > 225
  tab.set_storage_full(true)
  drag(tab, (0.2, 0.6), (0.3, 0.6), moves: 1)
  wait(500ms)
  expect tab.is_visible(warning)
}

// Makes a stroke, and says whether there's then a warning, which must be the same a while later.
fn warns_of_stroke(tab: BrowserTab, is_full: Bool) -> Bool {
  tab.set_storage_full(is_full)
  tab.click("Rain")
  drag(tab, (0.2, 0.6), (0.22, 0.6), moves: 1)
  is_warned = tab.is_visible(warning)
  wait(6s)
  expect tab.is_visible(warning) == is_warned
  is_warned
}

test "there's a warning for as long as saving doesn't work, and only then" {
  set_time_limit(240s)
  tab = open_quietly()

  // Every run of three saves that work or fail is somewhere in this.
  for is_full in [false, false, false, true, false, true, true, true, false, false] {
    expect warns_of_stroke(tab, is_full) == is_full
  }
}

fn download(tab: BrowserTab) -> List<u8> {
  count = tab.downloads().size
  tab.click("Save")
  expect becomes_true(5s, () => tab.downloads().size > count)
  tab.downloads()[count].body
}

test "an older tab warns, and goes on painting without replacing a newer one's work" {
  set_time_limit(240s)
  (older, newer) = (open_quietly(), open_quietly())
  rows = [0.1, 0.3, 0.5, 0.7, 0.9]
  line(newer, 0.1)
  line(older, 0.3)
  one_stroke = download(older)
  line(older, 0.5)
  expect rows.filter(y => is_kept_black(older, 0.24, y)) == [0.1]
  wait(30s)
  expect shown(older, rows) == [0.3, 0.5] and older.is_visible(outdated)
  expect older.screen().split_text(outdated).list().size == 2 and not older.is_visible(warning)

  // Save gives what's on this tab's paper.
  expect download(older) != one_stroke
  click_and_wait(older, "Undo")
  expect download(older) == one_stroke

  line(newer, 0.7)
  wait(1s)
  expect not newer.is_visible(outdated)
  reload(older)
  expect shown(older, rows) == [0.1, 0.7] and not older.is_visible(outdated)
  line(older, 0.9)
  reload(older)
  expect shown(older, rows) == [0.1, 0.7, 0.9]
}

type Turn = stroke | undo | new_sheet | storm_and_stroke | reload

test "a tab's change is kept just when no other has saved since it last read or saved" {
  set_time_limit(240s)
  tabs = [open_quietly(), open_quietly()]
  turns = each<List<(Int, Turn)>>(
    [(0, :stroke), (1, :storm_and_stroke), (1, :new_sheet), (0, :stroke), (1, :undo), (0, :undo)],
    [(0, :stroke), (1, :reload), (0, :stroke), (1, :new_sheet), (1, :reload), (1, :stroke)],
    [(0, :stroke), (1, :reload), (1, :stroke), (1, :undo), (0, :stroke), (1, :new_sheet)],
    [(1, :stroke), (0, :reload), (0, :new_sheet), (1, :undo), (0, :stroke), (1, :stroke)],
  )

  var is_current = [true, true]
  for at, (who, turn) in turns {
    tab = tabs[who]
    before = tab.stored_file(key)?.body
    match turn {
      :stroke => line(tab, 0.1 + 0.15 * F64(at))
      :undo => click_and_wait(tab, "Undo")
      :new_sheet => click_and_wait(tab, "New sheet")
      :storm_and_stroke => {
        click_and_wait(tab, "Watch a storm")
        line(tab, 0.95)
      }
      :reload => {
        reload(tab)
        is_current[who] = true
      }
    }

    wait(1s)  // A line is saved again once it has dried.
    is_saved = is_current[who] and turn != :reload
    expect (tab.stored_file(key)?.body != before) == is_saved
    expect tab.is_visible(outdated) == not is_current[who]
    if is_saved { is_current[1 - who] = false }
  }
}

test "an older build's painting opens, and what that build saves later isn't replaced" {
  set_time_limit(120s)
  tab = open_quietly()
  line(tab, 0.2)
  painting = tab.stored_file(key)?.body else panic("a stroke is saved at once")
  tab.store_file(key, painting)
  expect tab.stored_file(key)?.name == key
  reload(tab)
  expect shown(tab, [0.2, 0.4]) == [0.2]

  is_replaced = each(false, true)
  if is_replaced { tab.store_file(key, Picture.blank(1, 1).to_bytes()) }
  line(tab, 0.4)
  expect tab.is_visible(outdated) == is_replaced
  expect is_kept_black(tab, 0.24, 0.4) == not is_replaced
}

test "watching a storm and coming back doesn't put another tab out of date" {
  set_time_limit(120s)
  painter = open_quietly()
  line(painter, 0.2)
  wait(6s)
  watcher = open_quietly()
  for label in ["Watch a storm", "Take the brush"] { click_and_wait(watcher, label) }
  line(painter, 0.4)
  expect is_kept_black(painter, 0.24, 0.4) and not painter.is_visible(outdated)
}

test "a tab saves again after the browser has thrown the painting away" {
  set_time_limit(120s)
  tab = open_quietly()
  line(tab, 0.2)
  tab.store_file(key, none)
  line(tab, 0.4)
  expect is_kept_black(tab, 0.24, 0.2) and not tab.is_visible(outdated)
}

test "a stroke that's still down when its tab is hidden is kept" {
  set_time_limit(120s)
  tab = open_quietly()
  tab.click("Line")
  press_and_move(tab)
  tab.hide()
  wait(50ms)
  expect is_kept_black(tab, 0.24, 0.2)
}

fn press_and_move(tab: BrowserTab) {
  box = tab.bounding_box(css("#paper"))
  tab.point_at(css("#paper"), 0.2 * box.width, 0.2 * box.height)
  tab.pointer_down()
  tab.point_at(css("#paper"), 0.3 * box.width, 0.2 * box.height)
}

test "looking at a tab that was left wet doesn't replace what another has painted since" {
  set_time_limit(120s)
  first = open_quietly()
  drag(first, (0.2, 0.2), (0.3, 0.2), moves: 1)
  first.hide()

  second = open_quietly()
  second.click("Line")
  drag(second, (0.2, 0.6), (0.3, 0.6), moves: 1)
  wait(1s)
  first.show()
  wait(8s)
  expect is_kept_black(first, 0.24, 0.6)
}

type Leaving = mid_stroke | just_lifted | still_wet | mid_storm

test "whenever a tab is hidden, it saves what it has, and saves nothing later" {
  set_time_limit(240s)
  leaving = each(Leaving.mid_stroke, Leaving.just_lifted, Leaving.still_wet, Leaving.mid_storm)
  tab = open_quietly()
  tab.click("Dip in black")
  press_and_move(tab)
  if leaving != :mid_stroke { tab.pointer_up() }
  if leaving == :still_wet { wait(50ms) }
  if leaving == :mid_storm { click_and_wait(tab, "Watch a storm") }
  tab.hide()
  wait(50ms)
  expect is_kept_black(tab, 0.24, 0.2)

  another_tabs = Picture.blank(1, 1).to_bytes()
  tab.store_file(key, another_tabs)
  tab.show()
  wait(100ms)
  if leaving == :mid_storm { tab.click("Blot half") }  // This stops it, and leaves it showing.
  wait(5s)
  expect tab.stored_file(key)?.body == another_tabs and not tab.is_visible(outdated)
  expect (light_at(tab, 0.24, 0.2) < 60) == (leaving != :mid_storm)
}
