// How keeping.stet tries a refused save again.
import test_tabs { BrowserTab, wait }
import ./helpers {
  click_and_wait, is_kept_black, light_at, line, open_quietly, outdated, reload, shown, warning,
}

with test_tabs

test "a refused save is warned of until writes work, and is then made with no new stroke" {
  set_time_limit(120s)
  tab = open_quietly()
  line(tab, 0.2)
  tab.set_storage_full(true)
  for y in [0.4, 0.6] { line(tab, y) }
  wait(1m)
  expect tab.is_visible(warning)

  tab.set_storage_full(false)
  wait(10s)
  expect not tab.is_visible(warning)
  reload(tab)
  expect shown(tab, [0.2, 0.4, 0.6]) == [0.2, 0.4, 0.6]
}

test "a save that's tried again in a storm keeps the painting, and not the storm" {
  set_time_limit(120s)
  tab = open_quietly()
  tab.set_storage_full(true)
  line(tab, 0.6)
  tab.set_frame_rate(5)
  tab.click("Watch a storm")
  wait(3s)
  expect tab.is_visible(warning) and light_at(tab, 0.2, 0.07) < 232

  tab.set_storage_full(false)
  wait(10s)
  expect not tab.is_visible(warning)
  reload(tab)
  expect shown(tab, [0.6]) == [0.6] and light_at(tab, 0.2, 0.07) >= 232
}

test "a save that's tried again doesn't replace what another tab has saved since" {
  set_time_limit(120s)
  (first, second) = (open_quietly(), open_quietly())
  first.set_storage_full(true)
  line(first, 0.2)
  wait(1s)
  expect first.is_visible(warning)
  first.hide()
  wait(50ms)
  first.set_storage_full(false)
  line(second, 0.4)

  first.show()
  wait(10s)
  expect first.is_visible(outdated) and not first.is_visible(warning)
  wait(1m)
  reload(first)
  expect shown(first, [0.2, 0.4]) == [0.4]
  expect not first.is_visible(outdated) and not first.is_visible(warning)
}

const rows = [0.3, 0.6]

fn kept_rows(tab: BrowserTab) -> List<F64> { rows.filter(y => is_kept_black(tab, 0.24, y)) }

type Meanwhile = idle | storm | away

test "whatever change is refused, there's a warning until it's kept, and it's kept by itself" {
  set_time_limit(240s)
  meanwhile = each(Meanwhile.idle, Meanwhile.storm, Meanwhile.away)
  tab = open_quietly()
  line(tab, rows[0])
  for change in ["stroke", "Undo", "New sheet", "Undo"] {
    wait(1s)
    before = kept_rows(tab)
    tab.set_storage_full(true)
    if change == "stroke" { line(tab, rows[1]) } else { click_and_wait(tab, change) }
    painting = shown(tab, rows)
    expect painting != before

    match meanwhile {
      :idle => {}
      :storm => for label in ["Watch a storm", "Blot half"] { click_and_wait(tab, label) }
      :away => tab.hide()
    }

    wait(12s)
    expect tab.is_visible(warning) and kept_rows(tab) == before
    tab.set_storage_full(false)

    // A hidden tab waits, so as not to put the one that's in use out of date.
    if meanwhile == :away {
      wait(12s)
      expect tab.is_visible(warning) and kept_rows(tab) == before
      tab.show()
    }

    wait(10s)
    expect not tab.is_visible(warning) and kept_rows(tab) == painting
    if meanwhile == :storm { click_and_wait(tab, "Undo") }
  }
}

test "a tab tries a refused save once more as it's hidden" {
  set_time_limit(120s)
  tab = open_quietly()
  tab.set_storage_full(true)
  line(tab, rows[0])
  wait(1s)
  tab.set_storage_full(false)
  expect kept_rows(tab).is_empty()
  tab.hide()
  wait(50ms)
  expect kept_rows(tab) == [rows[0]]
}
