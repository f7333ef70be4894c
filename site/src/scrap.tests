import test_tabs { wait }
import ./helpers { figures, open_quietly, scrap_light }

with test_tabs

test "the scrap shows how far the next stroke would go, and uses none of the brush's ink" {
  set_time_limit(120s)
  tab = open_quietly()
  tab.click("Dip in black")
  wait(500ms)
  expect scrap_light(tab, 0.1) < 40 and scrap_light(tab, 0.5) < 40
  expect figures(tab)[0] == "100%"

  tab.click("Wipe dry")
  tab.type("Depth", "35")
  tab.click("Dip in black")
  wait(500ms)
  expect scrap_light(tab, 0.03) < 200 and scrap_light(tab, 0.9) > 225
}

test "the scrap is tried again when the brush's size changes" {
  set_time_limit(120s)
  tab = open_quietly()
  tab.click("Dip in black")
  wait(200ms)
  expect scrap_light(tab, 0.15, y: 0.3) < 60
  tab.type("Size", "10")
  wait(200ms)
  expect scrap_light(tab, 0.15, y: 0.3) > 225 and scrap_light(tab, 0.15) < 60
}
