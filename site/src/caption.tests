import test_tabs { css, open_tab, wait }
import ./helpers { click_and_wait, drag, figures, light_at, open_quietly }

with test_tabs

test "the page opens by painting a storm, until someone takes the brush" {
  set_time_limit(120s)
  tab = open_tab("/")
  wait(600ms)
  expect tab.texts(css(".caption p")) == ["A full brush of pale ink wets the sky."]
  expect light_at(tab, 0.2, 0.07) < 232
  click_and_wait(tab, "Take the brush")
  expect tab.has_text(css(".caption"), "Drag on the paper") and not tab.is_visible("Take the brush")
  expect figures(tab) == ["100%", "240 of 240", "1"]
  click_and_wait(tab, "Wipe dry")
  expect tab.texts(css(".caption p")) == ["The brush has run dry. Dip it again."]
  tab.type("Depth", "20")
  click_and_wait(tab, "Dip in gray")
  expect tab.texts(css(".caption p")) == ["The brush is nearly dry. Dip it for more ink."]
}

const only_watching = "This storm is only for watching. Press the paper to get your painting back."

test "the caption says how to get a painting back, during a storm and after it" {
  set_time_limit(240s)
  tab = open_quietly()
  tab.click("Line")
  drag(tab, (0.2, 0.6), (0.6, 0.6))
  click_and_wait(tab, "Watch a storm")
  expect tab.has_text(css(".caption p"), "wets the sky") and tab.is_visible(only_watching)
  tab.resize(360, 740)
  expect tab.is_visible(only_watching) and tab.bounding_box(css(".caption p")).height <= 48.0
  tab.resize(1280, 800)
  click_and_wait(tab, "Take the brush")
  expect light_at(tab, 0.3, 0.6) < 60 and not tab.is_visible(only_watching)

  click_and_wait(tab, "Line")
  tab.set_frame_rate(25)
  tab.click("Watch a storm")
  wait(21s)
  expect tab.texts(css(".caption p")) == [only_watching] and tab.is_visible("Take the brush")
  drag(tab, (0.2, 0.1), (0.6, 0.1))
  expect light_at(tab, 0.3, 0.6) < 60 and light_at(tab, 0.3, 0.1) > 225
  expect tab.has_text(css(".caption"), "Drag on the paper") and not tab.is_visible("Take the brush")
}

test "a Cloud is nearly dry after 16 blots, and has run dry after 17" {
  set_time_limit(120s)
  tab = open_quietly()
  tab.click("Cloud")
  for _ in 0..16 { tab.click("Blot half") }
  expect figures(tab) == ["1%", "240 of 240", "0"]
  expect tab.texts(css(".caption p")) == ["The brush is nearly dry. Dip it for more ink."]

  tab.click("Blot half")
  expect figures(tab) == ["0%", "0 of 240", "0"]
  expect tab.texts(css(".caption p")) == ["The brush has run dry. Dip it again."]
}
