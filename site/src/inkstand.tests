import test_tabs
import ./helpers { drag, figures, light_at, open_quietly }

with test_tabs

test "a darker dish leaves a darker stroke" {
  set_time_limit(120s)
  tab = open_quietly()
  lights = ["water", "pale", "gray", "black"].map(dish => {
    y = match dish {
      "water" => 0.15
      "pale" => 0.38
      "gray" => 0.62
      else => 0.85
    }

    tab.click("Dip in {dish}")
    drag(tab, (0.1, y), (0.3, y), moves: 2)
    light_at(tab, 0.2, y)
  })

  expect lights[0] > 225 and lights[0] > lights[1] > lights[2] > lights[3]
}

test "a touch of black on the top darkens the top of the stroke" {
  set_time_limit(120s)
  tab = open_quietly()
  tab.click("Dip in water")
  tab.click("Touch the top in black")
  drag(tab, (0.2, 0.5), (0.6, 0.5))
  expect light_at(tab, 0.4, 0.45) < 120 and light_at(tab, 0.4, 0.55) > 200
}

test "a brush that's been wiped dry leaves nothing" {
  set_time_limit(120s)
  tab = open_quietly()
  tab.click("Wipe dry")
  drag(tab, (0.2, 0.5), (0.6, 0.5))
  expect light_at(tab, 0.3, 0.5) > 225 and light_at(tab, 0.3, 0.53) > 225
}

test "the brush can load itself again after each stroke" {
  set_time_limit(120s)
  tab = open_quietly()
  tab.click("Rain")
  tab.click("Load it again after each stroke")
  loaded = figures(tab)
  drag(tab, (0.5, 0.1), (0.4, 0.9))

  // The hairs have fallen anew, so the clumps may differ.
  expect figures(tab)[..2] == loaded[..2] and tab.is_enabled("Undo")
}
