import ./brush { Brush }
import ./helpers { mean_shade }
import ./picture { Picture }
import ./session { Shape }
import ./studio { Studio }

fn painted_until(seed: Int, shape: Shape, last: Stage) -> Picture {
  blank = shape.blank()
  var studio = Studio(blank, Brush.dry())
  for cue in plan(seed, vec2(F64(blank.width()), F64(blank.height()))) {
    if Int(cue.stage) <= Int(last) { studio.apply(cue.act) }
  }

  studio.sheet.snapshot()
}

test "the rain thins as it falls, and is gone before the ground" {
  set_time_limit(120s)
  picture = painted_until(each(1, 2), each(Shape.wide, Shape.tall), :rain)
  (width, height) = (Int(picture.width()), Int(picture.height()))
  bands = [28, 43, 53, 63, 79].map(percent => {
    mean_shade(picture, width / 6, height * percent / 100, width / 2, 30)
  })

  expect bands[0] > 120.0 and bands[0] > bands[1] > bands[2] > bands[3] > 1.0
  expect bands[4] == 0.0
}

test "each seed plans a different storm, of under twenty seconds" (seed: u16) {
  cues = plan(seed, vec2(1440.0, 900.0))
  expect cues != plan(Int(seed) + 1, vec2(1440.0, 900.0))
  expect cues.all(cue => cue.time < 20_000.0)
}
