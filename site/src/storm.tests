import ./brush { Brush }
import ./helpers { mean_shade }
import ./picture { Picture }
import ./session { Session, Format }
import ./studio { Studio }

fn painted_until(seed: Int, format: Format, last: Stage) -> Picture {
  blank = format.blank()
  var studio = Studio(blank, Brush.dry())
  for cue in plan(seed, vec2(F64(blank.width()), F64(blank.height()))) {
    if Int(cue.stage) <= Int(last) { studio.apply(cue.act, cue.stage.hold()) }
  }

  studio.sheet.snapshot()
}

test "the rain thins as it falls, and is gone before the ground" {
  set_time_limit(120s)
  picture = painted_until(each(1, 2), each(Format.wide, Format.tall), :rain)
  (width, height) = (Int(picture.width()), Int(picture.height()))
  bands = [28, 43, 53, 63, 79].map(percent => {
    mean_shade(picture, width / 6, height * percent / 100, width / 2, 30)
  })

  expect bands[0] > 120.0 and bands[0] > bands[1] > bands[2] > bands[3] > 1.0
  expect bands[4] == 0.0
}

test "each seed plans a different storm, of under twenty seconds" (seed: u16) {
  cues = plan(seed, vec2(1440.0, 900.0))
  expect cues != plan(Int(seed) + 1, vec2(1440.0, 900.0))
  expect cues.all(cue => cue.time < 20_000.0)
}

// Watches a whole storm, and takes this hold soon after it starts.
fn watched_with(hold: Hold) -> Picture {
  var session = Session(Format.tall.blank(), Brush.dry()), flat_frames = 0
  session.handle(:watch(:tall, 1))
  for frame in 0..500 {
    if frame == 3 { session.handle(:hold(hold)) }
    _ = session.advance(F64(frame) * 40.0)
    if not session.studio.is_painting() { continue }
    expect (session.studio.brush.shape == :flat) == (session.stage() == :rain)
    if session.stage() == :rain { flat_frames += 1 }
  }

  expect flat_frames > 0 and session.stage() is none and session.hold == hold
  session.studio.sheet.snapshot()
}

test "a storm paints only its rain with a flat brush, and neither uses nor changes the hold" {
  set_time_limit(240s)
  expect watched_with(Hold { shape: :flat, turn: 135, weight: 0 }) == watched_with(Hold {})
}
