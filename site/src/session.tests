import vectors { vec2 }
import ./brush { Care }
import ./desk { Drag, paint, start_stroke }
import ./helpers { dipped, mean_shade, shade_at }
import ./ink { Percent }
import ./stroke { Sample }

fn small_session() -> Session { Session(Picture.blank(4, 2), dipped(70)) }

// A level stroke across a small sheet, in a single move.
fn line_at(y: F64) -> Drag {
  Drag { from: vec2(10.0, y), length: 190.0, speed: 1.9, report_gap: 100.0 }
}

test "Undo takes back a stroke and its ink, and Redo makes it again" {
  var session = small_session()
  paint(edit session, line_at(30.0))
  first = session.version()
  paint(edit session, line_at(90.0))
  second = session.version()
  expect second.brush.loads.units() < first.brush.loads.units()

  session.handle(:undo)
  expect session.version() == first
  session.handle(:redo)
  expect session.version() == second
  for _ in 0..3 { session.handle(:undo) }
  expect session.version() == small_session().version()
}

test "Undo in the middle of a stroke takes it back, and the rest of the drag makes no mark" {
  var session = small_session()
  start_stroke(edit session, line_at(30.0))
  session.handle(:undo)
  session.handle(:act(:move(Sample { at: vec2(20.0, 90.0), time: 200.0 })))
  session.handle(:act(:lift))
  expect session.version() == small_session().version()
}

test "Undo goes back 60 steps, and no further" {
  set_time_limit(120s)
  var session = small_session(), versions = List<Version>()
  for dot in 0..61 {
    versions.push(session.version())
    session.handle(:act(:press(Sample { at: vec2(F64(dot) * 3.0 + 20.0, 60.0), time: 0.0 }, 15.0)))
    session.handle(:act(:lift))
  }

  for earlier in reverse versions[1..] {
    expect session.version() != earlier
    session.handle(:undo)
    expect session.version() == earlier
  }

  expect not session.history.can_undo()
}

test "Undo dries the sheet" {
  var session = Session(Picture.blank(4, 2), dipped(100, 10))
  paint(edit session, line_at(30.0))
  paint(edit session, line_at(90.0))
  expect not session.studio.sheet.is_dry()
  session.handle(:undo)
  expect session.studio.sheet.is_dry() and shade_at(session.version().picture, 60, 30) > 0
}

test "a new sheet can be undone, even if it was asked for twice" {
  var session = small_session()
  paint(edit session, line_at(30.0))
  session.handle(:new_sheet(:tall))
  session.handle(:new_sheet(:tall))
  expect session.version().picture == Picture.blank(16, 18)
  session.handle(:undo)
  expect shade_at(session.version().picture, 60, 30) > 200
}

test "a new sheet takes the place of one that has only clear water on it" {
  var session = Session(Format.tall.blank(), dipped(100, 0))
  paint(edit session, line_at(30.0))
  expect not session.studio.sheet.is_dry()
  session.handle(:new_sheet(:tall))
  expect session.studio.sheet.is_dry()
}

test "a new sheet takes ink as an unused one does, whatever was on the last" {
  set_time_limit(120s)
  var used = Session(each(Format.wide, Format.tall).blank(), dipped(each(0, 30, 100), each(0, 100)))
  var unused = Session(Format.tall.blank(), Brush.dry())
  paint(edit used, line_at(30.0))

  // This leaves no mark, but its hairs then lie as the other's do.
  paint(edit unused, line_at(30.0))
  used.handle(:new_sheet(:tall))
  expect used.try_in_black() == unused.try_in_black()
}

fn Session.try_in_black(edit self) -> Picture {
  @handle(:act(:care(:wipe)))
  @handle(:act(:care(:dip(50, 100))))
  paint(edit self, line_at(30.0))
  @version().picture
}

test "refilling gives each stroke the ink that last left the dishes" {
  var session = small_session()
  session.handle(:act(:care(:blot)))
  blotted = copy session.studio.brush.loads
  paint(edit session, line_at(30.0))
  expect session.studio.brush.loads != blotted

  session.handle(:set_refilling(true))
  expect session.studio.brush.loads == blotted
  paint(edit session, line_at(90.0))
  expect session.studio.brush.loads == blotted

  session.handle(:set_refilling(false))
  paint(edit session, line_at(60.0))
  expect session.studio.brush.loads != blotted
}

test "the hairs fall anew after each stroke, and no loading changes how they lie" (care: Care) {
  var session = small_session(), lies = [session.studio.brush.lie].list()
  for is_refilling in [false, true, true] {
    paint(edit session, line_at(60.0))
    fallen = copy session.studio.brush.lie
    expect lies.all(lie => lie.curls != fallen.curls)
    lies.push(fallen)
    session.handle(:act(:care(care)))
    session.handle(:set_refilling(is_refilling))
    expect session.studio.brush.lie == fallen
  }
}

test "a storm hands back the brush when it's stopped, and is undone in one step" {
  var session = small_session()
  before = session.version()
  session.handle(:watch(:wide, 1))
  for frame in 0..10 { _ = session.advance(F64(frame) * 40.0) }
  expect session.stage() == :sky and session.studio.is_painting()

  session.handle(:stop_watching)
  expect session.stage() is none and not session.studio.is_painting()
  expect session.studio.brush == before.brush and session.version().picture != Format.wide.blank()
  session.handle(:undo)
  expect session.version() == before
}

test "a wet stroke is kept when the brush lifts, and once more when it has dried" {
  var session = Session(Picture.blank(4, 2), dipped(100, 10))
  start_stroke(edit session, line_at(30.0))
  expect session.picture_to_keep() is none
  session.handle(:act(:lift))

  var kept = List<Picture>()
  for frame in 0..600 {
    _ = session.advance(F64(frame) * 16.0)
    if session.picture_to_keep() is some(picture) { kept.push(picture) }
  }

  expect kept.size == 2 and kept[0] != kept[1] and kept[1] == session.version().picture
}

test "Take the brush undoes the storms over a painting, and Redo shows them again" {
  var session = small_session()
  paint(edit session, line_at(30.0))
  before = session.version()
  for format in [Format.wide, Format.tall] { session.handle(:watch(format, 1)) }
  for frame in 0..10 { _ = session.advance(F64(frame) * 40.0) }
  session.handle(:stop_watching)
  expect session.version() == before and session.stage() is none

  for format in [Format.wide, Format.tall] {
    session.handle(:redo)
    expect session.is_painting_covered() and session.version().picture.rows == format.rows
  }

  paint(edit session, line_at(90.0))
  expect session.version() == before
  session.handle(:undo)
  expect session.version() == small_session().version()
}

test "a storm over a bare sheet can be painted on, even if it follows another" {
  var session = Session(Picture.blank(4, 2), dipped(100, 0))
  paint(edit session, line_at(30.0))  // Clear water leaves it bare.
  for seed in 0..2 { session.handle(:watch(:tall, seed)) }
  start_stroke(edit session, line_at(30.0))
  expect session.studio.is_painting() and session.version().picture.rows == Format.tall.rows
}

test "a new sheet can be painted on, even if the storm before it had made no mark yet" {
  var session = small_session()
  session.handle(:watch(:tall, 1))
  session.handle(:new_sheet(:tall))
  start_stroke(edit session, line_at(30.0))
  expect session.studio.is_painting()
}

test "a storm isn't kept until someone paints on it" {
  var session = small_session()
  session.handle(:watch(:wide, 1))
  _ = session.advance(0.0)
  session.handle(:stop_watching)
  expect session.picture_to_keep() is none
  paint(edit session, line_at(30.0))
  expect session.picture_to_keep() is not none
}

test "a stroke that's still down when a storm starts is kept" {
  var session = small_session()
  start_stroke(edit session, line_at(30.0))
  session.handle(:watch(:wide, 1))
  expect session.picture_to_keep() is some(kept) and shade_at(kept, 60, 30) > 200
}

// A session, and the last picture that it gave the browser.
type Sitting { session: Session, kept: Picture, now: F64 = 0.0 }

// Several of these may come between one frame and the next.
type Work = start_line(y: u8) | lift | undo | redo | frame

fn Sitting.after(works: [Work]) -> Sitting {
  bare = Picture.blank(4, 2)
  var sitting = Sitting { session: Session(bare, dipped(100, 10)), kept: bare }
  paint(edit sitting.session, line_at(60.0))
  for work in works {
    match work {
      :start_line(y) => start_stroke(edit sitting.session, line_at(F64(y) / 2.0))
      :lift => sitting.session.handle(:act(:lift))
      :undo => sitting.session.handle(:undo)
      :redo => sitting.session.handle(:redo)
      :frame => sitting.frame()
    }
  }

  sitting
}

fn Sitting.frame(edit self) {
  @now += 40.0
  _ = @session.advance(@now)
  if @session.picture_to_keep() is some(picture) { @kept = picture }
}

test "whatever a storm interrupts, the painting that it covers is kept" (works: [Work; 5]) {
  set_time_limit(120s)
  var sitting = Sitting.after(works)
  sitting.session.handle(:watch(:tall, 1))
  sitting.frame()
  sitting.session.handle(:undo)
  expect sitting.kept == sitting.session.version().picture
}

type Look = watch | undo | redo | frame

test "among storms that are only watched, the last painting shown is kept" (looks: [Look; 5]) {
  set_time_limit(120s)
  var sitting = Sitting.after([:start_line(30), :lift])
  var painting = sitting.session.version().picture
  sitting.session.handle(:watch(:tall, 1))
  for look in looks {
    match look {
      :watch => sitting.session.handle(:watch(:tall, 2))
      :undo => sitting.session.handle(:undo)
      :redo => sitting.session.handle(:redo)
      :frame => sitting.frame()
    }

    // Only the storms are on tall sheets.
    sheet = sitting.session.studio.sheet
    if sheet.picture.rows != Format.tall.rows { painting = sheet.snapshot() }
  }

  sitting.frame()
  expect sitting.kept == painting
}

// A sitting that opens with a painting, so that Undo never gets back to a bare sheet.
fn Sitting.resumed() -> Sitting {
  kept = Sitting.after([:lift]).session.version().picture
  Sitting { session: Session(kept, dipped(70)), kept }
}

fn Sitting.shows_storm(self) -> Bool { @session.studio.sheet.picture.rows == Format.tall.rows }

type Meddling = watch | drag | take_brush | blot | undo | redo | frame

test "nothing puts a storm in a painting's place, and a press brings it back" (
  steps: [Meddling; 5],
) {
  set_time_limit(240s)
  var sitting = Sitting.resumed()
  var painting = sitting.kept
  sitting.session.handle(:watch(:tall, 1))
  for at, step in steps {
    was_covered = sitting.shows_storm()
    match step {
      :watch => sitting.session.handle(:watch(:tall, 2))
      :drag => paint(edit sitting.session, line_at(10.0 + 20.0 * F64(at)))
      :take_brush => sitting.session.handle(:stop_watching)
      :blot => sitting.session.handle(:act(:care(:blot)))
      :undo => sitting.session.handle(:undo)
      :redo => sitting.session.handle(:redo)
      :frame => sitting.frame()
    }

    if was_covered and step is :drag | :take_brush {
      expect not sitting.shows_storm()
      expect sitting.session.version().picture == painting
    }

    if not sitting.shows_storm() { painting = sitting.session.version().picture }
  }

  // A painting that's wet goes on changing until it's dry.
  _ = sitting.session.step_away()
  if not sitting.shows_storm() { painting = sitting.session.version().picture }
  sitting.frame()
  expect sitting.kept == painting
}

// What can be pressed, with the storm's own sheet among the new ones.
const presses: List<Request> = [
  :watch(:tall, 2),
  :new_sheet(:wide),
  :new_sheet(:tall),
  :undo,
  :redo,
  :stop_watching,
  :set_refilling(true),
  :act(:care(:blot)),
  :act(:press(Sample { at: vec2(60.0, 30.0), time: 0.0 }, 15.0)),
]

test "whatever is pressed while a storm hides a painting, that painting is the one that's kept" (
  picks: [u8; 6],
) {
  set_time_limit(240s)
  var sitting = Sitting.resumed()
  sitting.session.handle(:watch(:tall, 1))
  for pick in picks {
    before = copy sitting.session.showing
    sitting.session.handle(presses[Int(pick) % presses.size])
    sitting.frame()
    if before is :storm_over(painting) {
      expect sitting.kept == painting
      expect sitting.session.showing == before or sitting.session.version().picture == painting
    }
  }
}

test "a press brings the painting back from under more storms than Undo can reach" {
  set_time_limit(120s)
  var sitting = Sitting.resumed()
  for seed in 0..=undo_steps { sitting.session.handle(:watch(:tall, seed)) }
  paint(edit sitting.session, line_at(30.0))
  sitting.frame()
  expect not sitting.shows_storm()
  expect sitting.session.version().picture == Sitting.resumed().kept
  expect sitting.kept == Sitting.resumed().kept
}

// The button is disabled only from the next frame.
test "a new sheet that's asked for just after a storm over a painting doesn't even stop it" {
  var sitting = Sitting.resumed()
  for request in [Request.watch(:tall, 1), Request.new_sheet(:wide), Request.undo] {
    sitting.session.handle(request)
    sitting.frame()
    expect sitting.kept == Sitting.resumed().kept
    expect (sitting.session.stage() == :sky) == (request != :undo)
  }
}

test "a storm that's been painted on is a painting, even once that stroke is undone" {
  var sitting = Sitting.after([:undo])
  sitting.session.handle(:watch(:tall, 1))
  for _ in 0..10 { sitting.frame() }
  paint(edit sitting.session, line_at(600.0))
  for request in [Request.undo, Request.redo] {
    sitting.frame()
    sitting.session.handle(request)
    sitting.frame()
    expect sitting.kept == sitting.session.version().picture
  }
}

type Step =
  | down(x: i8, y: i8, radius: u8)
  | to(x: i8, y: i8)
  | rest
  | up
  | back
  | forward
  | dip(Percent)

fn request_for(step: Step, time: F64) -> Request {
  match step {
    :down(x, y, radius) =>
      :act(:press(Sample { at: vec2(F64(x), F64(y)), time }, F64(radius) / 2.0 + 3.0))
    :to(x, y) => :act(:move(Sample { at: vec2(F64(x), F64(y)), time }))
    :rest => :act(:rest(time))
    :up => :act(:lift)
    :back => :undo
    :forward => :redo
    :dip(depth) => :act(:care(:dip(depth, 30)))
  }
}

test "in any order of steps, only a dip, Undo or Redo puts ink in the brush" (steps: [Step; 8]) {
  set_time_limit(120s)
  var session = small_session()
  start_stroke(edit session, line_at(60.0))
  for at, step in steps {
    before = copy session.studio.brush.loads
    session.handle(request_for(step, 100.0 + 60.0 * F64(at)))
    after = session.studio.brush.loads
    if step is :dip(_) | :back | :forward { continue }
    expect after.soot() <= before.soot() and after.water() <= before.water()
  }
}

// A plain model of a step of Undo: the brush on each side of it, until the brush is tended.
data Past { before: Brush, after: Brush, is_tended_since: Bool = false }

type Deed = stroke | tend(Care) | set_refilling(Bool) | undo | redo

test "Undo and Redo move a stroke's ink, unless the brush has been tended since" (
  deeds: [Deed; 9],
) {
  set_time_limit(240s)
  var session = small_session(), done = List<Past>(), undone = List<Past>()
  for deed in [Deed.stroke, Deed.stroke, Deed.undo] + deeds.list() + [Deed.undo, Deed.redo] {
    before = copy session.studio.brush
    match deed {
      :stroke => {
        paint(edit session, line_at(60.0))
        done.push(Past { before, after: session.studio.brush })
        undone.clear()
      }
      :tend(care) => session.handle(:act(:care(care)))
      :set_refilling(is_on) => session.handle(:set_refilling(is_on))
      :undo => {
        session.handle(:undo)
        step = done.pop() else continue
        expect session.studio.brush == if step.is_tended_since { before } else { step.before }
        undone.push(step)
      }
      :redo => {
        session.handle(:redo)
        step = undone.pop() else continue
        expect session.studio.brush == if step.is_tended_since { before } else { step.after }
        done.push(step)
      }
    }

    // Turning on "Load it again" loads the brush.
    if deed is :tend(_) | :set_refilling(true) {
      for edit step in done { step.is_tended_since = true }
      for edit step in undone { step.is_tended_since = true }
    }
  }
}

test "a dip outlasts the undoing of a new sheet or a storm, and Take the brush" {
  var session = small_session()
  paint(edit session, line_at(30.0))
  session.handle(each(Request.new_sheet(:tall), Request.watch(:tall, 1)))
  session.handle(:act(:care(:dip(100, 4))))
  tended = copy session.studio.brush
  for request in [Request.undo, Request.redo, Request.stop_watching, Request.undo] {
    session.handle(request)
    expect session.studio.brush == tended
  }
}

test "a brush that's held still makes a blot that grows" {
  var session = Session(Picture.blank(4, 2), dipped(100, 20))
  session.handle(:act(:press(Sample { at: vec2(120.0, 60.0), time: 0.0 }, 50.0)))
  inked = [0, 20].map(first => {
    for frame in first..first + 20 { _ = session.advance(F64(frame) * 32.0) }
    mean_shade(session.version().picture, 70, 10, 100, 100)
  })

  expect inked[0] > 10.0 and inked[1] > 1.15 * inked[0]
}
