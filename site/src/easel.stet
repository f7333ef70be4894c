// Runs the session, a frame at a time. It holds megabytes, which would be copied at each event if
// it were in a var. So it stays in the loop, and handlers leave their requests for that to pick up.
import browser
import ./brush { Brush }
import ./canvas { draw_tiles }
import ./keeping
import ./recipes { Recipe }
import ./session { Request, Session, Format }
import ./storm { Stage }
import ./studio { Act }

var waiting = List<Request>()
var is_hidden = not Window.is_visible()

// These are copied from the session after each frame, for the rest of the page to show.
pub var brush = Brush.dry()
pub var size: (u16, u16) = (1440, 900)
pub var is_at_rest = false
pub var can_undo = false
pub var can_redo = false
pub var stage: Stage? = none
pub var is_painting_covered = false

pub fn send(request: Request) { @waiting.push(request) }
pub fn act(done: Act) { send(:act(done)) }

pub fn new_sheet() { send(:new_sheet(best_format())) }
pub fn watch_storm() { send(:watch(best_format(), Random.below(1_000_000))) }

fn best_format() -> Format {
  (width, height) = Window.size()
  if width < height { :tall } else { :wide }
}

pub fn run(paper: HTMLCanvasElement) {
  document.on_visibilitychange(_ => {
    @is_hidden = not Window.is_visible()
    keeping.catch_up()
  })

  var session = await open_session()
  var wipes_seen = canvas.wipes
  loop {
    frame = await next_frame()
    for request in @waiting.take() { session.handle(request) }
    changed = if frame is some(now) { session.advance(now) } else { session.step_away() }
    shown = session.studio.sheet.picture
    is_wiped = replace(edit wipes_seen, canvas.wipes) != canvas.wipes
    draw_tiles(paper, shown, if is_wiped { shown.all_tiles() } else { changed })
    publish(session)
    if session.picture_to_keep() is some(picture) { keeping.save(picture) }
    if frame is none { await until not @is_hidden }
    await until session.is_busy() or not @waiting.is_empty() or canvas.wipes != wipes_seen
  }
}

// The time of the next frame, or none as soon as the tab is hidden, since it gets no frames then.
fn next_frame() -> F64? {
  await race(
    () => some(await Window.next_frame()),
    () => {
      await until @is_hidden
      none
    },
  )
}

// With no painting to come back to, the page shows what the brush can do.
fn open_session() -> Session {
  kept = await keeping.load()
  likes_motion = not Window.matches_media("(prefers-reduced-motion: reduce)")
  has_begun = @waiting.any(request => request is not :hold(_))
  if kept is none and likes_motion and not has_begun { watch_storm() }
  Session(kept else best_format().blank(), Recipe.cloud.brush())
}

fn publish(session: Session) {
  if @brush != session.studio.brush { @brush = session.studio.brush }
  @size = (session.studio.sheet.picture.width(), session.studio.sheet.picture.height())
  @is_at_rest = not session.studio.is_painting() and session.stage() is none
  @can_undo = session.history.can_undo()
  @can_redo = session.history.can_redo()
  @stage = session.stage()
  @is_painting_covered = session.is_painting_covered()
}
