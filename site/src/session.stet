// A sitting at the table. It adds what a real studio lacks, such as Undo.
import extra/undo { History }
import ./brush { Brush }
import ./hold { Hold }
import ./picture { Picture, Span }
import ./playback { Playback }
import ./stirring { is_even, is_stirred }
import ./storm { Stage }
import ./studio { Act, Studio }

const undo_steps = 60

// A sheet's proportions, and its size in tiles.
pub table Format | columns: Span | rows: Span {
  wide           | 24            | 15
  tall           | 16            | 18
}

pub fn Format.blank(self) -> Picture { Picture.blank(@columns, @rows) }

pub type Request =
  | act(Act)
  | hold(Hold)
  | undo
  | redo
  | new_sheet(Format)
  | set_refilling(Bool)
  | watch(Format, seed: Int)
  | stop_watching

// What's on the paper. A storm becomes a painting once it's painted on, but one that covers a
// painting can only be watched. It holds that painting, since Undo may not reach back that far.
type Showing = painting | storm | storm_over(Picture)

// Undo puts a stroke's ink back in the brush, so that the stroke can be tried again. But once the
// session's count of loadings has moved on, this brush is out of date, and only the sheet is used.
data Version { picture: Picture, brush: Brush, loadings: Int, showing: Showing }

// A change is kept as soon as the brush lifts, and again once the paper has dried. If a storm
// takes the sheet's place before then, the painting is set aside to be kept as it was.
type Keeping = up_to_date | due | due_when_dry | set_aside(Picture)

pub type Session {
  pub readonly studio: Studio,
  pub readonly history: History<Version> = History.new(max_steps: undo_steps),
  pub readonly hold: Hold = Hold {},
  loaded: Brush,               // The brush as it last left the dishes.
  is_refilling: Bool = false,  // Whether it goes back to that after each stroke.
  loadings: Int = 0,           // How often the painter has loaded it, or given it any other care.
  playback: Playback? = none,
  showing: Showing = :painting,
  keeping: Keeping = :up_to_date,
}
  // The sheet is never due to be kept while it's a storm.
  claim @showing is :painting or @keeping is :up_to_date | :set_aside(_)

pub fn Session.new(picture: Picture, brush: Brush) -> Session {
  Session { studio: Studio(picture, brush), loaded: brush }
}

// The part of a storm that's being painted, if one is.
pub fn Session.stage(self) -> Stage? { (try @playback).stage() }

pub fn Session.is_painting_covered(self) -> Bool { @showing is :storm_over(_) }

// Whether anything would change if it were left alone.
pub fn Session.is_busy(self) -> Bool {
  @playback is not none or @studio.is_painting() or not @studio.sheet.is_dry()
}

type Interruption = refused | nothing | storm | storm_and_stroke

// What each request puts an end to before it's carried out. One that's refused does nothing at all.
table interruption_by(request: Request, is_painting_covered: Bool) -> Interruption {
  :new_sheet(_)  | true => :refused
  :hold(_)       | _    => :nothing
  :act(:move(_)) | _    => :storm
  _              | _    => :storm_and_stroke
}

pub fn Session.handle(edit self, request: Request) {
  // A new hold changes nothing else, and nothing else changes the hold.
  claim if request is :hold(hold) {
    identical(self, Session { ..old self, hold })
  } else {
    @hold == old @hold
  }

  // A press on a storm that covers a painting brings that back, and starts no stroke.
  claim if old @showing is :storm_over(painting)
      and request is :act(:press(_, _)) | :stop_watching {
    @showing is :painting and @studio.sheet.picture == painting and not @studio.is_painting()
  }

  // Nothing replaces a painting that a storm covers: it stays there, or comes back. Undo and Redo
  // go by what's in the history, so that's only tested of them.
  claim if old @showing is :storm_over(painting) and request is not :undo | :redo {
    (@showing == old @showing and @keeping == old @keeping)
      or (@showing is :painting and @studio.sheet.picture == painting)
  }

  // Stirring always evens the brush. With no stroke or storm to end first, it keeps every unit of
  // the ink, and changes neither the paper nor Undo.
  claim if request is :act(:care(:stir)) { is_even(@studio.brush.loads) }
  claim if request is :act(:care(:stir))
      and old @playback is none
      and not old @studio.is_painting() {
    is_stirred(@studio.brush.loads, old @studio.brush.loads)
      and identical(@studio.sheet, old @studio.sheet)
      and identical(@history, old @history)
  }

  match interruption_by(request, @is_painting_covered()) {
    :refused => return
    :nothing => {}
    :storm => @end_storm()
    :storm_and_stroke => {
      @end_storm()
      @end_stroke()
    }
  }

  match request {
    :act(act) => @act(act)
    :hold(hold) => @hold = hold
    :undo => @travel((edit history, edit version) => history.undo(edit version))
    :redo => @travel((edit history, edit version) => history.redo(edit version))
    :new_sheet(format) => if not @has_fresh_sheet(format) { @start_sheet(format) }
    :set_refilling(is_on) => {
      @is_refilling = is_on
      if is_on {
        @refill()
        @loadings += 1
      }
    }
    :watch(format, seed) => {
      @start_sheet(format, @next_storm())
      @playback = Playback(seed, @studio)
    }
    :stop_watching => @uncover()
  }
}

// Lets a frame pass, and returns the tiles of the picture that have changed.
pub fn Session.advance(edit self, now: F64) -> List<Int> {
  if edit @playback is some(playback) {
    playback.play(now, edit @studio)
  } else {
    @studio.apply(:rest(now), @hold)
  }

  if @stage() is none { @end_storm() }
  @studio.advance(now)
}

// Finishes the painter's work at once, so that there's nothing to keep later, when another tab may
// have a newer painting. A storm just waits. Returns the tiles of the picture that have changed.
pub fn Session.step_away(edit self) -> List<Int> {
  if @showing is not :painting { return [] }
  @end_stroke()
  @studio.dry_out()
}

// The picture, if it's time to save it. A storm that was only watched never replaces a painting.
pub fn Session.picture_to_keep(edit self) -> Picture? {
  claim if @showing is not :painting and result is some(kept) { old @keeping == :set_aside(kept) }

  if copy @keeping is :set_aside(painting) {
    @keeping = :up_to_date
    return painting
  }

  is_dry = @studio.sheet.is_dry()
  is_due = @keeping == :due or (@keeping == :due_when_dry and is_dry)
  if not is_due or @studio.is_painting() { return none }
  @keeping = if is_dry { :up_to_date } else { :due_when_dry }
  @studio.sheet.snapshot()
}

fn Session.act(edit self, act: Act) {
  if act is :press(_, _) {
    if @is_painting_covered() { return @uncover() }
    @begin_stroke()
  }

  @studio.apply(act, @hold)
  if act is :care(_) {
    @loaded = @studio.brush
    @loadings += 1
  }
}

fn Session.end_stroke(edit self) {
  if not @studio.is_painting() { return }
  @studio.lift()
  if @is_refilling { @refill() }
}

// This is "Load it again". The ink goes back to what it was, but the hairs stay as they've fallen.
fn Session.refill(edit self) {
  var brush = @loaded
  brush.fall(@studio.brush.lie)
  @studio.swap_brush(brush)
}

fn Session.end_storm(edit self) {
  playback = @playback.take() else return
  @studio.lift()
  @studio.swap_brush(playback.borrowed)
}

// Painting on a storm makes it the painter's own, even if the stroke is then undone.
fn Session.begin_stroke(edit self) {
  proved require not @is_painting_covered()

  @showing = :painting
  @history.record(@version())
  @keeping = :due
}

// What a storm would be, if it began now.
fn Session.next_storm(self) -> Showing {
  if @showing is not :painting { return @showing }
  painting = @studio.sheet.snapshot()
  if painting.is_blank() { :storm } else { :storm_over(painting) }
}

// Undoes every storm that covers the painting, if any does.
fn Session.uncover(edit self) {
  :storm_over(painting) = copy @showing else return
  var version = @version()
  while version.showing is :storm_over(_) and @history.can_undo() { @history.undo(edit version) }
  @lay_out(Version { ..version, picture: painting, showing: :painting })
}

fn Session.version(self) -> Version {
  Version {
    picture: @studio.sheet.snapshot(),
    brush: @studio.brush,
    loadings: @loadings,
    showing: @showing,
  }
}

fn Session.travel(edit self, step: fn(edit History<Version>, edit Version) -> Bool) {
  var version = @version()
  if step(edit @history, edit version) { @lay_out(version) }
}

// Clear water doesn't show in the picture.
fn Session.has_fresh_sheet(self, format: Format) -> Bool {
  @studio.sheet.is_dry() and @studio.sheet.snapshot() == format.blank()
}

fn Session.start_sheet(edit self, format: Format, showing: Showing = :painting) {
  leaving = @version()
  @history.record(leaving)
  @lay_out(Version { ..leaving, picture: format.blank(), showing })
}

// Every change of sheet comes here, so that what's to be kept is decided in one place.
fn Session.lay_out(edit self, version: Version) {
  if version.showing is :painting {
    @keeping = :due
  } else if @keeping is :due | :due_when_dry {
    @keeping = :set_aside(@studio.sheet.snapshot())
  }

  if version.loadings == @loadings { @studio.swap_brush(version.brush) }
  @studio.swap_sheet(version.picture)
  @showing = version.showing
}
