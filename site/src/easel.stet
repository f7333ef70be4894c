// Runs the studio, a frame at a time. It holds megabytes, which would be copied at each event if it
// were in a var. So it stays in the loop, and handlers leave their acts for that to pick up.
import browser
import ./brush { Brush }
import ./canvas { draw_tiles }
import ./picture { Picture }
import ./studio { Act, Studio }

var waiting: List<Act> = []

// The brush as it was in the last frame, for the rest of the page to show.
pub var brush = Brush.dry()

pub fn send(act: Act) { @waiting.push(act) }

pub fn run(canvas: HTMLCanvasElement) {
  var studio = Studio(Picture.blank(24, 15))
  loop {
    now = await Window.next_frame()
    for act in @waiting.take() { studio.apply(act) }
    changed = studio.advance(now)
    draw_tiles(canvas, studio.sheet.picture, changed)
    if @brush != studio.brush { @brush = studio.brush }
    await until studio.is_busy() or not @waiting.is_empty()
  }
}
