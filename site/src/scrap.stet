// The strip of scrap paper under the sheet.
import browser
import ./canvas { draw_tiles }
import ./easel
import ./holding
import ./inkstand
import ./rehearsal { Rehearsal }

pub view Scrap() {
  task rehearse {
    run while easel.is_at_rest
    restart on easel.brush, inkstand.radius, holding.hold, canvas.wipes

    var rehearsal = Rehearsal(easel.brush, F64(inkstand.radius), holding.hold)
    while not rehearsal.is_done() {
      _ = await Window.next_frame()
      changed = rehearsal.advance()
      draw_tiles(document.element("canvas#scrap"), rehearsal.studio.sheet.picture, changed)
    }
  }

  <figure class.waiting={not easel.is_at_rest} class.unused={easel.stage is not none}>
    <figcaption>"Your next stroke"</figcaption>
    <canvas id="scrap" role="img" aria-label="A trial of the next stroke"></canvas>
  </figure>
}
