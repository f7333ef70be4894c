// The close-up of the tip, and its figures.
import browser
import ./canvas
import ./easel
import ./inkstand
import ./loads { hair_count }
import ./tip

pub view Closeup() {
  live percent = easel.brush.loads.percent_full()
  live inked = easel.brush.loads.inks.count(ink => ink.units() > 0)
  live clumps = easel.brush.clumps.all.count(clump => clump.size > 1)

  task redraw {
    restart on easel.brush, inkstand.depth, canvas.wipes

    await next_draw()
    pen = document.element("canvas#tip").get_context("2d") else return
    tip.draw(pen, easel.brush, inkstand.depth)
  }

  <figure>
    <canvas
      id="tip"
      width={tip.width * tip.sharpness}
      height={tip.height * tip.sharpness}
      role="img"
      aria-label="A close-up of the tip, which is {@percent}% full"
    ></canvas>
    <dl>
      <div><dt>"Ink left"</dt><dd>"{@percent}%"</dd></div>
      <div><dt>"Hairs with ink"</dt><dd>"{@inked} of {hair_count}"</dd></div>
      <div><dt>"Clumps"</dt><dd>"{@clumps}"</dd></div>
    </dl>
  </figure>
}
