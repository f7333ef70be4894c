// The page as a whole, and the claims that cover all of its code.
import browser
import widgets/toasts
import widgets/tooltips
import ./brush
import ./canvas
import ./caption { Caption }
import ./closeup { Closeup }
import ./commands
import ./creeping
import ./easel
import ./holding { Holding }
import ./inkstand { Inkstand }
import ./keeping
import ./loads
import ./notice { Notice }
import ./paper { Paper }
import ./scrap { Scrap }
import ./sheet
import ./stirring
import ./toolbar { Toolbar }
import ./trail
import ./wash

// All the ink on the paper comes by way of `Trail.rub`, whose claims say that a hair has lost it.
claim never uses sheet.Sheet.soak except [trail.Trail.rub]
claim never uses wash.Wash.pour except [sheet.Sheet.soak]

// Ink goes from hair to hair only by creeping or stirring, whose claims say that the two touch.
claim never uses loads.Loads.redivide except [creeping.take_turn, stirring.mingle]

// `creep` believes any tips that it's given, and only `bend` claims to give it the true ones.
claim never uses creeping.creep except [brush.Brush.bend]

// The same goes for `stir`, which is given the tips as they lie in the saucer.
claim never uses stirring.stir except [brush.Brush.stir]

// Otherwise a stroke could take ink from one hair and put it in another that's far away.
claim never uses loads.Loads.dip except [brush.Brush.care]

// Any other write could replace what another tab has saved.
claim never uses Storage.set_file except [keeping.save_alone]

view Page() {
  <div
    class="studio dark"
    on.mount={canvas.count_wipes_in(element)}
    on.keydown={commands.press(event)}
  >
    <header>
      <div class="title"><h1>"The Brush That Runs Dry"</h1><Notice/></div>
      <Toolbar/>
    </header>
    <div class="desk">
      <main style.--aspect={F64(easel.size.0) / F64(easel.size.1)}><Paper/><Caption/><Scrap/></main>
      <aside aria-label="The brush"><Closeup/><Inkstand/><Holding/></aside>
    </div>
    <commands.Help/>
    <toasts.ToastList/>
    <tooltips.Tooltips/>
  </div>
}
