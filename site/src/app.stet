import widgets/toasts
import ./caption { Caption }
import ./closeup { Closeup }
import ./commands
import ./easel
import ./inkstand { Inkstand }
import ./paper { Paper }
import ./scrap { Scrap }
import ./toolbar { Toolbar }

view Page() {
  <div class="studio dark" on.keydown={commands.press(event)}>
    <header>
      <h1>"The Brush That Runs Dry"</h1>
      <Toolbar/>
    </header>
    <main style.--aspect={F64(easel.size.0) / F64(easel.size.1)}><Paper/><Caption/><Scrap/></main>
    <aside aria-label="The brush"><Closeup/><Inkstand/></aside>
    <commands.Help/>
    <toasts.ToastList/>
  </div>
}
