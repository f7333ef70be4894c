import ./closeup { Closeup }
import ./inkstand { Inkstand }
import ./paper { Paper }

task load_brush { inkstand.follow(:cloud) }

view Page() {
  <div class="studio dark">
    <header>
      <h1>"The Brush That Runs Dry"</h1>
    </header>
    <main><Paper/></main>
    <aside aria-label="The brush"><Closeup/><Inkstand/></aside>
  </div>
}
