import ./paper { Paper }

view Page() {
  <main><h1>"The Brush That Runs Dry"</h1><Paper/></main>
}
