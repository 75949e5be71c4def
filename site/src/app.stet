import ./canvas { Mosaic }

view Page() {
  <main>
    <h1>"After the Road Crew Left"</h1>
    <Mosaic/>
  </main>
}
