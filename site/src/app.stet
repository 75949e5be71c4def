import site
import ./canvas { Mosaic }
import ./controls { Controls, Narration }
import ./narrator
import ./player

const config = site.Config { base: "./" }

view Page() {
  live tally = narrator.tally(player.tale.chronicle, player.today, player.seconds)

  <main class="dark">
    <header>
      <hgroup>
        <h1>"After the Road Crew Left"</h1>
        <p>"Touch any song to see its ancestors, back to the machine."</p>
      </hgroup>
      <hgroup class="when">
        <h2>{narrator.date(player.day)}</h2>
        <p>{@tally}</p>
      </hgroup>
    </header>
    <div class="frame">
      <div class="wall">
        <Mosaic/>
      </div>
    </div>
    <footer>
      <Narration/>
      <Controls/>
    </footer>
  </main>
}
