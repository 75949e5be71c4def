// Where the visitor makes a tune. It takes the place of the narration and the controls.
import ./rules/calendar
import ./rules/whistle { Beat, Tune }
import ./scene/air
import ./state/draft
import ./state/panel
import ./state/player

// Why the day that's showing takes no whistle, if it doesn't.
pub live lateness: Text? = if player.day > whistle.last_day {
  "It’s too late to whistle. The birds take no new tune after year {calendar.year(whistle.last_day)}."
} else {
  none
}

pub view Composer(beats: List<Beat>) {
  live obstacle: Text? = if Tune.of(beats) is none and @lateness is none {
    "Press the beats to make a tune. It needs at least three notes."
  } else {
    @lateness
  }

  <div class="words tune">
    <div class="beats" role="group" aria-label="Beats">
      for i, beat in beats key i { <BeatButton index={i} beat={beat}/> }
    </div>
    <p id="advice" class="aside" role="status">
      {@obstacle else "Each press steps a beat through low, middle, high and rest."}
    </p>
  </div>
  <div class="controls choices">
    <button on.click={draft.hear()}>"Hear it"</button>
    <button
      class="whistle-it"
      aria-disabled={@obstacle is not none}
      aria-describedby="advice"
      on.click={draft.whistle_it(event)}
    >
      "Whistle it"
    </button>
    if player.tale.whistled is not none {
      <button on.click={draft.take_back(event)}>"Take it back"</button>
    }
    <button on.click={panel.close_by(event)}>"Cancel"</button>
  </div>
}

view BeatButton(index: Int, beat: Beat) {
  code = air.tone_code(beat.tone)

  <button
    class="beat plain {beat.name}"
    aria-label="Beat {index + 1}, {beat.name}"
    style.background-color="rgb({code >> 16} {(code >> 8) & 255} {code & 255})"
    autofocus={index == 0}
    on.click={draft.step_beat(index)}
  >
    "{index + 1}"
  </button>
}
