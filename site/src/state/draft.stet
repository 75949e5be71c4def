// The tune that the visitor is making, and what can be done with it.
import ../rules/whistle { Beat, Day, Tune, Whistle }
import ./panel
import ./player
import ./sound

pub fn begin() {
  if player.tale.whistled is some(current) {
    panel.show_beats(current.tune)
  } else {
    panel.show_beats(List.filled(whistle.beats_in_tune, Beat.rest))
  }
}

pub fn step_beat(index: Int) {
  var beats = panel.open_beats else return
  beats[index] = beats[index].next()
  panel.show_beats(beats)
}

pub fn hear() {
  beats = panel.open_beats else return
  sound.play_alone(beats.map(beat => beat.tone))
}

// It does nothing if the tune is too short, or the day too late.
pub fn whistle_it(click: PointerEvent) {
  beats = panel.open_beats else return
  (some(day), some(tune)) = (Day.of(player.day), Tune.of(beats)) else return
  finish_with(Whistle { day, tune }, click)
}

pub fn take_back(click: PointerEvent) { finish_with(none, click) }

fn finish_with(whistled: Whistle?, click: PointerEvent) {
  player.start_over(whistled)
  panel.close_by(click)
}
