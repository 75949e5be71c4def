// What's open on the page. A stack or the beats take the place of the narration and the controls,
// and the story waits until they're closed.
import ../double_press
import ../rules/whistle { Beat }
import ../scene/stack { Stack }
import ./sound

pub type Panel = narration | stack(Stack) | beats(List<Beat>)

pub var showing = Panel.narration

pub live open_stack: Stack? = if @showing is :stack(shown) { shown } else { none }
pub live open_beats: List<Beat>? = if @showing is :beats(beats) { beats } else { none }

pub fn show_stack(take shown: Stack) { @showing = :stack(shown) }
pub fn show_beats(take beats: List<Beat>) { @showing = :beats(beats) }

// The focus goes back to the button that opened it.
pub fn close() {
  match @showing {
    :narration => return
    :stack(shown) => Window.focus("song-{shown.touched.id}")
    :beats(_) => Window.focus("whistle")
  }

  sound.hush()
  @showing = :narration
}

// A click may be half of a double press, whose other half mustn't land on what comes up.
pub fn close_by(click: PointerEvent) {
  close()
  double_press.guard(click)
}
