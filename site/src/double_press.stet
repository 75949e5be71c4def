// Closing the beats or a stack puts other things under the pointer, and moves the focus. This keeps
// the second half of a double press from them. Stet does that only for a click on a button, and
// the slider moves as soon as it's touched.

// It has to cover presses that are 400 ms apart, and be over within a second.
const guarded_for = 500ms

// A point is measured from the corner of the window.
type Place = point(x: F64, y: F64) | keyboard

var guarded: Place? = none

// `click` is the one that closed something.
pub action guard(click: PointerEvent) {
  restart if running

  @guarded = if click.click_count == 0 { :keyboard } else { :point(click.client_x, click.client_y) }
  await sleep(guarded_for)
  @guarded = none
}

// Any other key, such as Tab, shows that the next press is meant.
pub fn filter_key(pressed: KeyEvent) {
  if @guarded is not some(:keyboard) { return }
  if pressed.key is "Enter" | " " { pressed.prevent_default() } else { @guarded = none }
}

// A clear patch that takes the second press. Preventing it keeps the focus where it is, and stops a
// finger that's still down when the patch goes from tapping what's beneath.
pub view Shield() {
  if @guarded is some(:point(x, y)) {
    <div
      class="shield"
      role="presentation"
      style.left="{x}px"
      style.top="{y}px"
      on.mousedown={event.prevent_default()}
      on.touchstart={event.prevent_default()}
    ></div>
  }
}
