// Opens a touched song's stack of ancestors, turns its pages, and plays it.
import ../scene/ribbon { Ribbon }
import ../scene/stack { Stack }
import ./panel
import ./player
import ./sound

// How many seconds ago the stack was opened. It stops counting once the stack has unrolled.
pub var stack_age: F32 = 0

pub action unroll(touched: Ribbon) {
  restart if running

  panel.show_stack(Stack(player.tale.chronicle, touched, 0))
  @stack_age = if player.wants_less_motion() { stack.opening_seconds } else { 0 }
  began = await Window.next_frame()
  while @stack_age < stack.opening_seconds {
    now = await Window.next_frame()
    @stack_age = F32((now - began) / 1000.0)
  }
}

pub fn turn_page(step: Int) {
  shown = panel.open_stack else return
  sound.hush()
  panel.show_stack(Stack(player.tale.chronicle, shown.touched, shown.page + step))
}

pub fn hear() {
  shown = panel.open_stack else return
  sound.recite(shown.rows)
}
