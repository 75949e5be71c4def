import browser
import site
import widgets/tooltips { Tooltips }
import ./audio/speaker { Speaker, WebSpeaker }
import ./canvas { Mosaic }
import ./composer { Composer }
import ./controls { AboutSong, Controls, Narration }
import ./double_press { Shield }
import ./narrator
import ./scene/framing
import ./scene/stack
import ./songs { Ancestors, Songs }
import ./state/panel
import ./state/player

with Speaker = WebSpeaker {}

const config = site.Config { base: "./" }

// A narrow screen shows only part of the wall. This is how far across its middle should be: on the
// stack or the tune that's being made, or else on the day's songs and singers.
live point_of_interest = match panel.showing {
  :narration => framing.middle_of(player.day, player.ribbons)
  :stack(_) | :beats(_) => stack.view_middle
}

// Opening the beats moves the view, and pressing one doesn't.
live is_composing = panel.showing is :beats(_)

// The widths of the frame and of the wall. The window's height isn't watched, since a phone's
// changes whenever scrolling hides its address bar.
var widths = (0, 0)

task watch_widths {
  await next_draw()
  loop {
    frame = document.element("div.frame")
    @widths = (frame.client_width, frame.scroll_width)
    await Window.wait_for(["resize"])
  }
}

task bring_into_view {
  restart on @point_of_interest, @widths, player.day, panel.open_stack, @is_composing

  await next_draw()

  // Opening a stack puts the focus in the footer, which scrolls a short window past the song.
  if panel.open_stack is not none {
    document.element(".ancestors .who").scroll_into_view(block: :nearest)
  }

  // The focus brings only the first beat into a short window, and not the buttons beneath it.
  if @is_composing {
    document.element("footer .controls").scroll_into_view(block: :nearest)
  }

  frame = document.element("div.frame")
  frame.scroll_left = F64(frame.scroll_width) * @point_of_interest - F64(frame.client_width) / 2.0
}

view Page() {
  live tally = narrator.tally(player.tale.chronicle, player.today, player.seconds)

  <main class="dark" on.keydown={double_press.filter_key(event)} on.keydown.escape={panel.close()}>
    <header>
      <hgroup>
        <h1>"After the Road Crew Left"</h1>
        <p>"Touch any song to see its ancestors, back to the machine."</p>
      </hgroup>
      <hgroup class="when" data-longest={narrator.longest_tally}>
        <h2>{narrator.date(player.day)}</h2>
        <p>{@tally}</p>
      </hgroup>
    </header>
    <div class="frame">
      <div class="wall">
        <Mosaic/>
        match panel.showing {
          :narration => <Songs/>
          :stack(shown) => <Ancestors shown={shown}/>
          :beats(_) => {}
        }
      </div>
    </div>
    <p class="slide-hint">"‹ slide to look along the gully ›"</p>
    <footer>
      match panel.showing {
        :narration => {
          <Narration/>
          <Controls/>
        }
        :stack(shown) => <AboutSong sung={shown.touched}/>
        :beats(beats) => <Composer beats={beats}/>
      }
    </footer>
    <Shield/>
    <Tooltips/>
  </main>
}
