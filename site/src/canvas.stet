// Shows the wall on a canvas. It's the only file that draws, and all that it does is recolor tiles.
import browser
import ./mosaic/wall { pixels_high, pixels_wide }
import ./scene/gully { Gully }
import ./scene/picture { Picture }
import ./state/ancestry
import ./state/panel
import ./state/player
import ./state/sound

// The tiles don't move, so about thirty pictures a second look smooth, and spare the battery.
const ms_between_pictures = 28.0

fn current_picture() -> Picture {
  moment = Picture(player.tale.chronicle, player.today, player.seconds, F32(player.clock))
  Picture {
    ..moment,
    stack: panel.open_stack,
    stack_age: ancestry.stack_age,
    sounding_row: sound.sounding_row,
    draft: panel.open_beats,
  }
}

fn animate(canvas: HTMLCanvasElement) {
  pen = canvas.get_context("2d") else return
  laid = Gully()
  image = pen.create_image_data(pixels_wide, pixels_high)
  var shown = List.filled(laid.tiles.size, u32(0))
  var last_picture: Picture? = none
  var shown_at = 0.0
  loop {
    current = current_picture()
    if last_picture != current {
      colors = current.colors(laid.tiles)
      image.data.update((edit bytes) => laid.wall.recolor(edit bytes, shown, colors))
      pen.put_image_data(image, 0, 0)
      shown = colors
      last_picture = current
    }

    shown_at = await frame_after(shown_at + ms_between_pictures)
  }
}

fn frame_after(earliest: F64) -> F64 {
  loop {
    now = await Window.next_frame()
    if now >= earliest { return now }
  }
}

pub view Mosaic() {
  <canvas
    width={pixels_wide}
    height={pixels_high}
    role="img"
    aria-label="A mosaic of a fern gully, with a lyrebird, a creek and a road"
    on.mount={await animate(element)}
  ></canvas>
}
