// Shows the wall on a canvas. It's the only file that draws, and all that it does is recolor tiles.
import browser
import ./mosaic/wall { pixels_high, pixels_wide }
import ./scene/gully { Gully }

fn show(canvas: HTMLCanvasElement) {
  pen = canvas.get_context("2d") else return
  laid = Gully()
  image = pen.create_image_data(pixels_wide, pixels_high)
  shown = List.filled(laid.tiles.size, u32(0))
  colors =
    laid.tiles.map(tile => (tile.ground.color * (0.92 + 0.16 * tile.grain)).opaque().to_bytes())
  image.data.update((edit bytes) => laid.wall.recolor(edit bytes, shown, colors))
  pen.put_image_data(image, 0, 0)
}

pub view Mosaic() {
  <canvas
    width={pixels_wide}
    height={pixels_high}
    role="img"
    aria-label="A mosaic of a fern gully, with a lyrebird, a creek and a road"
    on.mount={show(element)}
  ></canvas>
}
