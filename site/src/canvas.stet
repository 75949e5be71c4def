// Shows the wall on a canvas. It's the only file that draws, and all that it does is recolor tiles.
import browser
import shading { Rgb }
import ./mosaic/wall { pixels_high, pixels_wide }
import ./scene/gully { Gully, Tile }

fn show(canvas: HTMLCanvasElement) {
  pen = canvas.get_context("2d") else return
  laid = Gully()
  image = pen.create_image_data(pixels_wide, pixels_high)
  shown = List.filled(laid.tiles.size, u32(0))
  colors =
    laid.tiles.map(tile => (daylight_color(tile) * (0.92 + 0.16 * tile.grain)).opaque().to_bytes())
  image.data.update((edit bytes) => laid.wall.recolor(edit bytes, shown, colors))
  pen.put_image_data(image, 0, 0)
}

fn daylight_color(tile: Tile) -> Rgb {
  match tile.part {
    :backdrop => tile.ground.color
    :leaf(color) | :solid(color) => color
  }
}

pub view Mosaic() {
  <canvas
    width={pixels_wide}
    height={pixels_high}
    role="img"
    aria-label="A mosaic of a fern gully, with a lyrebird, a creek and a road"
    on.mount={show(element)}
  ></canvas>
}
