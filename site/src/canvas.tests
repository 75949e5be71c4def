import test_tabs { BrowserTab, css, wait }
import ./helpers { open_paused, skip_to }
import ./scene/fixtures { noon_of }

with test_tabs

fn painted_afresh(moment: Picture) -> List<u8> {
  laid = Gully()
  colors = moment.colors(laid.tiles)
  var image = List.filled(pixels_wide * pixels_high * 4, u8(0))
  laid.wall.recolor(edit image, colors.map(color => ~color), colors)
  image
}

// Tries a lattice of pixels all over the canvas, and returns those that aren't as in the image.
fn stray_pixels(tab: BrowserTab, image: [u8]) -> List<(Int, Int)> {
  box = tab.bounding_box(css("canvas"))
  (across, down) = (box.width / F64(pixels_wide), box.height / F64(pixels_high))
  var strays = List<(Int, Int)>()
  for y in 5..pixels_high by 23 {
    for x in 5..pixels_wide by 23 {
      seen = tab.color_at(css("canvas"), (F64(x) + 0.5) * across, (F64(y) + 0.5) * down)
      at = (y * pixels_wide + x) * 4
      if image[at..at + 4].map(byte => Int(byte)) != [seen.r, seen.g, seen.b, seen.a] {
        strays.push((x, y))
      }
    }
  }

  strays
}

test "after many recolorings, the canvas shows just what a fresh wall would" {
  set_time_limit(240s)
  tab = open_paused()
  for day in [1, 2, 33, 4, 9] { skip_to(tab, day) }
  tab.click("The jackhammer, as Myrtle sings it")
  wait(1s)
  tab.click("Back to the gully")
  wait(1s)
  expect stray_pixels(tab, painted_afresh(noon_of(9))) == []
}
