// Prints the wall for test/recoloring.py. Each line has a tile's pixels, each followed by its
// gloss.
import /site/src/scene/gully { Gully }

fn main() {
  for stone in Gully().wall.stones {
    pairs = List.filled_by(stone.pixels.size, i => "{stone.pixels[i]} {stone.gloss[i]}")
    Console.print(pairs.join(" "))
  }
}
