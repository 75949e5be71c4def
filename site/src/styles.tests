// test/recoloring.py sees what the styles do in a few windows. These read every rule, even one
// that waits for another window, or that names an element which its sheet doesn't yet reach.
import html/css_syntax

const page_styles: Str = embed "../style.css"
const song_styles: Str = embed "songs.css"

// The canvas, and the boxes that are as large as it is.
const layers: List<Text> = ["canvas", ".wall", ".songs", ".backdrop"]

const layout: List<Text> = [
  "aspect-ratio", "container-type", "display", "height", "inset", "min-width", "position", "width",
]

// What the rules that name a layer do to it, apart from giving it a size and a place.
fn effects(sheet: Str) -> List<Text> {
  var found = List<Text>()
  for rule in css_syntax.strip_comments(sheet).split('}') {
    (selector, some(body)) = rule.cut_last('{') else continue
    if not layers.any(layer => selector.contains(layer)) { continue }
    for declaration in body.split(';') {
      (property, some(_)) = declaration.cut(':') else continue
      if not layout.has(property.trim()) { found.push(declaration.trim()) }
    }
  }

  found
}

expect effects(`@media print { p { color: red } canvas { width: 0; filter: blur(2px) } }`)
  == ["filter: blur(2px)"]

expect effects(`.wall::after { content: ""; inset: 0; background: #fff4; }`)
  == [`content: ""`, "background: #fff4"]

test "the style sheets only size and place the wall, and stop a tap from tinting it" {
  expect effects(page_styles) == []
  expect effects(song_styles) == ["-webkit-tap-highlight-color: transparent"]
}
