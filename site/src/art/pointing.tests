import test_tabs { BrowserTab, TestColor, wait }
import ../player { board, distance, open_hint }
import ../rules/box { Box }

with test_tabs

// The cat whose fur has a color, if any.
fn owner_of(color: TestColor) -> Cat? {
  Cat.all.first_where(cat => distance(color, coat_of(cat).fur) < 20)
}

// Reads a hint off the canvas, as a line for each thing that's drawn in each square. Paint has the
// color of a head, so heads are only looked for where `is_bare` says.
fn picture(tab: BrowserTab, box: Box, is_bare: fn(Int) -> Bool) -> List<Text> {
  wait(200ms)
  width = tab.bounding_box(board()).width
  side = 0.78 * width / F64(box.width)
  var seen = List<Text>()
  for square in 0..box.size {
    center = point(width, width) * 0.11 + center_of(box, square) * side
    place = "{box.row(square) + 1},{box.column(square) + 1}"
    if distance(color_near(tab, center, side, point(-0.47, 0.0)), highlight) < 20 {
      seen.push("{place} frame")
    }

    if is_bare(square) and owner_of(color_near(tab, center, side, point(0.172, 0.0))) is some(cat) {
      is_supposed = distance(color_near(tab, center, side, point(0.0, -0.26)), thought) < 20
      seen.push("{place} {if is_supposed { "supposed" } else { "head" }} {cat.label}")
    }

    // A ring shows between the ears, and the fur to the left of the cross says whose it is.
    for pip in Cat.all.map(place_in_square) {
      if distance(color_near(tab, center, side, pip + point(0.0, -0.14)), highlight) < 20 {
        cat = owner_of(color_near(tab, center, side, pip + point(-0.1, 0.01)))
        seen.push("{place} ring {cat?.label else "nobody"}")
      }
    }
  }

  seen
}

fn color_near(tab: BrowserTab, center: Point, side: F64, offset: Point) -> TestColor {
  tab.color_at(board(), center.x + offset.x * side, center.y + offset.y * side)
}

test "a what-if shows its cat as supposed, and rings just the crosses that would follow" {
  set_time_limit(120s)
  tab = open_hint("/?box=crate&number=7", 10)

  // The top row has two squares of Mango's paint, and the others are faces.
  expect picture(tab, Box(6, 6), square => square is not 0 | 1 | 7 | 8 | 20 | 22 | 26) == [
    "1,3 frame", "1,3 supposed Mango", "1,4 ring Mango", "1,4 ring Soot", "1,4 ring Tofu",
    "1,4 ring Earl",
  ]
}
