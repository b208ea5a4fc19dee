// What's drawn on the canvas.
import test_tabs { BrowserTab, TestColor, css, wait }
import ../helpers/canvas { board, color_at, drawn, shows }
import ../helpers/player { open_first_box, solve_first_box, sweep }

with test_tabs

test "each flap is drawn on its own side" {
  set_time_limit(120s)
  tab = open_first_box()

  // A side's wall is drawn along with its label, and each has its own shade.
  expect shows(tab, 2.0, -0.05, "#8a6238") and shows(tab, 4.05, 2.0, "#b0834e")
  expect shows(tab, 2.0, 4.05, "#bd9059") and shows(tab, -0.05, 2.0, "#9a7040")
}

// The colors along the edge of Mango's flank, in the third row.
fn flank(tab: BrowserTab) -> List<TestColor> {
  List.filled_by(6, i => color_at(tab, 3.0 + 0.03 * F64(i), 2.5))
}

fn is_flank_moving(tab: BrowserTab) -> Bool {
  wait(1s)
  before = flank(tab)
  wait(900ms)
  flank(tab) != before
}

test "paint lies still, and a finished cat breathes, unless motion is unwanted" {
  set_time_limit(120s)
  tab = open_first_box()
  sweep(tab, [3, 15])
  expect not is_flank_moving(tab)
  solve_first_box(tab)
  expect is_flank_moving(tab)
  tab.set_reduced_motion(true)
  expect not is_flank_moving(tab)
}

test "a border that's too long is marked in red, until it's mended" {
  set_time_limit(120s)
  tab = open_first_box()
  sweep(tab, [4, 6])
  sweep(tab, [3, 7])
  wait(200ms)
  expect shows(tab, 3.0, 1.56, "#d62f22")

  // Mango's two edges on the right side are allowed.
  expect not shows(tab, 4.0, 1.56, "#d62f22")
  tab.click("Undo")
  wait(200ms)
  expect not shows(tab, 3.0, 1.56, "#d62f22")
}

test "pointing at an entry lights up just its edges" {
  set_time_limit(120s)
  tab = open_first_box()
  sweep(tab, [3, 7])
  tab.hover(css(".row-mango > :nth-child(8)"))
  wait(200ms)
  expect [0.25, 1.25, 2.25].map(y => shows(tab, 4.0, y, "#ffe45c")) == [true, true, false]
  expect not shows(tab, 3.25, 0.0, "#ffe45c")
  tab.hover(css("h1"))
  wait(200ms)
  expect not shows(tab, 4.0, 0.25, "#ffe45c")
}

test "a cat in a solved box can be stroked, and not repainted" {
  set_time_limit(120s)
  tab = open_first_box()
  tab.set_reduced_motion(true)
  tab.reload()
  wait(200ms)
  solve_first_box(tab)
  wait(2s)

  // One of the hearts rises straight above Tofu's head.
  expect not shows(tab, 1.5, 1.975, "#f2557a")
  sweep(tab, [5, 10])
  wait(200ms)
  expect shows(tab, 1.5, 1.975, "#f2557a") and tab.is_visible("They fit!")
  wait(2s)
  expect not shows(tab, 1.5, 1.975, "#f2557a")
}

test "the whole box is drawn when it happens to be 300 pixels wide" {
  set_time_limit(120s)
  tab = open_first_box()
  tab.resize(500, 716)
  tab.reload()
  wait(200ms)
  expect tab.bounding_box(board()).width == 300.0
  expect drawn(tab) == ".e.m / s... / .t.. / c..."
}

fn expect_sharp(tab: BrowserTab, pixel_ratio: F64) {
  wait(200ms)
  pixels = (tab.bounding_box(board()).width * pixel_ratio).to_fixed(0)
  expect (tab.attribute(board(), "width"), tab.attribute(board(), "height")) == (pixels, pixels)
}

test "the canvas has a pixel for each of the screen's, as it opens and after a resize" {
  set_time_limit(120s)
  tab = open_first_box()
  for height in 704..=736 by 4 {
    tab.resize(500, height)
    tab.reload()
    expect_sharp(tab, 1.0)
    tab.resize(500, height + 1, pixel_ratio: 2.0)
    expect_sharp(tab, 2.0)
  }
}
