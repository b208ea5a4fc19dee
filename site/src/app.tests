import test_tabs { BrowserTab, TestColor, css, role, wait }
import ./helpers/canvas { board, color_at, drawn, floor_of, middle, shows }
import ./helpers/player { open_box, open_first_box, point_to, solve_first_box, sweep }

with test_tabs

test "dragging out of a face pours that cat" {
  set_time_limit(120s)
  tab = open_first_box()
  expect drawn(tab) == ".e.m / s... / .t.. / c..."
  sweep(tab, [3, 15])
  sweep(tab, [9, 10, 14])
  expect drawn(tab) == ".e.m / s..m / .ttm / c.tm"
}

test "moving without a press paints nothing, and a stroke that leaves the box slides along it" {
  set_time_limit(120s)
  tab = open_first_box()
  point_to(tab, 5)
  point_to(tab, 3)
  tab.pointer_down()
  tab.point_at(board(), tab.bounding_box(board()).width - 2.0, middle(tab, 11).1)
  tab.pointer_up()
  point_to(tab, 6)
  expect drawn(tab) == ".e.m / s..m / .t.m / c..."
}

test "a second finger is ignored, and a touch that's interrupted is taken back" {
  set_time_limit(120s)
  tab = open_box("/", touch_screen: (1280, 800))
  tab.finger_down(board(), middle(tab, 3).0, middle(tab, 3).1)
  tab.finger_down(board(), middle(tab, 5).0, middle(tab, 5).1, finger: 2)
  tab.finger_move(board(), middle(tab, 6).0, middle(tab, 6).1, finger: 2)
  tab.finger_up(finger: 2)
  tab.finger_move(board(), middle(tab, 7).0, middle(tab, 7).1)
  expect drawn(tab) == ".e.m / s..m / .t.. / c..."
  tab.cancel_touch()
  expect drawn(tab) == ".e.m / s... / .t.. / c..."
}

// The colors along the edge of Mango's flank, in the third row.
fn flank(tab: BrowserTab) -> List<TestColor> {
  List.filled_by(6, i => color_at(tab, 3.0 + 0.03 * F64(i), 2.5))
}

fn is_flank_moving(tab: BrowserTab) -> Bool {
  wait(1s)
  before = flank(tab)
  wait(900ms)
  flank(tab) != before
}

test "paint lies still, and a finished cat breathes, unless motion is unwanted" {
  set_time_limit(120s)
  tab = open_first_box()
  sweep(tab, [3, 15])
  expect not is_flank_moving(tab)
  solve_first_box(tab)
  expect is_flank_moving(tab)
  tab.set_reduced_motion(true)
  expect not is_flank_moving(tab)
}

test "a border that's too long is marked in red, until it's mended" {
  set_time_limit(120s)
  tab = open_first_box()
  sweep(tab, [4, 6])
  sweep(tab, [3, 7])
  wait(200ms)
  expect shows(tab, 3.0, 1.56, "#d62f22")

  // Mango's two edges on the right side are allowed.
  expect not shows(tab, 4.0, 1.56, "#d62f22")
  tab.click("Undo")
  wait(200ms)
  expect not shows(tab, 3.0, 1.56, "#d62f22")
}

test "pointing at an entry lights up just its edges" {
  set_time_limit(120s)
  tab = open_first_box()
  sweep(tab, [3, 7])
  tab.hover(css(".row-mango > :nth-child(8)"))
  wait(200ms)
  expect [0.25, 1.25, 2.25].map(y => shows(tab, 4.0, y, "#ffe45c")) == [true, true, false]
  expect not shows(tab, 3.25, 0.0, "#ffe45c")
  tab.hover(css("h1"))
  wait(200ms)
  expect not shows(tab, 4.0, 0.25, "#ffe45c")
}

test "Rule out, and the other mouse button, cross the chosen cat off a square" {
  set_time_limit(120s)
  tab = open_first_box()
  tab.click("Soot")

  // The middle of the canvas is the top left corner of square 10.
  tab.right_click(board())
  tab.click("Rule out")
  tab.click("Earl")
  sweep(tab, [14, 15])
  wait(200ms)
  expect shows(tab, 2.23, 3.86, "#8fa3bd") and shows(tab, 3.23, 3.86, "#8fa3bd")
  expect [(1.77, 1.33), (2.77, 1.33), (2.77, 2.33)].count(((x, y)) => shows(tab, x, y, "#35323d"))
    == 1
  sweep(tab, [15])
  wait(200ms)
  expect shows(tab, 2.23, 3.86, "#8fa3bd") and not shows(tab, 3.23, 3.86, "#8fa3bd")
}

test "a cat in a solved box can be stroked, and not repainted" {
  set_time_limit(120s)
  tab = open_first_box()
  tab.set_reduced_motion(true)
  tab.reload()
  wait(200ms)
  solve_first_box(tab)
  wait(2s)

  // One of the hearts rises straight above Tofu's head.
  expect not shows(tab, 1.5, 1.975, "#f2557a")
  sweep(tab, [5, 10])
  wait(200ms)
  expect shows(tab, 1.5, 1.975, "#f2557a") and tab.is_visible("They fit!")
  wait(2s)
  expect not shows(tab, 1.5, 1.975, "#f2557a")
}

test "the sound stays off once it's been turned off" {
  tab = open_first_box()
  expect tab.attribute("Sound", "aria-pressed") == "true"
  tab.click("Sound")
  tab.reload()
  expect tab.attribute("Sound", "aria-pressed") == "false"
}

test "a button that's only a picture tells the keyboard its name, as it does the mouse" {
  set_time_limit(120s)
  tab = open_first_box()
  sweep(tab, [5])
  sweep(tab, [6])
  tab.click("Undo")
  tab.hover(css("h1"))
  tab.focus("Next number")
  var named = List<Text>()
  for _ in 0..16 {
    tab.press("tab")
    wait(400ms)
    named.append(tab.texts(role(:tooltip)))
  }

  expect named == ["Sound", "How to play", "Undo", "Redo", "Start over"]
  expect tab.count(css("[title]")) == 0
}

test "the page fits a phone, upright or on its side, and larger windows" {
  set_time_limit(120s)
  tab = open_first_box()
  (width, height) = each(
    (320, 600),
    (375, 667),
    (390, 760),
    (500, 716),
    (560, 800),
    (800, 380),
    (1200, 700),
    (1280, 800),
  )
  tab.resize(width, height)
  tab.click("Hint")
  expect not tab.overflows_horizontally(css("html"))
    and not tab.overflows_horizontally(css(".toolbar"))
}

// How far something is below the title, which a scroll doesn't change.
fn depth_of(tab: BrowserTab, target: Str) -> F64 {
  tab.bounding_box(target).y - tab.bounding_box(css("h1")).y
}

test "the box stays under the finger on a phone that's on its side" {
  set_time_limit(120s)
  tab = open_first_box()
  tab.resize(844, 390)
  (x, y) = middle(tab, 2)
  before = depth_of(tab, board())
  tab.finger_down(board(), x, y)
  expect depth_of(tab, board()) == before
}

test "neither the box nor the table moves when the note changes, in any window" {
  set_time_limit(120s)
  tab = open_first_box()
  (width, height) = each((390, 760), (740, 360), (760, 700), (1024, 600), (1280, 800))
  tab.resize(width, height)
  before = (depth_of(tab, board()), depth_of(tab, css(".contacts")))
  for step in 0..4 {
    match step {
      0 => tab.hover(css(".row-mango > :nth-child(3)"))
      1 => tab.press("h")
      2 => sweep(tab, [3, 7])
      else => solve_first_box(tab)
    }

    expect (depth_of(tab, board()), depth_of(tab, css(".contacts"))) == before
  }
}

test "the whole box is drawn when it happens to be 300 pixels wide" {
  set_time_limit(120s)
  tab = open_first_box()
  tab.resize(500, 716)
  tab.reload()
  wait(200ms)
  expect tab.bounding_box(board()).width == 300.0
  expect drawn(tab) == ".e.m / s... / .t.. / c..."
}

fn expect_sharp(tab: BrowserTab, pixel_ratio: F64) {
  wait(200ms)
  pixels = (tab.bounding_box(board()).width * pixel_ratio).to_fixed(0)
  expect (tab.attribute(board(), "width"), tab.attribute(board(), "height")) == (pixels, pixels)
}

test "the canvas has a pixel for each of the screen's, as it opens and after a resize" {
  set_time_limit(120s)
  tab = open_first_box()
  for height in 704..=736 by 4 {
    tab.resize(500, height)
    tab.reload()
    expect_sharp(tab, 1.0)
    tab.resize(500, height + 1, pixel_ratio: 2.0)
    expect_sharp(tab, 2.0)
  }
}

test "clicking about at random breaks nothing" {
  set_time_limit(180s)
  open_first_box().run_random_steps(60)
}

// The edges made, from a cell such as "1/3 2 owed", "? 1 made" or "0 1 over".
fn made_in(cell: Str) -> Int {
  words = cell.replace("/", " / ").words().list()
  made = if words.has("/") { words[0] } else { words.get(1) else "0" }
  made.to_int() else panic("{cell} has no number")
}

test "the pointer finds its squares in a box that's wider than it's tall" {
  tab = open_box("/?box=parcel&number=1")

  // Tofu's face is in the third row. Low in that row, a floor that wasn't centered would be a row
  // out.
  floor = floor_of(tab, columns: 6, rows: 5)
  for step, (x, y) in [floor.pixel(4.5, 2.9), floor.pixel(5.5, 2.9), floor.pixel(5.5, 6.25)] {
    tab.point_at(board(), x, y)
    if step == 0 { tab.pointer_down() }
  }

  tab.pointer_up()
  expect tab.texts(css(".row-tofu > :nth-child(n + 7)")).map(made_in) == [0, 3, 1, 0]
}

test "each flap is drawn on its own side" {
  set_time_limit(120s)
  tab = open_first_box()

  // A side's wall is drawn along with its label, and each has its own shade.
  expect shows(tab, 2.0, -0.05, "#8a6238") and shows(tab, 4.05, 2.0, "#b0834e")
  expect shows(tab, 2.0, 4.05, "#bd9059") and shows(tab, -0.05, 2.0, "#9a7040")
}
