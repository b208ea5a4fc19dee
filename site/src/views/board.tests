// Painting with the mouse or a finger. commands.tests has the keys.
import test_tabs { css, wait }
import ../helpers/canvas { board, drawn, floor_of, middle, shows }
import ../helpers/player { open_box, open_first_box, point_to, sweep }

with test_tabs

test "dragging out of a face pours that cat" {
  set_time_limit(120s)
  tab = open_first_box()
  expect drawn(tab) == ".e.m / s... / .t.. / c..."
  sweep(tab, [3, 15])
  sweep(tab, [9, 10, 14])
  expect drawn(tab) == ".e.m / s..m / .ttm / c.tm"
}

test "moving without a press paints nothing, and a stroke that leaves the box slides along it" {
  set_time_limit(120s)
  tab = open_first_box()
  point_to(tab, 5)
  point_to(tab, 3)
  tab.pointer_down()
  tab.point_at(board(), tab.bounding_box(board()).width - 2.0, middle(tab, 11).1)
  tab.pointer_up()
  point_to(tab, 6)
  expect drawn(tab) == ".e.m / s..m / .t.m / c..."
}

test "a second finger is ignored, and a touch that's interrupted is taken back" {
  set_time_limit(120s)
  tab = open_box("/", touch_screen: (1280, 800))
  tab.finger_down(board(), middle(tab, 3).0, middle(tab, 3).1)
  tab.finger_down(board(), middle(tab, 5).0, middle(tab, 5).1, finger: 2)
  tab.finger_move(board(), middle(tab, 6).0, middle(tab, 6).1, finger: 2)
  tab.finger_up(finger: 2)
  tab.finger_move(board(), middle(tab, 7).0, middle(tab, 7).1)
  expect drawn(tab) == ".e.m / s..m / .t.. / c..."
  tab.cancel_touch()
  expect drawn(tab) == ".e.m / s... / .t.. / c..."
}

test "Rule out, and the other mouse button, cross the chosen cat off a square" {
  set_time_limit(120s)
  tab = open_first_box()
  tab.click("Soot")

  // The middle of the canvas is the top left corner of square 10.
  tab.right_click(board())
  tab.click("Rule out")
  tab.click("Earl")
  sweep(tab, [14, 15])
  wait(200ms)
  expect shows(tab, 2.23, 3.86, "#8fa3bd") and shows(tab, 3.23, 3.86, "#8fa3bd")
  expect [(1.77, 1.33), (2.77, 1.33), (2.77, 2.33)].count(((x, y)) => shows(tab, x, y, "#35323d"))
    == 1
  sweep(tab, [15])
  wait(200ms)
  expect shows(tab, 2.23, 3.86, "#8fa3bd") and not shows(tab, 3.23, 3.86, "#8fa3bd")
}

// The edges made, from a cell such as "1/3 2 owed", "? 1 made" or "0 1 over".
fn made_in(cell: Str) -> Int {
  words = cell.replace("/", " / ").words().list()
  made = if words.has("/") { words[0] } else { words.get(1) else "0" }
  made.to_int() else panic("{cell} has no number")
}

test "the pointer finds its squares in a box that's wider than it's tall" {
  tab = open_box("/?box=parcel&number=1")

  // Tofu's face is in the third row. Low in that row, a floor that wasn't centered would be a row
  // out.
  floor = floor_of(tab, columns: 6, rows: 5)
  for step, (x, y) in [floor.pixel(4.5, 2.9), floor.pixel(5.5, 2.9), floor.pixel(5.5, 6.25)] {
    tab.point_at(board(), x, y)
    if step == 0 { tab.pointer_down() }
  }

  tab.pointer_up()
  expect tab.texts(css(".row-tofu > :nth-child(n + 7)")).map(made_in) == [0, 3, 1, 0]
}
