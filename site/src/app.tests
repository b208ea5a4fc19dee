import test_tabs { BrowserTab, TestColor, open_blank_tab, wait }
import ./player { board, color_at, drawn, solve_first_box, middle, open_first_box, point_to, sweep }

with test_tabs

test "dragging out of a face pours that cat" {
  tab = open_first_box()
  expect drawn(tab) == ".e.m / s... / .t.. / c..."
  sweep(tab, [3, 15])
  sweep(tab, [9, 10, 14])
  expect drawn(tab) == ".e.m / s..m / .ttm / c.tm"
}

test "moving without a press paints nothing, and a stroke that leaves the box slides along it" {
  tab = open_first_box()
  point_to(tab, 5)
  point_to(tab, 3)
  tab.pointer_down()
  tab.point_at(board(), tab.bounding_box(board()).width - 2.0, middle(tab, 11).1)
  tab.pointer_up()
  point_to(tab, 6)
  expect drawn(tab) == ".e.m / s..m / .t.m / c..."
}

test "a second finger is ignored, and a touch that's interrupted is taken back" {
  tab = open_blank_tab()
  tab.add_touch_screen()
  tab.visit("/")
  wait(200ms)
  tab.finger_down(board(), middle(tab, 3).0, middle(tab, 3).1)
  tab.finger_down(board(), middle(tab, 5).0, middle(tab, 5).1, finger: 2)
  tab.finger_move(board(), middle(tab, 6).0, middle(tab, 6).1, finger: 2)
  tab.finger_up(finger: 2)
  tab.finger_move(board(), middle(tab, 7).0, middle(tab, 7).1)
  expect drawn(tab) == ".e.m / s..m / .t.. / c..."
  tab.cancel_touch()
  expect drawn(tab) == ".e.m / s... / .t.. / c..."
}

// The colors along the edge of Mango's flank, in the third row.
fn flank(tab: BrowserTab) -> List<TestColor> {
  List.filled_by(6, i => color_at(tab, 3.0 + 0.03 * F64(i), 2.5))
}

fn is_flank_moving(tab: BrowserTab) -> Bool {
  wait(1s)
  before = flank(tab)
  wait(900ms)
  flank(tab) != before
}

test "paint lies still, and a finished cat breathes, unless motion is unwanted" {
  tab = open_first_box()
  sweep(tab, [3, 15])
  expect not is_flank_moving(tab)
  solve_first_box(tab)
  expect is_flank_moving(tab)
  tab.set_reduced_motion(true)
  expect not is_flank_moving(tab)
}
