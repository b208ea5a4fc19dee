// Taps on a touch screen, where the page can move under the finger.
import test_tabs { BrowserTab, css, wait }
import ../helpers/canvas { board, floor_of }
import ../helpers/player { note, open_box, reach_hint, tool_in_hand }
import ../helpers/saves { saved_work }
import ../play/marks { Mark }

with test_tabs

const crate = "/?box=crate&number=7"

fn chosen_cat(tab: BrowserTab) -> Text { tab.texts(css(".chosen th")).join("") }

fn scroll_to_top(tab: BrowserTab) { tab.scroll_by(css(".note"), 0.0, -2000.0) }

test "a tap with Suppose starts a trial, and presses no button that the page then moves under it" {
  set_time_limit(120s)
  (width, height, row, column, across) = each(
    (320, 454, 5, 1, 0.5),
    (320, 480, 6, 1, 0.5),
    (320, 454, 4, 2, 0.5),
    (768, 1024, 6, 1, 0.1),
  )

  tab = open_box(crate, touch_screen: (width, height))
  reach_hint(tab, 10)
  for target in ["Thanks", "Tofu", "Suppose"] { tab.click(target) }
  before = saved_work(tab, "crate-7") else panic("nothing is saved")
  expect before.marks.count(mark => mark != Mark {}) == 19

  scroll_to_top(tab)
  (x, y) = floor_of(tab, columns: 6, rows: 6).pixel(F64(column - 1) + across, F64(row) - 0.5)
  tab.finger_down(board(), x, y)
  tab.finger_up()
  wait(200ms)
  expect note(tab) == "Supposing Tofu at row {row}, column {column}."
  expect (chosen_cat(tab), tool_in_hand(tab)) == ("Tofu", "Paint") and tab.is_focused(board())

  tab.reload()
  wait(200ms)
  tab.click("Take it back")
  expect saved_work(tab, "crate-7") == before
}
