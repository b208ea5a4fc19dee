import test_tabs
import ../helpers/canvas { drawn }
import ../helpers/player { open_first_box, sweep }

with test_tabs

test "Erase, Undo, Redo and Start over do what they say" {
  set_time_limit(120s)
  tab = open_first_box()
  expect tab.is_disabled("Undo") and tab.is_disabled("Start over")
  sweep(tab, [3, 15])
  tab.click("Erase")
  sweep(tab, [3, 7])
  expect drawn(tab) == ".e.m / s... / .t.m / c..m"
  tab.click("Start over")
  expect drawn(tab) == ".e.m / s... / .t.. / c..."
  tab.click("Undo")
  tab.click("Undo")
  expect drawn(tab) == ".e.m / s..m / .t.m / c..m"
  tab.click("Redo")
  expect drawn(tab) == ".e.m / s... / .t.m / c..m"
}
