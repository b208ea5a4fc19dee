import test_tabs { css, wait }
import ../helpers/player { open_box, small_phone }
import ../setter/levels { Level }

with test_tabs

test "a phone doesn't scroll sideways once many boxes have been solved" {
  set_time_limit(120s)
  ticks = Level.all.flat_map(level => {
    List.filled_by(120, at => "\{\"level\":\"{level.name}\",\"number\":{at + 1}}")
  })

  tab = open_box("/", touch_screen: small_phone)
  tab.store(:local, "too-many-cats", "\{\"solved\":[{ticks.join(",")}],\"games\":[]}")
  tab.visit("/?box=tissues&number=120")
  wait(200ms)
  expect tab.texts(css(".levels small, .box-number"))
    == ["4×4 · 120 ✓", "5×5 · 120 ✓", "6×5 · 120 ✓", "6×6 · 120 ✓", "No. 120 ✓"]
  next = tab.bounding_box("Next number")
  expect next.x + next.width <= 375.0 and not tab.overflows_horizontally(css("html"))
}
