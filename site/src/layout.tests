// That everything fits its window. test/fit.py tries many more windows, and large text.
import test_tabs { BrowserTab, css, wait }
import ./helpers/canvas { drawn }
import ./helpers/player { open_box, open_first_box, small_phone, sweep }
import ./setter/levels { Level }

with test_tabs

test "the page fits a phone, upright or on its side, and larger windows" {
  set_time_limit(120s)
  tab = open_first_box()
  (width, height) = each(
    (320, 600),
    (375, 667),
    (390, 760),
    (500, 716),
    (560, 800),
    (800, 380),
    (1200, 700),
    (1280, 800),
  )
  tab.resize(width, height)
  tab.click("Hint")
  expect not tab.overflows_horizontally(css("html"))
    and not tab.overflows_horizontally(css(".toolbar"))
}

test "a phone doesn't scroll sideways once many boxes have been solved" {
  set_time_limit(120s)
  ticks = Level.all.flat_map(level => {
    List.filled_by(120, at => "\{\"level\":\"{level.name}\",\"number\":{at + 1}}")
  })

  tab = open_box("/", touch_screen: small_phone)
  tab.store(:local, "too-many-cats", "\{\"solved\":[{ticks.join(",")}],\"games\":[]}")
  tab.visit("/?box=tissues&number=120")
  wait(200ms)
  expect tab.texts(css(".levels small, .box-number"))
    == ["4×4 · 120 ✓", "5×5 · 120 ✓", "6×5 · 120 ✓", "6×6 · 120 ✓", "No. 120 ✓"]
  next = tab.bounding_box("Next number")
  expect next.x + next.width <= 375.0 and not tab.overflows_horizontally(css("html"))
}

fn expect_buttons_fit(tab: BrowserTab, width: Int) {
  wait(200ms)
  slip = tab.bounding_box(css(".slip"))
  buttons = tab.bounding_boxes(css(".toolbar button"))
  expect buttons.size == 8 and 0.0 <= slip.x and slip.x + slip.width <= F64(width)
  for at, button in buttons {
    expect slip.x <= button.x and button.x + button.width <= slip.x + slip.width
    expect slip.y <= button.y and button.y + button.height <= slip.y + slip.height
    expect not buttons[..at].any(other => other.overlaps(button))
  }

  expect not tab.overflows_horizontally(css("html"))
}

test "Start over is on the slip of a tablet that's on its side, and can be tapped and undone" {
  set_time_limit(120s)
  (width, height) = each((1280, 800), (1366, 1024))
  tab = open_box("/", touch_screen: (width, height))
  sweep(tab, [7])
  expect_buttons_fit(tab, width)
  tab.tap("Start over")
  expect drawn(tab) == ".e.m / s... / .t.. / c..."
  tab.tap("Undo")
  expect drawn(tab) == ".e.m / s..m / .t.. / c..."
}

test "the eight buttons fit an upright tablet" {
  set_time_limit(120s)
  (width, height) = each((576, 864), (600, 900), (744, 1133), (768, 1024), (820, 1180))
  expect_buttons_fit(open_box("/", touch_screen: (width, height)), width)
}

test "the eight buttons fit as a tablet is turned and turned back" {
  set_time_limit(120s)
  tab = open_box("/", touch_screen: (800, 1280))
  for (width, height) in [(800, 1280), (1280, 800), (800, 1280)] {
    tab.resize(width, height)
    expect_buttons_fit(tab, width)
  }
}
