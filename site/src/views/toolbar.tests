// The toolbar on a touch screen, where Stet's look makes words and buttons larger.
import test_tabs { BrowserTab, css, wait }
import ../helpers/canvas { drawn }
import ../helpers/player { open_box, sweep }

with test_tabs

fn expect_buttons_fit(tab: BrowserTab, width: Int) {
  wait(200ms)
  slip = tab.bounding_box(css(".slip"))
  buttons = tab.bounding_boxes(css(".toolbar button"))
  expect buttons.size == 8 and 0.0 <= slip.x and slip.x + slip.width <= F64(width)
  for at, button in buttons {
    expect slip.x <= button.x and button.x + button.width <= slip.x + slip.width
    expect slip.y <= button.y and button.y + button.height <= slip.y + slip.height
    expect not buttons[..at].any(other => other.overlaps(button))
  }

  expect not tab.overflows_horizontally(css("html"))
}

test "Start over is on the slip of a tablet that's on its side, and can be tapped and undone" {
  set_time_limit(120s)
  (width, height) = each((1280, 800), (1366, 1024))
  tab = open_box("/", touch_screen: (width, height))
  sweep(tab, [7])
  expect_buttons_fit(tab, width)
  tab.tap("Start over")
  expect drawn(tab) == ".e.m / s... / .t.. / c..."
  tab.tap("Undo")
  expect drawn(tab) == ".e.m / s..m / .t.. / c..."
}

test "the eight buttons fit an upright tablet" {
  set_time_limit(120s)
  (width, height) = each((576, 864), (600, 900), (744, 1133), (768, 1024), (820, 1180))
  expect_buttons_fit(open_box("/", touch_screen: (width, height)), width)
}

test "the eight buttons fit as a tablet is turned and turned back" {
  set_time_limit(120s)
  tab = open_box("/", touch_screen: (800, 1280))
  for (width, height) in [(800, 1280), (1280, 800), (800, 1280)] {
    tab.resize(width, height)
    expect_buttons_fit(tab, width)
  }
}
