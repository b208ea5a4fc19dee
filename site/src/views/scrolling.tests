// That the box stays still under a finger, and what the page says is in view. test/taps.py and
// test/in_view.py try more screens, and large text.
import test_tabs { BoundingBox, BrowserTab, css, wait }
import ../helpers/canvas { board, floor_of, middle }
import ../helpers/pinned_link { pinned_link }
import ../helpers/player {
  dead_end, note, open_box, open_first_box, reach_hint, small_phone, solve_first_box, sweep,
  tool_in_hand, use_tool,
}
import ../helpers/saves { saved_work }
import ../play/marks { Mark }

with test_tabs

// How far something is below the title, which a scroll doesn't change.
fn depth_of(tab: BrowserTab, target: Str) -> F64 {
  tab.bounding_box(target).y - tab.bounding_box(css("h1")).y
}

test "the box stays under the finger on a phone that's on its side" {
  set_time_limit(120s)
  tab = open_first_box()
  tab.resize(844, 390)
  (x, y) = middle(tab, 2)
  before = depth_of(tab, board())
  tab.finger_down(board(), x, y)
  expect depth_of(tab, board()) == before
}

test "neither the box nor the table moves when the note changes, in any window" {
  set_time_limit(120s)
  tab = open_first_box()
  (width, height) = each((390, 760), (740, 360), (760, 700), (1024, 600), (1280, 800))
  tab.resize(width, height)
  before = (depth_of(tab, board()), depth_of(tab, css(".contacts")))
  for step in 0..4 {
    match step {
      0 => tab.hover(css(".row-mango > :nth-child(3)"))
      1 => tab.press("h")
      2 => sweep(tab, [3, 7])
      else => solve_first_box(tab)
    }

    expect (depth_of(tab, board()), depth_of(tab, css(".contacts"))) == before
  }
}

const crate = "/?box=crate&number=7"

fn chosen_cat(tab: BrowserTab) -> Text { tab.texts(css(".chosen th")).join("") }

fn scroll_to_top(tab: BrowserTab) { tab.scroll_by(css(".note"), 0.0, -2000.0) }

test "a tap with Suppose starts a trial, and presses no button that the page then moves under it" {
  set_time_limit(120s)
  (width, height, row, column, across) = each(
    (320, 454, 5, 1, 0.5),
    (320, 480, 6, 1, 0.5),
    (320, 454, 4, 2, 0.5),
    (768, 1024, 6, 1, 0.1),
  )

  tab = open_box(crate, touch_screen: (width, height))
  reach_hint(tab, 10)
  for target in ["Thanks", "Tofu", "Suppose"] { tab.click(target) }
  before = saved_work(tab, "crate-7") else panic("nothing is saved")
  expect before.marks.count(mark => mark != Mark {}) == 19

  scroll_to_top(tab)
  (x, y) = floor_of(tab, columns: 6, rows: 6).pixel(F64(column - 1) + across, F64(row) - 0.5)
  tab.finger_down(board(), x, y)
  tab.finger_up()
  wait(200ms)
  expect note(tab) == "Supposing Tofu at row {row}, column {column}."
  expect (chosen_cat(tab), tool_in_hand(tab)) == ("Tofu", "Paint") and tab.is_focused(board())

  tab.reload()
  wait(200ms)
  tab.click("Take it back")
  expect saved_work(tab, "crate-7") == before
}

// The canvas of a square box, without the flaps above and below its floor.
fn squares_of(tab: BrowserTab) -> BoundingBox {
  (canvas, flap) = (tab.bounding_box(board()), floor_of(tab).top)
  BoundingBox { ..canvas, y: canvas.y + flap, height: canvas.height - 2.0 * flap }
}

// The squares, the table, the tools and the note are each wholly below the last, in the window.
fn expect_all_in_view(tab: BrowserTab) {
  wait(200ms)
  var bottom = 0.0
  for part in [squares_of(tab)]
      + tab.bounding_boxes(css(".contacts, .toolbar, .note p, .note .row")) {
    expect bottom <= part.y and 0.0 <= part.x and part.x + part.width <= 375.0
    bottom = part.y + part.height
  }

  expect bottom <= 667.0 and not tab.overflows_horizontally(css("html, .note"))
}

// The squares, the table, the tools and the note are all in the window, and none covers another.
fn expect_side_by_side(tab: BrowserTab, width: Int, height: Int) {
  wait(200ms)
  parts = [squares_of(tab)] + tab.bounding_boxes(css(".contacts, .toolbar, .note p, .note button"))
  for at, part in parts {
    expect 0.0 <= part.x and part.x + part.width <= F64(width)
    expect 0.0 <= part.y and part.y + part.height <= F64(height)
    expect not parts[..at].any(other => other.overlaps(part))
  }
}

// A scroll ends on a whole pixel.
fn expect_in_window(tab: BrowserTab, target: Str, height: F64) {
  wait(200ms)
  part = tab.bounding_box(target)
  expect 0.0 <= part.y and part.height > 0.0 and (part.y + part.height).round() <= height
}

// The second of these is the longest hint in the first 2,000 crates.
test "a small phone shows a what-if, and then its trial, along with the box and the table" {
  set_time_limit(120s)
  (number, hint, is_scrolled) = each((7, 10, false), (693, 8, true))
  tab = open_box("/?box=crate&number={number}", touch_screen: small_phone)
  reach_hint(tab, hint)
  expect tab.texts(css(".note button")) == ["Do it for me", "Let me try it", "Thanks"]
  expect_all_in_view(tab)
  expect (tab.bounding_box(css("html")).y < 0.0) == is_scrolled

  // The box doesn't move under a finger that puts the hint away.
  before = tab.bounding_box(board())
  (x, y) = floor_of(tab, columns: 6, rows: 6).pixel(5.5, 5.5)
  tab.finger_down(board(), x, y)
  expect not tab.is_visible("Thanks") and tab.bounding_box(board()) == before
  tab.cancel_touch()

  for target in ["Hint", "Let me try it"] { tab.click(target) }
  expect_all_in_view(tab)
}

test "a small phone copies a link at a tap, and what it says of that covers none of a trial" {
  set_time_limit(120s)
  tab = open_box("/", touch_screen: small_phone)
  use_tool(tab, "Paint", :soot, 0)
  use_tool(tab, "Suppose", :earl, 5)
  tab.tap("Copy a link with my marks")
  expect_all_in_view(tab)
  expect tab.is_visible("Link copied. Your trial was left out.")
  (buttons, words) = (tab.bounding_box(css(".note .row")), tab.bounding_box(css(".share small")))
  expect buttons.y + buttons.height <= words.y and words.y + words.height <= 667.0
}

test "a small phone shows a trial under the word that a link couldn't be read" {
  set_time_limit(120s)
  tab = open_box("/", touch_screen: small_phone)
  use_tool(tab, "Suppose", :earl, 5)
  tab.visit("/?box=tissues&number=1&marks=40")
  expect_all_in_view(tab)
  expect note(tab) == "The link's marks couldn't be read." and tab.is_visible("Take it back")
}

test "a small phone shows a dead end along with the box and the table, without scrolling" {
  set_time_limit(120s)
  tab = open_box("/", touch_screen: small_phone)
  before = tab.bounding_box(board())
  use_tool(tab, "Suppose", :tofu, 6)
  sweep(tab, [7])
  expect dead_end(tab) is not none and tab.bounding_box(board()) == before
  expect_all_in_view(tab)
  use_tool(tab, "Suppose", :tofu, 0)
  expect_all_in_view(tab)
}

test "a phone on its side shows all that's said of a link, as it's opened and copied" {
  set_time_limit(120s)
  tab = open_box("/", touch_screen: small_phone)
  tab.resize(800, 380)
  tab.visit(pinned_link)
  expect_in_window(tab, css(".link-news"), 380.0)
  use_tool(tab, "Suppose", :earl, 5)
  tab.tap("Copy a link with my marks")
  expect_in_window(tab, css(".share small"), 380.0)
}

test "a phone on its side shows what's said of a link, and the win" {
  set_time_limit(120s)
  (width, height) = each((667, 375), (640, 360), (568, 320), (844, 390))
  tab = open_box(pinned_link[..pinned_link.size - 1], touch_screen: (width, height))
  expect_in_window(tab, css("p", text: "The link's marks couldn't be read."), F64(height))
  tab.visit(pinned_link)
  expect_in_window(tab, css("p", text: "These marks came from a link."), F64(height))

  // Soot already has the corner.
  for squares in [[3, 11, 15], [4, 8], [1, 2], [1, 5, 6], [9, 10, 14], [12, 13]] {
    sweep(tab, squares)
  }

  for target in [css("h2", text: "They fit!"), "Next box"] {
    expect_in_window(tab, target, F64(height))
  }
}

test "a phone on its side shows a what-if, its trial or a refusal, along with the box and the table" {
  set_time_limit(120s)
  (width, height) = each((667, 375), (844, 390))
  tab = open_box("/?box=crate&number=7", touch_screen: (width, height))
  reach_hint(tab, 10)
  expect tab.texts(css(".note button")) == ["Do it for me", "Let me try it", "Thanks"]
  expect_side_by_side(tab, width, height)
  tab.click("Let me try it")
  expect tab.texts(css(".note button")) == ["Keep it", "Take it back", "It can't be"]
  expect_side_by_side(tab, width, height)

  tab.visit("/?box=tissues&number=1")
  wait(200ms)
  use_tool(tab, "Suppose", :mango, 4)
  expect note(tab) == "Row 2, column 1 is already taken by Soot."
  expect_side_by_side(tab, width, height)
}

test "a tablet shows a what-if, and then its trial, along with the box and the table" {
  set_time_limit(120s)
  (width, height) = each((600, 900), (768, 1024), (1280, 800))
  tab = open_box("/?box=crate&number=7", touch_screen: (width, height))
  reach_hint(tab, 10)
  expect tab.texts(css(".note button")) == ["Do it for me", "Let me try it", "Thanks"]
  expect_side_by_side(tab, width, height)
  tab.click("Let me try it")
  expect note(tab) == "Supposing Mango at row 1, column 3."
  expect tab.texts(css(".note button")) == ["Keep it", "Take it back", "It can't be"]
  expect_side_by_side(tab, width, height)
}
