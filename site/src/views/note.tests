import test_tabs { BoundingBox, BrowserTab, css, wait }
import ../helpers/canvas { board, drawn, floor_of, shows }
import ../helpers/pinned_link { pinned_link }
import ../helpers/player {
  dead_end, note, open_box, open_first_box, open_hint, point_to, reach_hint, read_square,
  small_phone, spoken, sweep, use_tool,
}

with test_tabs

test "a hint gives its reason, marks its squares and its entry, and can be taken and undone" {
  set_time_limit(120s)
  tab = open_first_box()
  tab.click("Hint")
  expect tab.texts(css(".note p")) == [
    "Mango and the right side share 4 edges, and only 4 could still be theirs. "
      + "So the marked squares must be Mango's.",
  ]

  expect tab.texts(css(".note button")) == ["Do it for me", "Thanks"]
  expect tab.texts(css(".lit")).map(cell => cell.words().list().join(" ")) == ["1/4 3 owed"]
  wait(200ms)
  expect [0.5, 1.5, 3.5].map(y => shows(tab, 3.03, y, "#ffe45c")) == [false, true, true]
  tab.click("Do it for me")
  tab.hover(css("h1"))
  expect drawn(tab) == ".e.m / s..m / .t.m / c..m" and note(tab) == "8 squares left to fill."
  tab.click("Undo")
  expect drawn(tab) == ".e.m / s... / .t.. / c..."
}

test "a hint says how many edges could still be part of a border that's short of room" {
  set_time_limit(120s)
  expect note(open_hint("/", 2))
    == "Soot and the left side share 3 edges, and only 3 could still be theirs. "
      + "So the marked squares must be Soot's."
}

test "a hint points out a mistake first" {
  set_time_limit(120s)
  tab = open_first_box()
  sweep(tab, [3, 7, 6])
  tab.click("Hint")
  expect tab.is_visible("The marked square isn't Mango's.")
  tab.click("Do it for me")
  expect drawn(tab) == ".e.m / s..m / .t.. / c..."
}

test "a hint goes away when the box changes under it" {
  set_time_limit(120s)
  tab = open_first_box()
  sweep(tab, [5])
  tab.click("Hint")
  expect tab.is_visible("Do it for me")
  match each(0..5) {
    0 => sweep(tab, [6])
    1 => tab.click("Undo")
    2 => tab.click("Thanks")
    3 => tab.right_click(board())
    else => tab.click("Next number")
  }

  wait(200ms)
  expect not tab.is_visible("Do it for me")
}

test "a hint that only crosses cats out is followed by the next step" {
  set_time_limit(120s)
  tab = open_first_box()
  for squares in [[3, 15], [4, 0, 8], [1, 2]] { sweep(tab, squares) }
  tab.click("Hint")
  expect note(tab).starts_with("Mango and Soot refuse to touch.")
  tab.click("Do it for me")
  expect note(tab).starts_with("Soot and Tofu share 1 edge, and no more.")
}

test "a hint that's asked for in the middle of a drag takes the drag back first" {
  set_time_limit(120s)
  tab = open_first_box()
  point_to(tab, 3)
  tab.pointer_down()
  point_to(tab, 2)
  tab.press("h")
  tab.pointer_up()
  expect note(tab).starts_with("Mango and the right side share 4 edges")
  tab.click("Thanks")
  expect drawn(tab) == ".e.m / s... / .t.. / c..."
}

test "Next box passes over those that are solved" {
  set_time_limit(120s)
  tab = open_first_box()
  tab.store(
    :local,
    "too-many-cats",
    `{"solved":[{"level":"tissues","number":1},{"level":"tissues","number":2}]}`,
  )
  wait(200ms)
  tab.click("Next box")
  expect tab.address() == "/?box=tissues&number=3"
}

test "a hint tells a screen reader who is ruled out of each square, or who gets it" {
  set_time_limit(120s)
  tab = open_hint("/?box=shoebox&number=3", 4)
  expect note(tab) == "Earl and the bottom never touch. So the marked squares can't be Earl's."
  expect spoken(tab)
    == "Earl is ruled out of row 5, column 1. Earl is ruled out of row 5, column 2. "
      + "Earl is ruled out of row 5, column 4. Row 5, column 5 goes to Tofu."

  // The buttons are as near to the words as the note's gap allows.
  (words, buttons) = (tab.bounding_box(css(".note p")), tab.bounding_box(css(".note .row")))
  expect buttons.y - (words.y + words.height) == 8.0
  expect tab.bounding_box(css(".note .sr-only")).width <= 1.0
}

test "a hint tells a screen reader of both squares that it gives a cat" {
  set_time_limit(120s)
  expect spoken(open_hint("/", 2)) == "Row 1, column 1 goes to Soot. Row 3, column 1 goes to Soot."
}

test "a hint tells a screen reader where the mistake is" {
  set_time_limit(120s)
  tab = open_first_box()
  sweep(tab, [0])
  tab.click("Hint")
  expect spoken(tab) == "Row 1, column 1 isn't Mango's."
}

test "a what-if tells a screen reader what's supposed, and then each ringed cross" {
  set_time_limit(120s)
  tab = open_hint("/?box=crate&number=7", 10)
  expect spoken(tab)
    == "Suppose that row 1, column 3 were Mango's. "
      + "Mango, Soot, Tofu and Earl would be ruled out of row 1, column 4."

  tab.click("Do it for me")
  expect read_square(tab, 1, 3) == "Soot."
}

test "a what-if lights each entry that it cites, and no other" {
  set_time_limit(120s)
  tab = open_hint("/?box=crate&number=7", 10)

  // Mango with Soot has a cell in each of their rows.
  for cell in ["mango-2", "soot-1", "soot-6"] { expect tab.count(css("#place-{cell}.lit")) == 1 }
  expect tab.count(css(".lit")) == 3
}

// The canvas of a square box, without the flaps above and below its floor.
fn squares_of(tab: BrowserTab) -> BoundingBox {
  (canvas, flap) = (tab.bounding_box(board()), floor_of(tab).top)
  BoundingBox { ..canvas, y: canvas.y + flap, height: canvas.height - 2.0 * flap }
}

// The squares, the table, the tools and the note are each wholly below the last, in the window.
fn expect_all_in_view(tab: BrowserTab) {
  wait(200ms)
  var bottom = 0.0
  for part in [squares_of(tab)]
      + tab.bounding_boxes(css(".contacts, .toolbar, .note p, .note .row")) {
    expect bottom <= part.y and 0.0 <= part.x and part.x + part.width <= 375.0
    bottom = part.y + part.height
  }

  expect bottom <= 667.0 and not tab.overflows_horizontally(css("html, .note"))
}

// The second of these is the longest hint in the first 2,000 crates.
test "a small phone shows a what-if, and then its trial, along with the box and the table" {
  set_time_limit(120s)
  (number, hint, is_scrolled) = each((7, 10, false), (693, 8, true))
  tab = open_box("/?box=crate&number={number}", touch_screen: small_phone)
  reach_hint(tab, hint)
  expect tab.texts(css(".note button")) == ["Do it for me", "Let me try it", "Thanks"]
  expect_all_in_view(tab)
  expect (tab.bounding_box(css("html")).y < 0.0) == is_scrolled

  // The box doesn't move under a finger that puts the hint away.
  before = tab.bounding_box(board())
  (x, y) = floor_of(tab, columns: 6, rows: 6).pixel(5.5, 5.5)
  tab.finger_down(board(), x, y)
  expect not tab.is_visible("Thanks") and tab.bounding_box(board()) == before
  tab.cancel_touch()

  for target in ["Hint", "Let me try it"] { tab.click(target) }
  expect_all_in_view(tab)
}

test "a small phone copies a link at a tap, and what it says of that covers none of a trial" {
  set_time_limit(120s)
  tab = open_box("/", touch_screen: small_phone)
  use_tool(tab, "Paint", :soot, 0)
  use_tool(tab, "Suppose", :earl, 5)
  tab.tap("Copy a link with my marks")
  expect_all_in_view(tab)
  expect tab.is_visible("Link copied. Your trial was left out.")
  (buttons, words) = (tab.bounding_box(css(".note .row")), tab.bounding_box(css(".share small")))
  expect buttons.y + buttons.height <= words.y and words.y + words.height <= 667.0
}

test "a phone on its side shows all that's said of a link, as it's opened and copied" {
  set_time_limit(120s)
  tab = open_box("/", touch_screen: small_phone)
  tab.resize(800, 380)
  tab.visit(pinned_link)
  expect_in_window(tab, css(".link-news"), 380.0)
  use_tool(tab, "Suppose", :earl, 5)
  tab.tap("Copy a link with my marks")
  expect_in_window(tab, css(".share small"), 380.0)
}

// A scroll ends on a whole pixel.
fn expect_in_window(tab: BrowserTab, target: Str, height: F64) {
  wait(200ms)
  part = tab.bounding_box(target)
  expect 0.0 <= part.y and part.height > 0.0 and (part.y + part.height).round() <= height
}

test "a small phone shows a trial under the word that a link couldn't be read" {
  set_time_limit(120s)
  tab = open_box("/", touch_screen: small_phone)
  use_tool(tab, "Suppose", :earl, 5)
  tab.visit("/?box=tissues&number=1&marks=40")
  expect_all_in_view(tab)
  expect note(tab) == "The link's marks couldn't be read." and tab.is_visible("Take it back")
}

test "a small phone shows a dead end along with the box and the table, without scrolling" {
  set_time_limit(120s)
  tab = open_box("/", touch_screen: small_phone)
  before = tab.bounding_box(board())
  use_tool(tab, "Suppose", :tofu, 6)
  sweep(tab, [7])
  expect dead_end(tab) is not none and tab.bounding_box(board()) == before
  expect_all_in_view(tab)
  use_tool(tab, "Suppose", :tofu, 0)
  expect_all_in_view(tab)
}

test "a phone on its side shows what's said of a link, and the win" {
  set_time_limit(120s)
  (width, height) = each((667, 375), (640, 360), (568, 320), (844, 390))
  tab = open_box(pinned_link[..pinned_link.size - 1], touch_screen: (width, height))
  expect_in_window(tab, css("p", text: "The link's marks couldn't be read."), F64(height))
  tab.visit(pinned_link)
  expect_in_window(tab, css("p", text: "These marks came from a link."), F64(height))

  // Soot already has the corner.
  for squares in [[3, 11, 15], [4, 8], [1, 2], [1, 5, 6], [9, 10, 14], [12, 13]] {
    sweep(tab, squares)
  }

  for target in [css("h2", text: "They fit!"), "Next box"] {
    expect_in_window(tab, target, F64(height))
  }
}

// The squares, the table, the tools and the note are all in the window, and none covers another.
fn expect_side_by_side(tab: BrowserTab, width: Int, height: Int) {
  wait(200ms)
  parts = [squares_of(tab)] + tab.bounding_boxes(css(".contacts, .toolbar, .note p, .note button"))
  for at, part in parts {
    expect 0.0 <= part.x and part.x + part.width <= F64(width)
    expect 0.0 <= part.y and part.y + part.height <= F64(height)
    expect not parts[..at].any(other => other.overlaps(part))
  }
}

test "a phone on its side shows a what-if, its trial or a refusal, along with the box and the table" {
  set_time_limit(120s)
  (width, height) = each((667, 375), (844, 390))
  tab = open_box("/?box=crate&number=7", touch_screen: (width, height))
  reach_hint(tab, 10)
  expect tab.texts(css(".note button")) == ["Do it for me", "Let me try it", "Thanks"]
  expect_side_by_side(tab, width, height)
  tab.click("Let me try it")
  expect tab.texts(css(".note button")) == ["Keep it", "Take it back", "It can't be"]
  expect_side_by_side(tab, width, height)

  tab.visit("/?box=tissues&number=1")
  wait(200ms)
  use_tool(tab, "Suppose", :mango, 4)
  expect note(tab) == "Row 2, column 1 is already taken by Soot."
  expect_side_by_side(tab, width, height)
}

test "a tablet shows a what-if, and then its trial, along with the box and the table" {
  set_time_limit(120s)
  (width, height) = each((600, 900), (768, 1024), (1280, 800))
  tab = open_box("/?box=crate&number=7", touch_screen: (width, height))
  reach_hint(tab, 10)
  expect tab.texts(css(".note button")) == ["Do it for me", "Let me try it", "Thanks"]
  expect_side_by_side(tab, width, height)
  tab.click("Let me try it")
  expect note(tab) == "Supposing Mango at row 1, column 3."
  expect tab.texts(css(".note button")) == ["Keep it", "Take it back", "It can't be"]
  expect_side_by_side(tab, width, height)
}
