// Addresses and links with marks, as they're opened. views/share.tests copies them.
import test_tabs { BrowserTab, css, wait }
import ./helpers/canvas { drawn }
import ./helpers/pinned_link { pinned_link, pinned_marks }
import ./helpers/player {
  is_in_trial, link_news, open_box, open_first_box, open_label, read_square, solve_first_box, sweep,
  use_tool,
}
import ./helpers/saves { saved_work }
import ./play/work { Work }

with test_tabs

const plain = "/?box=tissues&number=1"
const blank_box = ".e.m / s... / .t.. / c..."
const linked_box = "se.m / s... / .t.. / c..."

const came_from_a_link = "These marks came from a link."
const unreadable = "The link's marks couldn't be read."
const no_such_box = "The link's box couldn't be read."

fn is_asking(tab: BrowserTab) -> Bool {
  wait(200ms)
  tab.is_visible("Use the link's marks?")
}

test "a link's marks are saved like any others, and never come back over later moves" {
  set_time_limit(120s)
  tab = open_box(pinned_link)
  expect link_news(tab) == came_from_a_link and tab.address() == plain and not is_asking(tab)
  expect drawn(open_first_box()) == linked_box

  use_tool(tab, "Erase", :soot, 0)
  expect link_news(tab) is none
  tab.click("Next number")
  tab.back()
  expect drawn(tab) == blank_box and not is_asking(tab)
  tab.reload()
  expect drawn(tab) == blank_box and not is_asking(tab) and link_news(tab) is none
  expect read_square(tab, 3, 1) == "bare, not Tofu, not Earl."
}

test "a trial takes a link's marks for earlier ones" {
  set_time_limit(120s)
  tab = open_box(pinned_link)
  use_tool(tab, "Suppose", :tofu, 8)
  expect tab.is_visible("Tofu is already crossed out of row 3, column 1.")
  sweep(tab, [10])
  expect read_square(tab, 1, 1) == "Soot, from before the trial."
  tab.click("Take it back")
  expect drawn(tab) == linked_box
}

test "a link that's cut short gives a blank box, and says so" {
  set_time_limit(120s)
  tab = open_box(
    pinned_link[..pinned_link.size - each(1, 2, 8, pinned_marks.size, pinned_marks.size + 1)]
  )
  expect link_news(tab) == unreadable and tab.address() == plain
  expect drawn(tab) == blank_box and tab.is_disabled("Start over") and tab.is_disabled("Undo")
}

test "marks that don't fit the address's box aren't used in it, or in the one that was open last" {
  set_time_limit(120s)
  tab = open_box("/?box=parcel&number=3")
  (box, opened, news) = each(
    ("box=tissues&number=2", "box=tissues&number=2", unreadable),
    ("box=crate&number=1", "box=crate&number=1", unreadable),
    ("box=bathtub", "box=parcel&number=3", "{no_such_box} {unreadable}"),
  )

  tab.visit("/?{box}&marks={pinned_marks}")
  expect link_news(tab) == news and tab.address() == "/?{opened}"
  expect tab.is_disabled("Start over")
}

// The first box, with some kind of work in it.
fn open_own(work: Str) -> BrowserTab {
  tab = open_first_box()
  match work {
    "paint" => sweep(tab, [3, 15])
    "a cross" => use_tool(tab, "Rule out", :soot, 5)
    "a trial" => use_tool(tab, "Suppose", :earl, 5)
    else => solve_first_box(tab)
  }

  tab
}

fn saved(tab: BrowserTab) -> List<(Text, Text?)> {
  wait(200ms)
  tab.stored_keys(:unsent).sorted().map(key => (key, tab.stored(:unsent, key)))
}

// This goes by the table, since a solved box's tails swing over the squares.
fn work_shown(tab: BrowserTab) -> (Bool, List<Text>) {
  (is_in_trial(tab), tab.texts(css(".entry")))
}

test "a link that's refused or can't be read leaves the opener's own work as it was" {
  set_time_limit(120s)
  tab = open_own(each("paint", "a cross", "a trial", "a win"))
  before = (saved(tab), work_shown(tab))
  for answer in ["Keep mine", "escape"] {
    tab.visit(pinned_link)
    expect is_asking(tab) and saved(tab) == before.0
    if answer == "escape" { tab.press(answer) } else { tab.click(answer) }
    expect not is_asking(tab) and link_news(tab) is none and tab.address() == plain
    expect (saved(tab), work_shown(tab)) == before
  }

  tab.visit(pinned_link[..pinned_link.size - 1])
  expect not is_asking(tab)
    and link_news(tab) == unreadable
    and (saved(tab), work_shown(tab)) == before
}

test "a link that's accepted replaces the opener's work as one step to undo, and costs no tick" {
  set_time_limit(120s)
  (work, warning) = each(
    ("paint", "They would replace your own marks in this box."),
    ("a trial", "They would replace your own marks and your trial in this box."),
    ("a win", "They would replace your answer, and you'd keep its tick."),
  )

  tab = open_own(work)
  before = work_shown(tab)
  tab.visit(pinned_link)

  // The question isn't lost to a reload.
  tab.reload()
  expect is_asking(tab) and tab.has_text(css("dialog"), warning)
  tab.click("Use the link's")
  expect drawn(tab) == linked_box and link_news(tab) == came_from_a_link and tab.address() == plain
  expect not is_in_trial(tab)
  expect tab.texts(css(".box-number")) == [if work == "a win" { "No. 1 ✓" } else { "No. 1" }]

  tab.click("Undo")
  tab.reload()
  expect work_shown(tab) == before
}

test "a link that's opened twice has nothing to ask" {
  set_time_limit(120s)
  tab = open_box(pinned_link)
  tab.visit(pinned_link)
  expect not is_asking(tab) and link_news(tab) == came_from_a_link and drawn(tab) == linked_box
}

test "a move that another tab makes during the question is kept, or comes back with Undo" {
  set_time_limit(120s)
  first = open_own("paint")
  second = open_box(pinned_link)
  sweep(first, [9, 10])
  expect is_asking(second)
  if each(true, false) {
    second.click("Use the link's")
    expect drawn(first) == linked_box
    second.click("Undo")
  } else {
    second.click("Keep mine")
  }

  for tab in [first, second] { expect drawn(tab) == ".e.m / s..m / .ttm / c..m" }
}

test "Undo still brings the opener's marks back after a move in another tab" {
  set_time_limit(120s)
  first = open_first_box()
  for square in [7, 11, 15] { sweep(first, [square]) }
  own = saved_work(first, "tissues-1")
  second = open_box(pinned_link)
  second.click("Use the link's")
  wait(200ms)
  sweep(first, [2])
  wait(200ms)

  for _ in 0..2 { second.click("Undo") }
  expect drawn(second) == ".e.m / s..m / .t.m / c..m" and saved_work(second, "tissues-1") == own
  for _ in 0..2 { second.click("Redo") }
  expect drawn(second) == "semm / s... / .t.. / c..."
  expect read_square(second, 3, 1) == "bare, not Tofu, not Earl."
}

fn play_elsewhere(tab: BrowserTab, move: Str) {
  wait(200ms)
  match move {
    "paint" => use_tool(tab, "Paint", :cocoa, 2)
    "a cross" => use_tool(tab, "Rule out", :soot, 6)
    "a trial" => use_tool(tab, "Suppose", :earl, 5)
    "a hint" => for target in ["Hint", "Do it for me"] { tab.click(target) }
    "a link" => {
      tab.visit(pinned_link)
      if is_asking(tab) { tab.click("Use the link's") }
    }
    "a win" => {
      tab.click("Paint")
      solve_first_box(tab)
    }
    else => tab.click(move)
  }

  wait(200ms)
}

// Presses Undo until some work is back, and returns how many presses that took.
fn undo_to(tab: BrowserTab, wanted: Work?) -> Int {
  var presses = 0
  while saved_work(tab, "tissues-1") != wanted {
    expect tab.is_enabled("Undo")
    tab.press("ctrl+z")
    presses += 1
  }

  presses
}

// These are the two ways to give up a box's work on the word that Undo can bring it back.
test "whatever another tab plays, Undo reaches the work that was given up, and Redo returns" {
  set_time_limit(240s)
  (work, is_link) = each(("paint", true), ("a trial", true), ("paint", false))
  other = open_own(work)
  own = saved_work(other, "tissues-1")
  tab = open_box(if is_link { pinned_link } else { plain })
  tab.click(if is_link { "Use the link's" } else { "Start over" })

  for moves in ["paint,a cross,Undo", "a trial,Keep it,a hint,a link", "Start over,a win"] {
    for move in moves.split(',') { play_elsewhere(other, move) }
    before = work_shown(tab)
    expect before == work_shown(other)
    for _ in 0..undo_to(tab, own) { tab.press("ctrl+shift+z") }
    expect work_shown(tab) == before and work_shown(other) == before
  }

  // Once it's back, it isn't lost to the other tab's next move either.
  _ = undo_to(tab, own)
  play_elsewhere(other, "Start over")
  expect undo_to(tab, own) == 1
}

test "a link whose box can't be read says so, and opens the last box with its marks" {
  set_time_limit(120s)
  tab = open_box(
    each(
      "/?box=crate&number=7.",
      "/?box=crate&number=7)",
      "/?box=crat&number=7",
      "/?box=crate&number=100000",
    )
  )
  expect link_news(tab) == no_such_box and tab.address() == plain

  tab.visit("/?box=shoebox&number=3")
  wait(200ms)
  for target in ["Hint", "Do it for me"] { tab.click(target) }
  before = (saved(tab), work_shown(tab))
  tab.visit("/?box=crate&number=7.")
  expect link_news(tab) == no_such_box and tab.address() == "/?box=shoebox&number=3"
  expect (saved(tab), work_shown(tab)) == before
}

test "an address that names a box, just a size or nothing has no warning" {
  set_time_limit(120s)
  (address, opened) = each(
    ("/", "Tissue box No. 1"),
    ("/?box=crate", "Crate No. 1"),
    ("/?box=crate&number=7&from=chat", "Crate No. 7"),
  )

  tab = open_box(address)
  expect link_news(tab) is none and open_label(tab) == opened
}

// Marks for the box that opens instead would fit it, so using them would be a guess at the box.
test "whatever becomes of a link's size or number, it opens that box, or says so and changes nothing" {
  set_time_limit(240s)
  tab = open_own("paint")
  before = (saved(tab), work_shown(tab))
  sizes = ["", "tissue", "Tissues", "tissues.", "tissues%20", "%", "4"]
  numbers = ["", "0", "-1", "1.", "1.0", "1,", "1%", "%FF", "one", "99999999999999999999"]
  queries = sizes.map(size => "box={size}&number=1")
    + numbers.map(number => "box=tissues&number={number}")
    + ["box", "box=tissues&number", "number=1.", "number=2", "box=tissuesnumber=2"]

  (ending, news) = each(("", no_such_box), ("&marks={pinned_marks}", "{no_such_box} {unreadable}"))
  for query in queries {
    tab.visit("/?{query}{ending}")
    expect link_news(tab) == news and not is_asking(tab) and tab.address() == plain
    expect (saved(tab), work_shown(tab)) == before
  }
}

test "an address that names no box opens the first" {
  tab = open_box(each("/?box=bathtub", "/?box=crate&number=0", "/?box=crate&number=1e9"))
  expect open_label(tab) == "Tissue box No. 1" and tab.address() == "/?box=tissues&number=1"
}
