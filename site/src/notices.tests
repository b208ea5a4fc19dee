// What the note says when there's more than one thing to say, and when each of them goes.
import test_tabs { BrowserTab, css, wait }
import ./helpers/canvas { board }
import ./helpers/pinned_link { pinned_link }
import ./helpers/player {
  link_news, lit_cells, note, open_box, open_first_box, solve_first_box, sweep, use_tool,
}

with test_tabs

const entry_words = "Mango and the right side share 4 edges: 1 made, 3 owed."
const came_from_a_link = "These marks came from a link."

fn point_at_entry(tab: BrowserTab) { tab.hover(css("#place-mango-7")) }
fn point_away(tab: BrowserTab) { tab.hover(css("h1")) }

// The note's heading and paragraphs, without its small print or its buttons.
fn lines(tab: BrowserTab) -> List<Text> {
  wait(200ms)
  tab.texts(css(".note > :is(h2, p)"))
}

fn is_welcoming(tab: BrowserTab) -> Bool { note(tab).starts_with("Drag out from a face") }

test "a refusal waits behind an entry that's pointed at, and goes with a new tool or cat" {
  set_time_limit(120s)
  refusal = "Row 2, column 1 is already taken by Soot."
  tab = open_first_box()
  tab.click("Suppose")
  sweep(tab, [4])
  expect lines(tab) == [refusal]
  point_at_entry(tab)
  expect lines(tab) == [entry_words]
  point_away(tab)
  expect lines(tab) == [refusal]
  tab.click("Paint")
  expect is_welcoming(tab)

  tab.click("Suppose")
  sweep(tab, [4])
  expect lines(tab) == [refusal]
  tab.click("Tofu")
  expect is_welcoming(tab)
}

test "a hint outlasts pointing and a new tool or cat, and a refusal replaces it for good" {
  set_time_limit(120s)
  tab = open_first_box()
  tab.click("Hint")
  hint = lines(tab)
  expect hint[0].starts_with("Mango and the right side share 4 edges, and only 4 could still be")
  tab.hover(css("#place-soot-9"))
  expect lit_cells(tab) == ["mango-7", "soot-9"] and lines(tab) == hint
  point_away(tab)
  for target in ["Tofu", "Suppose"] { tab.click(target) }
  expect lines(tab) == hint

  sweep(tab, [4])
  expect lines(tab) == ["Row 2, column 1 is already taken by Soot."] and lit_cells(tab).is_empty()
  tab.click("Paint")
  expect is_welcoming(tab)
}

test "the word about a link stays above a refusal or an entry, and goes with a move" {
  set_time_limit(120s)
  tab = open_box(pinned_link)
  for target in ["Mango", "Suppose"] { tab.click(target) }
  expect note(tab) == came_from_a_link
  sweep(tab, [0])
  expect lines(tab) == [came_from_a_link, "Row 1, column 1 is already taken by Soot."]
  point_at_entry(tab)
  expect lines(tab) == [came_from_a_link, entry_words]
  use_tool(tab, "Paint", :mango, 7)
  expect lines(tab) == ["9 squares left to fill."]
}

test "in a trial, a dead end comes before an entry, and a refusal takes only the first line" {
  set_time_limit(120s)
  supposing = "Supposing Earl at row 2, column 2."
  too_long = "Dead end: Mango and Soot have 1 edge where the entry is 0."
  tab = open_first_box()
  use_tool(tab, "Suppose", :earl, 5)
  point_at_entry(tab)
  expect lines(tab) == [supposing, entry_words]
  use_tool(tab, "Paint", :mango, 8)
  expect lines(tab) == [supposing, too_long]
  point_at_entry(tab)
  expect lit_cells(tab) == ["mango-2", "mango-7", "soot-1"] and lines(tab) == [supposing, too_long]

  point_away(tab)
  tab.click("Suppose")
  sweep(tab, [7])
  expect lines(tab) == ["One trial at a time, so end this one first.", too_long]
}

test "a refusal by the keys takes the note from an entry that the mouse is resting on" {
  set_time_limit(120s)
  tab = open_first_box()
  tab.press_in(board(), "down")
  tab.press("s")
  point_at_entry(tab)
  expect lines(tab) == [entry_words] and lit_cells(tab) == ["mango-7"]
  tab.press("space")
  expect lines(tab) == ["Row 1, column 4 is already taken by Mango."] and lit_cells(tab).is_empty()
}

test "a link that can't be read is reported above a win, whose own link has no marks" {
  set_time_limit(120s)
  tab = open_first_box()
  solve_first_box(tab)
  tab.visit(pinned_link[..pinned_link.size - 1])
  expect lines(tab)[..2] == ["The link's marks couldn't be read.", "They fit!"]
  expect tab.count(css("dialog")) == 0 and tab.texts(css(".box-number")) == ["No. 1 ✓"]
  tab.click("Copy a link to this box")
  expect (tab.copied() else "").ends_with("/?box=tissues&number=1")
  expect tab.is_visible("Copied. Whoever opens it gets the same box, unsolved.")
}

test "the word about a link goes with a hint, another box or another tab's move" {
  set_time_limit(120s)
  tab = open_box(pinned_link)
  expect link_news(tab) == came_from_a_link
  match each("hint", "box", "tab") {
    "hint" => tab.click("Hint")
    "box" => tab.click("Next number")
    else => sweep(open_first_box(), [5])
  }

  expect link_news(tab) is none
}
