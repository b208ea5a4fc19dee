// Two tabs that play at the same time. links.tests has those in which one opens a link.
import test_tabs { css, wait }
import ./helpers/canvas { board, drawn }
import ./helpers/player {
  is_in_trial, note, open_box, open_first_box, open_label, point_to, solve_first_box, sweep,
  use_tool,
}

with test_tabs

test "two tabs share a box's paint, and leave each other's boxes alone" {
  set_time_limit(120s)
  (first, second, other) = (open_first_box(), open_first_box(), open_box("/?box=tissues&number=2"))
  sweep(first, [3, 15])
  wait(200ms)
  sweep(second, [4, 0])
  sweep(other, [2, 0])
  expect drawn(first) == "se.m / s..m / .t.m / c..m" and first.is_disabled("Undo")
  expect second.is_enabled("Undo") and open_label(second) == "Tissue box No. 1"
  other.reload()
  expect drawn(other) == "mmmc / .t.. / ...s / .e.."
}

test "a move that couldn't be saved gives way to another tab's later one in the same box" {
  set_time_limit(120s)
  (first, second) = (open_first_box(), open_first_box())
  first.set_storage_full(true)
  sweep(first, [3, 15])
  first.set_storage_full(false)
  sweep(second, [4, 0])
  expect drawn(first) == "se.m / s... / .t.. / c..." and drawn(second) == drawn(first)
}

test "two tabs in the middle of strokes in different boxes both keep them" {
  set_time_limit(120s)
  (first, other) = (open_first_box(), open_box("/?box=tissues&number=2"))
  point_to(first, 3)
  first.pointer_down()
  point_to(other, 2)
  other.pointer_down()
  point_to(first, 7)
  point_to(other, 0)
  other.pointer_up()
  wait(200ms)
  point_to(first, 15)
  first.pointer_up()
  wait(200ms)
  first.reload()
  other.reload()
  expect drawn(first) == ".e.m / s..m / .t.m / c..m" and drawn(other) == "mmmc / .t.. / ...s / .e.."
}

test "neither a stroke nor a hint that's under way erases another tab's work in the same box" {
  set_time_limit(120s)
  (first, second) = (open_first_box(), open_first_box())
  is_stroke = each(true, false)
  if is_stroke {
    point_to(first, 3)
    first.pointer_down()
    point_to(first, 7)
  } else {
    first.click("Hint")
    expect first.is_visible("Do it for me")
  }

  sweep(second, [4, 0])
  wait(200ms)
  if is_stroke { first.pointer_up() }
  expect not first.is_visible("Do it for me")
  expect drawn(first) == "se.m / s... / .t.. / c..." and drawn(second) == drawn(first)
}

test "a box that's solved in one tab is solved in the other, and the winner can still undo" {
  set_time_limit(120s)
  (first, second) = (open_first_box(), open_first_box())
  solve_first_box(first)
  wait(200ms)
  expect note(second) == "They fit!"

  // This saves which box is the latest, and the first tab hears of it.
  second.click("Next box")
  wait(200ms)
  expect note(first) == "They fit!" and first.is_enabled("Undo")
}

test "a tap still paints the chosen cat after another tab has played the box" {
  set_time_limit(120s)
  (first, second) = (open_first_box(), open_first_box())
  first.click("Soot")
  sweep(second, [3, 15])
  wait(200ms)
  sweep(first, [0])
  expect drawn(first) == "se.m / s..m / .t.m / c..m"
}

test "another tab's move changes this one's paint, and none of its choices" {
  set_time_limit(120s)
  (first, second) = (open_first_box(), open_first_box())
  (cat, tool) = each(("Tofu", "Paint"), ("Earl", "Rule out"), ("Cocoa", "Erase"))
  first.click(cat)
  first.click(tool)
  first.press_in(board(), "down")
  choices = css("[aria-pressed=true], #cursor")
  before = first.texts(choices)
  for squares in [[3, 15], [4, 0]] {
    sweep(second, squares)
    expect drawn(first) == drawn(second) and first.texts(choices) == before
  }
}

test "keeping a trial changes no mark, and is still saved and heard in the middle of a stroke" {
  set_time_limit(120s)
  (first, second) = (open_first_box(), open_first_box())
  second.click("Hint")
  use_tool(first, "Suppose", :earl, 5)
  expect is_in_trial(second) and second.count(css(".lit")) == 0

  point_to(second, 3)
  second.pointer_down()
  point_to(second, 7)
  first.click("Keep it")
  wait(200ms)
  second.pointer_up()
  first.reload()
  for tab in [first, second] {
    expect not is_in_trial(tab) and drawn(tab) == ".e.m / se.. / .t.. / c..."
  }
}
