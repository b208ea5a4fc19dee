// Hints, as they're given on the page.
import test_tabs { css, wait }
import ./helpers/canvas { board, drawn, shows }
import ./helpers/player { note, open_first_box, open_hint, point_to, read_square, spoken, sweep }

with test_tabs

test "a hint gives its reason, marks its squares and its entry, and can be taken and undone" {
  set_time_limit(120s)
  tab = open_first_box()
  tab.click("Hint")
  expect tab.texts(css(".note p")) == [
    "Mango and the right side share 4 edges, and only 4 could still be theirs. "
      + "So the marked squares must be Mango's.",
  ]

  expect tab.texts(css(".note button")) == ["Do it for me", "Thanks"]
  expect tab.texts(css(".lit")).map(cell => cell.words().list().join(" ")) == ["1/4 3 owed"]
  wait(200ms)
  expect [0.5, 1.5, 3.5].map(y => shows(tab, 3.03, y, "#ffe45c")) == [false, true, true]
  tab.click("Do it for me")
  tab.hover(css("h1"))
  expect drawn(tab) == ".e.m / s..m / .t.m / c..m" and note(tab) == "8 squares left to fill."
  tab.click("Undo")
  expect drawn(tab) == ".e.m / s... / .t.. / c..."
}

test "a hint says how many edges could still be part of a border that's short of room" {
  set_time_limit(120s)
  expect note(open_hint("/", 2))
    == "Soot and the left side share 3 edges, and only 3 could still be theirs. "
      + "So the marked squares must be Soot's."
}

test "a hint points out a mistake first" {
  set_time_limit(120s)
  tab = open_first_box()
  sweep(tab, [3, 7, 6])
  tab.click("Hint")
  expect tab.is_visible("The marked square isn't Mango's.")
  tab.click("Do it for me")
  expect drawn(tab) == ".e.m / s..m / .t.. / c..."
}

test "a hint goes away when the box changes under it" {
  set_time_limit(120s)
  tab = open_first_box()
  sweep(tab, [5])
  tab.click("Hint")
  expect tab.is_visible("Do it for me")
  match each(0..5) {
    0 => sweep(tab, [6])
    1 => tab.click("Undo")
    2 => tab.click("Thanks")
    3 => tab.right_click(board())
    else => tab.click("Next number")
  }

  wait(200ms)
  expect not tab.is_visible("Do it for me")
}

test "a hint that only crosses cats out is followed by the next step" {
  set_time_limit(120s)
  tab = open_first_box()
  for squares in [[3, 15], [4, 0, 8], [1, 2]] { sweep(tab, squares) }
  tab.click("Hint")
  expect note(tab).starts_with("Mango and Soot refuse to touch.")
  tab.click("Do it for me")
  expect note(tab).starts_with("Soot and Tofu share 1 edge, and no more.")
}

test "a hint that's asked for in the middle of a drag takes the drag back first" {
  set_time_limit(120s)
  tab = open_first_box()
  point_to(tab, 3)
  tab.pointer_down()
  point_to(tab, 2)
  tab.press("h")
  tab.pointer_up()
  expect note(tab).starts_with("Mango and the right side share 4 edges")
  tab.click("Thanks")
  expect drawn(tab) == ".e.m / s... / .t.. / c..."
}

test "a hint tells a screen reader who is ruled out of each square, or who gets it" {
  set_time_limit(120s)
  tab = open_hint("/?box=shoebox&number=3", 4)
  expect note(tab) == "Earl and the bottom never touch. So the marked squares can't be Earl's."
  expect spoken(tab)
    == "Earl is ruled out of row 5, column 1. Earl is ruled out of row 5, column 2. "
      + "Earl is ruled out of row 5, column 4. Row 5, column 5 goes to Tofu."

  // The buttons are as near to the words as the note's gap allows.
  (words, buttons) = (tab.bounding_box(css(".note p")), tab.bounding_box(css(".note .row")))
  expect buttons.y - (words.y + words.height) == 8.0
  expect tab.bounding_box(css(".note .sr-only")).width <= 1.0
}

test "a hint tells a screen reader of both squares that it gives a cat" {
  set_time_limit(120s)
  expect spoken(open_hint("/", 2)) == "Row 1, column 1 goes to Soot. Row 3, column 1 goes to Soot."
}

test "a hint tells a screen reader where the mistake is" {
  set_time_limit(120s)
  tab = open_first_box()
  sweep(tab, [0])
  tab.click("Hint")
  expect spoken(tab) == "Row 1, column 1 isn't Mango's."
}

test "a what-if tells a screen reader what's supposed, and then each ringed cross" {
  set_time_limit(120s)
  tab = open_hint("/?box=crate&number=7", 10)
  expect spoken(tab)
    == "Suppose that row 1, column 3 were Mango's. "
      + "Mango, Soot, Tofu and Earl would be ruled out of row 1, column 4."

  tab.click("Do it for me")
  expect read_square(tab, 1, 3) == "Soot."
}

test "a what-if lights each entry that it cites, and no other" {
  set_time_limit(120s)
  tab = open_hint("/?box=crate&number=7", 10)

  // Mango with Soot has a cell in each of their rows.
  for cell in ["mango-2", "soot-1", "soot-6"] { expect tab.count(css("#place-{cell}.lit")) == 1 }
  expect tab.count(css(".lit")) == 3
}
