import test_tabs { css, wait }
import ../player { board, color_at, distance, drawn, note, open_first_box, point_to, sweep }

with test_tabs

test "a hint gives its reason, marks its squares and its entry, and can be taken and undone" {
  set_time_limit(120s)
  tab = open_first_box()
  tab.click("Hint")
  expect tab.texts(css(".note p")) == [
    "Mango and the right side share 4 edges, and there's little room left for that. "
      + "So the marked squares must be Mango's.",
  ]

  expect tab.texts(css(".lit")).map(cell => cell.words().list().join(" ")) == ["1/4 3 owed"]
  wait(200ms)
  expect [0.5, 1.5, 3.5].map(y => distance(color_at(tab, 3.03, y), "#ffe45c") < 20)
    == [false, true, true]
  tab.click("Do it for me")
  tab.hover(css("h1"))
  expect drawn(tab) == ".e.m / s..m / .t.m / c..m" and note(tab) == "8 squares left to fill."
  tab.click("Undo")
  expect drawn(tab) == ".e.m / s... / .t.. / c..."
}

test "a hint points out a mistake first" {
  set_time_limit(120s)
  tab = open_first_box()
  sweep(tab, [3, 7, 6])
  tab.click("Hint")
  expect tab.is_visible("The marked square isn't Mango's.")
  tab.click("Do it for me")
  expect drawn(tab) == ".e.m / s..m / .t.. / c..."
}

test "a hint goes away when the box changes under it" {
  set_time_limit(120s)
  tab = open_first_box()
  sweep(tab, [5])
  tab.click("Hint")
  expect tab.is_visible("Do it for me")
  match each(0..5) {
    0 => sweep(tab, [6])
    1 => tab.click("Undo")
    2 => tab.click("Thanks")
    3 => tab.right_click(board())
    else => tab.click("Next number")
  }

  wait(200ms)
  expect not tab.is_visible("Do it for me")
}

test "a hint that only crosses cats out is followed by the next step" {
  set_time_limit(120s)
  tab = open_first_box()
  for squares in [[3, 15], [4, 0, 8], [1, 2]] { sweep(tab, squares) }
  tab.click("Hint")
  expect note(tab).starts_with("Mango and Soot refuse to touch.")
  tab.click("Do it for me")
  expect note(tab).starts_with("Soot and Tofu share 1 edge, and no more.")
}

test "a hint that's asked for in the middle of a drag takes the drag back first" {
  set_time_limit(120s)
  tab = open_first_box()
  point_to(tab, 3)
  tab.pointer_down()
  point_to(tab, 2)
  tab.press("h")
  tab.pointer_up()
  expect note(tab).starts_with("Mango and the right side share 4 edges")
  tab.click("Thanks")
  expect drawn(tab) == ".e.m / s... / .t.. / c..."
}

test "Next box passes over those that are solved" {
  set_time_limit(120s)
  tab = open_first_box()
  tab.store(
    :local,
    "too-many-cats",
    `{"solved":[{"level":"tissues","number":1},{"level":"tissues","number":2}]}`,
  )
  wait(200ms)
  tab.click("Next box")
  expect tab.address() == "/?box=tissues&number=3"
}
