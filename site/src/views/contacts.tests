import test_tabs { BrowserTab, TestColor, css, wait }
import ../helpers/canvas { drawn }
import ../helpers/player {
  note, open_box, open_first_box, row_of, solve_first_box, sweep, table_shown,
}
import ../rules/cats { Cat }
import ../setter/known { first_box }
import ../setter/levels { Level }

with test_tabs

test "the table shows contact made and contact still owed" {
  tab = open_first_box()
  expect row_of(tab, :mango) == " | 0 | ? | ? | 0 | 1/1 ✓ | 1/4 3 owed | ? | 0"
  expect row_of(tab, :soot)
    == "0 |  | 0/1 1 owed | 0/2 2 owed | 0/1 1 owed | 0/1 1 owed | 0 | ? | 1/3 2 owed"

  // Soot goes along the second row, and brushes Mango's face only by a corner.
  sweep(tab, [4, 6])
  expect row_of(tab, :soot)
    == "0 |  | 1/1 ✓ | 1/2 1 owed | 0/1 1 owed | 0/1 1 owed | 0 | ? | 1/3 2 owed"

  sweep(tab, [3, 15, 14])
  expect row_of(tab, :mango) == " | 0 1 over | ? | ? | 0 | 1/1 ✓ | 4/4 ✓ | ? 2 made | 0"
  expect row_of(tab, :soot).starts_with("0 1 over | ")
  expect note(tab) == "5 squares left to fill."
}

// The page sets its puzzles in JavaScript, and the setter's own tests run as native code.
test "a link shows its puzzle's whole table, with each entry under its own headings" {
  set_time_limit(120s)
  level = each(Level.all)
  tab = open_box("/?box={level.name}&number=1")
  expect tab.texts(css(".contacts tbody th")) == ["Mango", "Soot", "Tofu", "Earl", "Cocoa"]
  expect tab.texts(css(".contacts thead th")).join(" ").lower_ascii()
    == "mango soot tofu earl cocoa top right bottom left"
  expect table_shown(tab) == first_box(level).rows
}

test "pointing at an entry says it in words" {
  tab = open_first_box()
  for (cell, words) in [
    (3, "Mango and Soot refuse to touch."),
    (4, "Mango and Tofu may share any length: 0 made."),
    (7, "Mango and the top share 1 edge: all made."),
    (8, "Mango and the right side share 4 edges: 1 made, 3 owed."),
  ] {
    tab.hover(css(".row-mango > :nth-child({cell})"))
    expect note(tab) == words
  }
}

test "the arrows go from a cat's name to the entries in its row" {
  tab = open_first_box()
  tab.press_in("Mango", "right")
  expect note(tab) == "Mango and Soot refuse to touch."

  // Soot has no entry for Soot, so this passes over that row.
  tab.press("down")
  expect note(tab) == "Soot and Tofu share 1 edge: 0 made, 1 owed."
  tab.press("left")
  tab.press("left")
  expect tab.is_focused("Tofu")
}

test "an entry that's tapped doesn't stay lit" {
  tab = open_first_box()
  tab.tap(css(".row-mango > :nth-child(3)"))
  expect tab.count(css(".lit")) == 0
}

fn pointed_out(tab: BrowserTab) -> (Text, List<Text>) { (note(tab), tab.texts(css(".lit"))) }

test "the keys find out all that the mouse does about every entry" {
  set_time_limit(180s)
  tab = open_first_box()
  sweep(tab, [4, 6])
  unlit = pointed_out(tab)
  for cat in Cat.all {
    by_mouse = [2, 3, 4, 5, 6, 7, 8, 9, 10].filter(at => at != Int(cat) + 2).map(at => {
      tab.hover(css(".row-{cat.name} > :nth-child({at})"))
      pointed_out(tab)
    })

    tab.hover(css("h1"))
    tab.focus(cat.label)
    for expected in by_mouse {
      tab.press("right")
      expect pointed_out(tab) == expected
    }

    tab.press("tab")
    expect pointed_out(tab) == unlit
  }
}

test "a row's button chooses the cat that a tap paints" {
  set_time_limit(120s)
  tab = open_first_box()
  tab.click("Cocoa")
  sweep(tab, [13])
  expect drawn(tab) == ".e.m / s... / .t.. / cc.."
  sweep(tab, [9])
  expect tab.texts(css(".contacts [aria-pressed=true]")) == ["Tofu"]
}

test "a full box that's wrong says why" {
  tab = open_first_box()
  sweep(tab, [3, 0, 12, 15, 7, 5, 6, 10])
  expect note(tab) == "The box is full, but Mango is in pieces."
  sweep(tab, [4, 0, 8])
  sweep(tab, [1, 2, 6, 5])
  sweep(tab, [9, 10, 14, 13])
  expect note(tab) == "The box is full, but 2 entries are off."
}

test "README.md's example works just as it's shown" {
  set_time_limit(120s)
  tab = open_first_box()
  expect drawn(tab) == ".e.m / s... / .t.. / c..."
  expect row_of(tab, :mango).ends_with(" | 1/4 3 owed | ? | 0")
  sweep(tab, [3, 15])
  expect row_of(tab, :mango).ends_with(" | 4/4 ✓ | ? 1 made | 0")
  expect note(tab) == "8 squares left to fill."

  for square in [4, 0, 8] { sweep(tab, [square]) }
  expect drawn(tab) == "se.m / s..m / st.m / c..m"
  expect row_of(tab, :soot) == "0 |  | 1/1 ✓ | 1/2 1 owed | 1/1 ✓ | 1/1 ✓ | 0 | ? | 3/3 ✓"

  for square in [1, 5, 2] { sweep(tab, [square]) }
  sweep(tab, [12, 13])
  sweep(tab, [9, 10, 14])
  for square in [1, 6] { sweep(tab, [square]) }
  expect note(tab) == "They fit!"
}

test "filling the box by the table wins" {
  set_time_limit(120s)
  tab = open_first_box()
  solve_first_box(tab)
  expect note(tab).starts_with("They fit!")
  expect tab.count(css(".owing")) == 0 and tab.count(css(".over")) == 0
}

// Some colors from across the portrait at the head of each row.
fn portraits(tab: BrowserTab) -> List<List<TestColor>> {
  wait(200ms)
  Cat.all.map(cat => {
    portrait = css(".row-{cat.name} canvas")
    width = tab.bounding_box(portrait).width
    List.filled_by(4, i => tab.color_at(portrait, width * (0.15 + 0.07 * F64(i)), width * 0.17))
  })
}

test "a border that's too long turns its two cells red, and annoys just its two cats" {
  set_time_limit(120s)
  tab = open_first_box()
  sweep(tab, [4, 5])
  before = portraits(tab)
  expect tab.count(css(".over")) == 0

  // Soot now has two edges with Tofu, where the table gives one.
  sweep(tab, [4, 8])
  after = portraits(tab)
  expect Cat.all.filter(cat => after[Int(cat)] != before[Int(cat)]) == [:soot, :tofu]
  expect Cat.all.map(cat => tab.count(css(".row-{cat.name} .over"))) == [0, 1, 1, 0, 0]
}
