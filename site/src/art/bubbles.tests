import test_tabs { BrowserTab, wait }
import ../helpers/canvas { color_at, distance, shows }
import ../helpers/player { open_first_box, read_square, row_of, sweep, use_tool }

with test_tabs

// Reads the thought bubbles off a 4 by 4 box.
fn bubbles(tab: BrowserTab) -> List<Text> {
  wait(200ms)
  var seen = List<Text>()
  for square in 0..16 {
    (x, y) = (F64(square % 4) + 0.5, F64(square / 4) + 0.5)
    place = "{square / 4 + 1},{square % 4 + 1}"
    if shows(tab, x, y, thought) {
      seen.push("{place} paint")
    } else if shows(tab, x, y - 0.26, thought) {
      cat = Cat.all.first_where(cat => shows(tab, x + 0.172, y, coat_of(cat).fur))
      seen.push("{place} supposed {cat?.label else "nobody"}")
    } else {
      for cat in Cat.all {
        pip = point(x, y) + place_in_square(cat)
        if shows(tab, pip.x, pip.y - 0.14, thought)
            and shows(tab, pip.x - 0.1, pip.y + 0.01, coat_of(cat).fur) {
          seen.push("{place} not {cat.label}")
        }
      }
    }
  }

  seen
}

test "the supposed square, a trial's marks and earlier ones differ, by sight and by screen reader" {
  set_time_limit(120s)
  tab = open_first_box()
  use_tool(tab, "Paint", :soot, 0)
  use_tool(tab, "Rule out", :earl, 13)
  use_tool(tab, "Suppose", :earl, 5)
  sweep(tab, [6])
  use_tool(tab, "Rule out", :mango, 13)
  expect bubbles(tab) == ["2,2 supposed Earl", "2,3 paint", "4,2 not Mango"]
  expect shows(tab, 1.13, 3.78, coat_of(:earl).fur)

  squares = [(1, 1), (2, 1), (2, 2), (2, 3), (4, 2), (4, 3)]
  expect squares.map(((row, column)) => read_square(tab, row, column)) == [
    "Soot, from before the trial.",
    "Soot's face.",
    "Earl, supposed.",
    "Earl, in this trial.",
    "bare, not Mango in this trial, not Earl from before the trial.",
    "bare.",
  ]

  tab.click("Keep it")
  expect bubbles(tab).is_empty()
  expect squares.map(((row, column)) => read_square(tab, row, column))
    == ["Soot.", "Soot's face.", "Earl.", "Earl.", "bare, not Mango, not Earl.", "bare."]
}

test "a trial's paint counts in the table and grows fur, which hides none of its bubbles" {
  set_time_limit(120s)
  tab = open_first_box()
  for squares in [[3, 7], [1, 2, 6], [9, 10, 14]] { sweep(tab, squares) }
  use_tool(tab, "Suppose", :mango, 11)
  sweep(tab, [15])
  expect row_of(tab, :mango).contains("4/4 ✓")

  // A finished cat's corners round off, and show the floor.
  wait(2s)
  expect distance(color_at(tab, 3.91, 3.91), coat_of(:mango).fur) > 60
  expect bubbles(tab) == ["3,4 supposed Mango", "4,4 paint"]
}
