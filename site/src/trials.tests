// Trials, as they're played on the page.
import test_tabs { BrowserTab, css, wait }
import ./helpers/canvas { board, drawn, middle, shows }
import ./helpers/player {
  dead_end, is_in_trial, lit_cells, note, open_first_box, open_hint, read_square, row_of, spoken,
  sweep, tool_in_hand, use_tool,
}
import ./helpers/saves { saved_work }
import ./play/marks { Mark }
import ./play/work { Work }
import ./rules/sketches { painting_of }

with test_tabs

test "a trial starts only where it can, and leaves the earlier marks alone" {
  set_time_limit(120s)
  tab = open_first_box()
  use_tool(tab, "Paint", :soot, 0)
  use_tool(tab, "Rule out", :earl, 8)
  use_tool(tab, "Suppose", :earl, 8)
  expect note(tab) == "Earl is already crossed out of row 3, column 1." and not is_in_trial(tab)
  sweep(tab, [0])
  expect note(tab) == "Row 1, column 1 is already taken by Soot." and tool_in_hand(tab) == "Suppose"

  sweep(tab, [5])
  expect note(tab) == "Supposing Earl at row 2, column 2." and tool_in_hand(tab) == "Paint"
  use_tool(tab, "Suppose", :earl, 6)
  expect note(tab) == "One trial at a time, so end this one first."

  use_tool(tab, "Paint", :soot, 8)
  expect read_square(tab, 3, 1) == "Soot, in this trial."
  tab.click("Erase")
  sweep(tab, [0, 3, 7, 4, 8, 11, 15, 12])
  for square in [0, 5] { use_tool(tab, "Paint", :mango, square) }
  expect read_square(tab, 1, 1) == "Soot, from before the trial."
  expect read_square(tab, 2, 2) == "Earl, supposed."
  expect read_square(tab, 3, 1) == "bare, not Earl from before the trial."
}

test "a touch that's interrupted starts no trial, and leaves Suppose in hand" {
  set_time_limit(120s)
  tab = open_first_box()
  tab.click("Suppose")
  tab.finger_down(board(), middle(tab, 5).0, middle(tab, 5).1)
  tab.cancel_touch()
  expect not is_in_trial(tab) and tool_in_hand(tab) == "Suppose" and tab.is_disabled("Undo")
}

test "a hint goes when Undo reopens a trial, though no mark changes" {
  set_time_limit(120s)
  tab = open_first_box()
  use_tool(tab, "Suppose", :earl, 6)
  for target in ["Keep it", "Hint", "Undo"] { tab.click(target) }
  expect is_in_trial(tab) and tab.is_disabled("Hint") and tab.count(css(".lit")) == 0
}

test "solving the box keeps the trial and earns the tick" {
  set_time_limit(120s)
  tab = open_first_box()
  use_tool(tab, "Suppose", :earl, 5)
  answer = painting_of("seem / seem / sttm / cctm")
  for square in [0, 2, 6, 7, 8, 10, 11, 13, 14, 15] {
    expect is_in_trial(tab) and dead_end(tab) is none
    use_tool(tab, "Paint", answer[square] else panic("it's bare"), square)
  }

  for _ in 0..2 {
    expect not is_in_trial(tab) and note(tab) == "They fit!"
    expect tab.texts(css(".box-number")) == ["No. 1 ✓"]
    tab.reload()
  }
}

test "Start over ends a trial, and Undo brings it back" {
  set_time_limit(120s)
  tab = open_first_box()
  use_tool(tab, "Paint", :soot, 0)
  use_tool(tab, "Suppose", :tofu, 8)
  expect dead_end(tab) == "Tofu and the left side have 1 edge where the entry is 0."
  expect lit_cells(tab) == ["tofu-9"]
  tab.click("Start over")
  expect not is_in_trial(tab) and drawn(tab) == ".e.m / s... / .t.. / c..."
  tab.click("Undo")
  expect note(tab) == "Supposing Tofu at row 3, column 1."
  tab.click("Take it back")
  expect not is_in_trial(tab) and drawn(tab) == "se.m / s... / .t.. / c..."
}

test "a dead end lights its entry and goes with its cause, and a trial gives no hints" {
  set_time_limit(120s)
  tab = open_first_box()
  use_tool(tab, "Suppose", :tofu, 6)
  before = tab.screen()
  tab.press("h")
  expect tab.is_disabled("Hint") and tab.screen() == before and lit_cells(tab).is_empty()
  expect tab.texts(css(".finding"))
    == ["Mark what would follow. The cat may be wrong even if no dead end shows."]

  sweep(tab, [7])
  expect dead_end(tab) == "Mango and the right side need 4 edges and can have only 3."
  expect lit_cells(tab) == ["mango-7"] and framed_squares(tab).is_empty()
  use_tool(tab, "Erase", :tofu, 7)
  expect dead_end(tab) is none and lit_cells(tab).is_empty()
  tab.click("Take it back")
  expect tab.is_disabled("Start over") and drawn(tab) == ".e.m / s... / .t.. / c..."
}

// The squares that have a dead end's frame, which is looked for just outside the cursor's, on two
// sides.
fn framed_squares(tab: BrowserTab) -> List<Int> {
  wait(200ms)
  List.filled_by(16, square => square).filter(square => {
    [-0.05, 1.05].all(down => shows(tab, F64(square % 4) + 0.5, F64(square / 4) + down, "#d62f22"))
  })
}

test "a dead end's square is marked only while its trial is open" {
  set_time_limit(120s)
  tab = open_first_box()
  use_tool(tab, "Suppose", :cocoa, 10)
  use_tool(tab, "Rule out", :cocoa, 13)
  expect dead_end(tab) == "Cocoa is cut off at row 3, column 3." and framed_squares(tab) == [10]

  tab.click("Keep it")
  expect dead_end(tab) is none and framed_squares(tab).is_empty()
  expect read_square(tab, 4, 2) == "bare, not Cocoa." and read_square(tab, 3, 3) == "Cocoa."
  tab.click("Hint")
  expect note(tab) == "The marked square isn't Cocoa's."

  tab.click("Undo")
  expect read_square(tab, 3, 3) == "Cocoa, supposed."
  expect dead_end(tab) == "Cocoa is cut off at row 3, column 3." and framed_squares(tab) == [10]
  for _ in 0..2 { tab.click("Undo") }
  expect not is_in_trial(tab) and tab.is_disabled("Start over") and tab.is_disabled("Undo")
}

test "a what-if can be tried, followed to its dead end, and ruled out" {
  set_time_limit(120s)
  tab = open_hint("/?box=crate&number=7", 10)
  var marks = saved_work(tab, "crate-7")?.marks else panic("nothing is saved")
  for target in ["Soot", "Erase", "Let me try it"] { tab.click(target) }
  expect note(tab) == "Supposing Mango at row 1, column 3." and tool_in_hand(tab) == "Paint"
  saved = saved_work(tab, "crate-7")
  expect saved?.trial?.before == marks
  expect saved?.marks == marks[..2] + [Mark { ..marks[2], cat: :mango }] + marks[3..]
  expect row_of(tab, :mango).starts_with(" | 2/2 ✓ | ") and dead_end(tab) is none

  _ = read_square(tab, 1, 4)
  var told = List<Text?>()
  for key in ["1", "2", "3", "4"] {
    for it in ["x", key, "space"] { tab.press(it) }
    told.push(dead_end(tab))
  }

  expect told == [
    none,
    "Soot and the top need 3 edges and can have only 2.",
    "Mango and Earl have 1 edge where the entry is 0.",
    "Row 1, column 4 has no cat left.",
  ]

  tab.click("It can't be")
  marks[2] = Mark { crossed: marks[2].crossed.plus(:mango) }
  expect saved_work(tab, "crate-7") == Work(marks)
  tab.click("Hint")
  expect spoken(tab) == "Row 1, column 3 goes to Soot."
}
