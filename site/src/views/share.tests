// A link is copied in one browser, and opened in a new one.
import random
import test_tabs { BrowserTab, css, role, wait }
import ../helpers/canvas { drawn }
import ../helpers/player {
  is_in_trial, link_news, note, open_box, open_first_box, open_hint, open_label, point_to,
  read_square, row_of, solve_first_box, spoken, sweep, use_tool,
}
import ../helpers/saves { game_key, saved_work, store_marks }
import ../play/marks { Mark }
import ../play/work { Work }
import ../rules/cats { Cat, only }
import ../setter/levels { Label, Level }
import ../setter/setter { set_puzzle }

with test_tabs

const button = "Copy a link with my marks"

fn told(tab: BrowserTab) -> Text { tab.texts(css(".share [role=status]")).join("") }

// The copied link without its host, since each browser in a test may have its own.
fn copied(tab: BrowserTab) -> Text {
  wait(200ms)
  link = tab.copied() else panic("no link was copied")
  Text(link.cut_text("page.test").1 else panic("{link} is on another site"))
}

fn copy_link(tab: BrowserTab) -> Text {
  tab.click(button)
  copied(tab)
}

// A tissue box with no trial, and marks in just some squares.
fn work_with(marked: [(Int, Mark)]) -> Work {
  Work(List.filled_by(16, square => marked.first_where(it => it.0 == square)?.1 else Mark {}))
}

test "a friend gets the marks as they were copied, and can finish the box" {
  set_time_limit(120s)
  tab = open_first_box()
  use_tool(tab, "Paint", :soot, 0)
  for cat in [Cat.tofu, :earl] { use_tool(tab, "Rule out", cat, 8) }
  link = copy_link(tab)
  expect told(tab) == "Link copied." and tab.address() == "/?box=tissues&number=1"
  use_tool(tab, "Paint", :mango, 7)
  expect told(tab) == ""

  friend = open_box(link, browser: "friend")
  expect link_news(friend) == "These marks came from a link."
  expect saved_work(friend, "tissues-1")
    == work_with([(0, Mark { cat: :soot }), (8, Mark { crossed: only(:tofu).plus(:earl) })])
  expect row_of(friend, :soot).ends_with("| 1/1 ✓ | 0 | ? | 2/3 1 owed")

  solve_first_box(friend)
  expect note(friend) == "They fit!" and friend.texts(css(".box-number")) == ["No. 1 ✓"]
  expect copy_plain_link(friend) == "/?box=tissues&number=1"
}

fn copy_plain_link(tab: BrowserTab) -> Text {
  tab.click("Copy a link to this box")
  copied(tab)
}

test "wrong paint is sent, and so is a cross under it" {
  set_time_limit(120s)
  tab = open_first_box()
  use_tool(tab, "Rule out", :mango, 6)
  use_tool(tab, "Paint", :tofu, 6)
  friend = open_box(copy_link(tab), browser: "friend")
  expect drawn(friend) == ".e.m / s.t. / .t.. / c..."
  friend.click("Hint")
  expect note(friend) == "The marked square isn't Tofu's."
  friend.click("Do it for me")
  expect read_square(friend, 2, 3) == "bare, not Mango."
}

test "a trial is left out, and stays open as it was, with its steps to undo and redo" {
  set_time_limit(120s)
  tab = open_first_box()
  use_tool(tab, "Paint", :soot, 0)
  use_tool(tab, "Suppose", :earl, 5)
  for square in [6, 2] { sweep(tab, [square]) }
  tab.click("Undo")
  before = tab.stored(:unsent, game_key("tissues-1"))
  friend = open_box(copy_link(tab), browser: "friend")
  expect told(tab) == "Link copied. Your trial was left out."
  expect tab.stored(:unsent, game_key("tissues-1")) == before
  expect note(tab) == "Supposing Earl at row 2, column 2." and tab.is_enabled("Redo")
  expect read_square(tab, 2, 3) == "Earl, in this trial."
  tab.click("Undo")
  expect read_square(tab, 2, 3) == "bare." and read_square(tab, 2, 2) == "Earl, supposed."

  expect saved_work(friend, "tissues-1") == work_with([(0, Mark { cat: :soot })])
  expect not is_in_trial(friend)
}

test "a stroke that's under way is left out, and goes on" {
  set_time_limit(120s)
  tab = open_first_box()
  sweep(tab, [4, 0])
  point_to(tab, 3)
  tab.pointer_down()
  point_to(tab, 7)
  tab.press_in(button, "enter")
  point_to(tab, 11)
  tab.pointer_up()
  expect drawn(tab) == "se.m / s..m / .t.m / c..."
  friend = open_box(copied(tab), browser: "friend")
  expect saved_work(friend, "tissues-1") == work_with([(0, Mark { cat: :soot })])
}

test "the keyboard alone copies a half-done crate, and the friend's hint is the next one" {
  set_time_limit(120s)
  tab = open_hint("/?box=crate&number=7", 10)
  for _ in 0..30 {
    if not tab.is_focused(button) { tab.press("tab") }
  }

  tab.press("enter")
  friend = open_box(copied(tab), browser: "friend")
  expect told(tab) == "Link copied." and tab.is_focused(button) and tab.is_visible("Let me try it")
  friend.click("Hint")
  expect spoken(friend).starts_with("Suppose that row 1, column 3 were Mango's.")
}

test "a link carries any marks in the last box of each size, and adds at most 120 characters" {
  set_time_limit(180s)
  label = Label { level: each(Level.tissues, :shoebox, :parcel, :crate), number: 99_999 }
  (box, plain) = ("{label.level.name}-99999", "/?box={label.level.name}&number=99999")

  // These have marks under the faces too, as a damaged save can.
  var rng = random.new(1)
  var marks = List.filled_by(label.squares(), _ => Mark {
    cat: Cat.all.get(rng.below(6)),
    crossed: u8(1 + rng.below(31)),
  })

  tab = open_first_box()
  store_marks(tab, box, marks)
  tab.visit(plain)
  wait(200ms)
  link = copy_link(tab)
  added = link.strip_prefix(plain + "&marks=") else panic("{link} isn't for {plain}")
  expect link.size - plain.size <= 120 and added.bytes.all(it => it is '0'..='9' | 'a'..='z')
  expect saved_work(tab, box) == Work(marks)

  for face in set_puzzle(label).riddle.faces { marks[face] = Mark {} }
  expect saved_work(open_box(link, browser: "friend"), box) == Work(marks)
}

test "the button is unavailable with no marks to send, and in a solved box" {
  set_time_limit(120s)
  tab = open_first_box()
  expect tab.is_disabled(button)
  use_tool(tab, "Suppose", :earl, 5)
  expect is_in_trial(tab) and tab.is_disabled(button)
  tab.click("Keep it")
  expect tab.is_enabled(button)
  solve_first_box(tab)
  expect note(tab) == "They fit!" and tab.is_disabled(button)

  friend = open_box(copy_plain_link(tab), browser: "friend")
  expect drawn(friend) == ".e.m / s... / .t.. / c..." and link_news(friend) is none
}

test "an address stays as it was typed, and a link with marks names its box in the usual way" {
  set_time_limit(120s)
  tab = open_box("/?box=crate&number=007")
  expect open_label(tab) == "Crate No. 7" and link_news(tab) is none
  for target in ["Hint", "Do it for me"] { tab.click(target) }
  expect copy_link(tab).starts_with("/?box=crate&number=7&marks=")
  expect tab.address() == "/?box=crate&number=007"
}

test "a solved box's link is its address as it was typed" {
  set_time_limit(120s)
  typed = "/?box=tissues&number=001&from=chat"
  tab = open_box(typed)
  solve_first_box(tab)
  expect copy_plain_link(tab) == typed
}

test "How to play mentions the button" {
  tab = open_first_box()
  tab.click("How to play")
  expect tab.has_text(role(:dialog), "{button} lets a friend")
}
