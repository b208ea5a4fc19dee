// What a player does and sees, for the page tests.
import test_tabs { BrowserTab, css, open_blank_tab, wait }
import ../rules/cats { Cat }
import ./canvas { board, middle }

// The first tissue box, which the page opens with, has this answer:
//
//     s E e M
//     S e e m
//     s T t m
//     C c t m
pub fn open_first_box() -> BrowserTab { open_box("/") }

// The smallest upright phone that has to show everything at once.
pub const small_phone = (375, 667)

// Tabs share their storage unless they name different browsers. `old_save` is a single-text save.
pub fn open_box(
  address: Str,
  touch_screen: (Int, Int)? = none,
  browser: Str = "tab",
  old_save: Str? = none,
) -> BrowserTab {
  tab = open_blank_tab(browser: browser)
  if touch_screen is some((width, height)) {
    tab.add_touch_screen()
    tab.resize(width, height)
  }

  if old_save is some(text) { tab.store(:local, "too-many-cats", text) }
  tab.visit(address)
  tab.set_frame_rate(5)
  wait(200ms)
  tab
}

pub fn point_to(tab: BrowserTab, square: Int) {
  (x, y) = middle(tab, square)
  tab.point_at(board(), x, y)
}

pub fn sweep(tab: BrowserTab, squares: [Int]) {
  point_to(tab, squares[0])
  tab.pointer_down()
  for square in squares[1..] { point_to(tab, square) }
  tab.pointer_up()
}

// The cells of a cat's row in the table, for the five cats and then the four sides.
pub fn row_of(tab: BrowserTab, cat: Cat) -> Text {
  tab.texts(css(".row-{cat.name} td")).map(cell => cell.words().list().join(" ")).join(" | ")
}

// The length that a cell asks for, from one such as "1/3 2 owed", "? 1 made" or "0 1 over".
fn wanted_in(cell: Str) -> Text {
  figures = cell.words().list().first() else return "-"
  figures.cut('/').1 else figures
}

// The table's entries, as sketches.tests writes them.
pub fn table_shown(tab: BrowserTab) -> List<Text> {
  Cat.all.map(cat => tab.texts(css(".row-{cat.name} td")).map(wanted_in).join(" "))
}

pub fn note(tab: BrowserTab) -> Text { tab.texts(css(".note > :first-child")).join("") }

pub fn solve_first_box(tab: BrowserTab) {
  for squares in [[3, 11, 15], [4, 0, 8], [1, 2, 2], [1, 5, 6], [9, 10, 14], [12, 13, 13]] {
    sweep(tab, squares)
  }
}

// Shows a blank box's hint of some number, after taking each of those before it.
pub fn open_hint(address: Str, number: Int) -> BrowserTab {
  tab = open_box(address)
  reach_hint(tab, number)
  tab
}

pub fn reach_hint(tab: BrowserTab, number: Int) {
  for step in 1..=number {
    if step > 1 { tab.click("Do it for me") }
    if not tab.is_visible("Do it for me") { tab.click("Hint") }
  }
}

// What the note tells a screen reader alone.
pub fn spoken(tab: BrowserTab) -> Text { tab.texts(css(".note[role=status] .sr-only")).join("") }

// Taps a square of a 4 by 4 box with a tool and a cat.
pub fn use_tool(tab: BrowserTab, tool: Str, cat: Cat, square: Int) {
  tab.click(cat.label)
  tab.click(tool)
  sweep(tab, [square])
}

pub fn tool_in_hand(tab: BrowserTab) -> Text {
  tab.texts(css(".segmented [aria-pressed=true]")).join("")
}

pub fn is_in_trial(tab: BrowserTab) -> Bool {
  wait(200ms)
  tab.is_visible("Take it back")
}

pub fn press_all(tab: BrowserTab, keys: Str) {
  for key in keys.split(' ') { tab.press(key) }
}

pub fn cursor(tab: BrowserTab) -> Text { tab.texts(css("#cursor")).join("") }

// What a screen reader is told of each square in a row, as the keys go along it to some column.
pub fn read_row(tab: BrowserTab, row: Int, last_column: Int) -> List<Text> {
  tab.press_in(board(), "up")
  while not cursor(tab).starts_with("Row 1,") { tab.press("up") }
  while not cursor(tab).contains("column 1:") { tab.press("left") }
  for _ in 1..row { tab.press("down") }
  List.filled_by(last_column, at => {
    if at > 0 { tab.press("right") }
    said = cursor(tab)
    Text(said.strip_prefix("Row {row}, column {at + 1}: ") else panic("it's at {said}"))
  })
}

pub fn read_square(tab: BrowserTab, row: Int, column: Int) -> Text {
  read_row(tab, row, column)[column - 1]
}

// What the note says is wrong with a trial, if anything.
pub fn dead_end(tab: BrowserTab) -> Text? {
  words = try tab.texts(css(".note[role=status] .finding")).first()
  Text(try words.strip_prefix("Dead end: "))
}

// The cells that are lit, each as its row's cat and its column's number.
pub fn lit_cells(tab: BrowserTab) -> List<Text> {
  if tab.count(css(".lit")) == 0 { return [] }
  cells = Cat.all.flat_map(cat => List.filled_by(9, at => "{cat.name}-{at + 1}"))
  cells.filter(cell => tab.count(css("#place-{cell}.lit")) == 1)
}

// What the note says became of a link, if anything.
pub fn link_news(tab: BrowserTab) -> Text? {
  wait(200ms)
  news = tab.texts(css(".note[role=status] .link-news"))
  if news.is_empty() { none } else { news.join(" ") }
}

pub fn open_label(tab: BrowserTab) -> Text {
  wait(200ms)
  level = tab.texts(css(".levels [aria-pressed=true] b")).join("")
  "{level} {tab.texts(css(".box-number")).join("")}"
}
