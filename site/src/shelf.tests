import test_tabs { BrowserTab, css, wait }
import ./helpers/canvas { board, drawn }
import ./helpers/player {
  is_in_trial, note, open_box, open_first_box, open_label, point_to, read_row, read_square,
  solve_first_box, sweep, table_shown, use_tool,
}
import ./setter/known { first_box }

with test_tabs

test "each box keeps its own paint, through a reload and the Back button" {
  set_time_limit(120s)
  tab = open_first_box()
  expect tab.is_disabled("Previous number")
  sweep(tab, [3, 15])
  tab.click("Next number")
  expect drawn(tab) == "..mc / .t.. / ...s / .e.." and tab.is_disabled("Undo")
  sweep(tab, [2, 0])
  tab.back()
  expect drawn(tab) == ".e.m / s..m / .t.m / c..m"
  tab.forward()
  tab.reload()
  expect drawn(tab) == "mmmc / .t.. / ...s / .e.."
}

test "the page opens where it was left, and a level picks up its unfinished box" {
  tab = open_box("/?box=tissues&number=2")
  sweep(tab, [2, 0])
  tab.click("Shoebox")
  expect open_label(tab) == "Shoebox No. 1" and tab.address() == "/?box=shoebox&number=1"
  tab.visit("/")
  expect open_label(tab) == "Shoebox No. 1"
  tab.click("Tissue box")
  expect open_label(tab) == "Tissue box No. 2"
}

test "a solved box stays solved, and counts once however often it's played" {
  set_time_limit(120s)
  tab = open_first_box()
  solve_first_box(tab)
  tab.reload()
  expect open_label(tab) == "Tissue box No. 1 ✓" and note(tab).starts_with("They fit!")
  tab.click("Start over")
  tab.reload()
  expect drawn(tab) == ".e.m / s... / .t.. / c..."
  solve_first_box(tab)
  expect tab.texts(css(".levels small")) == ["4×4 · 1 ✓", "5×5", "6×5", "6×6"]
  tab.click("Copy a link to this box")
  expect (tab.copied() else "").ends_with("/?box=tissues&number=1")
  tab.click("Next box")
  expect open_label(tab) == "Tissue box No. 2"
}

test "an address that names no box opens the first" {
  tab = open_box(each("/?box=bathtub", "/?box=crate&number=0", "/?box=crate&number=1e9"))
  expect open_label(tab) == "Tissue box No. 1" and tab.address() == "/?box=tissues&number=1"
}

test "a damaged save can't break the box or cover a face" {
  set_time_limit(120s)
  all_soot = List.filled(16, `{"cat":"soot"}`).join(",")
  (marks, expected) = each(
    (`{"crossed":99}`, ".e.m / s... / .t.. / c..."),
    (`{"cat":"soot"}`, ".e.m / s... / .t.. / c..."),
    (all_soot, "sesm / ssss / stss / csss"),
  )

  game = `{"label":{"level":"tissues","number":1},"marks":[` + marks + "]}"
  expect drawn(open_box("/", old_save: `{"games":[` + game + "]}")) == expected
}

test "two tabs share a box's paint, and leave each other's boxes alone" {
  set_time_limit(120s)
  (first, second, other) = (open_first_box(), open_first_box(), open_box("/?box=tissues&number=2"))
  sweep(first, [3, 15])
  wait(200ms)
  sweep(second, [4, 0])
  sweep(other, [2, 0])
  expect drawn(first) == "se.m / s..m / .t.m / c..m" and first.is_disabled("Undo")
  expect second.is_enabled("Undo") and open_label(second) == "Tissue box No. 1"
  other.reload()
  expect drawn(other) == "mmmc / .t.. / ...s / .e.."
}

test "the game goes on when nothing can be saved" {
  set_time_limit(120s)
  tab = open_first_box()
  tab.set_storage_full(true)
  solve_first_box(tab)
  expect note(tab) == "They fit!"
  tab.click("Next box")
  expect open_label(tab) == "Tissue box No. 2"
}

test "what couldn't be saved is reported once, and is saved with the next move that can be" {
  set_time_limit(120s)
  (tab, other) = (open_first_box(), open_box("/?box=tissues&number=2"))
  tab.set_storage_full(true)
  solve_first_box(tab)
  expect tab.texts(css("[data-kind=error]")).size == 1
    and tab.is_visible("Your changes couldn't be saved on this device.")

  tab.set_storage_full(false)
  sweep(other, [2, 0])
  wait(200ms)
  tab.click("Next box")
  expect drawn(tab) == "mmmc / .t.. / ...s / .e.."
  tab.visit("/?box=tissues&number=1")
  expect open_label(tab) == "Tissue box No. 1 ✓"
}

test "a move that couldn't be saved gives way to another tab's later one in the same box" {
  set_time_limit(120s)
  (first, second) = (open_first_box(), open_first_box())
  first.set_storage_full(true)
  sweep(first, [3, 15])
  first.set_storage_full(false)
  sweep(second, [4, 0])
  expect drawn(first) == "se.m / s... / .t.. / c..." and drawn(second) == drawn(first)
}

test "the box that was set in advance is only used for its own label" {
  set_time_limit(120s)
  tab = open_box("/?box=tissues&number=2")
  tab.click("Previous number")
  wait(200ms)
  expect table_shown(tab) == first_box(:tissues).rows

  // The second tissue box is now ready and waiting.
  tab.click("Shoebox")
  wait(200ms)
  expect table_shown(tab) == first_box(:shoebox).rows
}

test "crosses, an undo and a hint that's taken are all saved, and half a stroke isn't" {
  set_time_limit(120s)
  tab = open_first_box()
  tab.click("Hint")
  tab.click("Do it for me")
  sweep(tab, [4, 0])
  tab.click("Undo")
  tab.reload()
  expect drawn(tab) == ".e.m / s..m / .t.m / c..m"

  // With the four other cats crossed out of the corner, the next hint has only Soot left.
  tab.click("Rule out")
  for name in ["Mango", "Tofu", "Earl", "Cocoa"] {
    tab.click(name)
    sweep(tab, [0])
  }

  tab.click("Paint")
  point_to(tab, 9)
  tab.pointer_down()
  point_to(tab, 10)
  expect drawn(tab).ends_with(".ttm / c..m")
  tab.reload()
  tab.pointer_up()
  expect drawn(tab).ends_with(".t.m / c..m")
  tab.click("Hint")
  expect note(tab) == "Only Soot is left for the marked square."
}

test "two tabs in the middle of strokes in different boxes both keep them" {
  set_time_limit(120s)
  (first, other) = (open_first_box(), open_box("/?box=tissues&number=2"))
  point_to(first, 3)
  first.pointer_down()
  point_to(other, 2)
  other.pointer_down()
  point_to(first, 7)
  point_to(other, 0)
  other.pointer_up()
  wait(200ms)
  point_to(first, 15)
  first.pointer_up()
  wait(200ms)
  first.reload()
  other.reload()
  expect drawn(first) == ".e.m / s..m / .t.m / c..m" and drawn(other) == "mmmc / .t.. / ...s / .e.."
}

test "neither a stroke nor a hint that's under way erases another tab's work in the same box" {
  set_time_limit(120s)
  (first, second) = (open_first_box(), open_first_box())
  is_stroke = each(true, false)
  if is_stroke {
    point_to(first, 3)
    first.pointer_down()
    point_to(first, 7)
  } else {
    first.click("Hint")
    expect first.is_visible("Do it for me")
  }

  sweep(second, [4, 0])
  wait(200ms)
  if is_stroke { first.pointer_up() }
  expect not first.is_visible("Do it for me")
  expect drawn(first) == "se.m / s... / .t.. / c..." and drawn(second) == drawn(first)
}

test "a box that's solved in one tab is solved in the other, and the winner can still undo" {
  set_time_limit(120s)
  (first, second) = (open_first_box(), open_first_box())
  solve_first_box(first)
  wait(200ms)
  expect note(second) == "They fit!"

  // This saves which box is the latest, and the first tab hears of it.
  second.click("Next box")
  wait(200ms)
  expect note(first) == "They fit!" and first.is_enabled("Undo")
}

test "a tap still paints the chosen cat after another tab has played the box" {
  set_time_limit(120s)
  (first, second) = (open_first_box(), open_first_box())
  first.click("Soot")
  sweep(second, [3, 15])
  wait(200ms)
  sweep(first, [0])
  expect drawn(first) == "se.m / s..m / .t.m / c..m"
}

test "another tab's move changes this one's paint, and none of its choices" {
  set_time_limit(120s)
  (first, second) = (open_first_box(), open_first_box())
  (cat, tool) = each(("Tofu", "Paint"), ("Earl", "Rule out"), ("Cocoa", "Erase"))
  first.click(cat)
  first.click(tool)
  first.press_in(board(), "down")
  choices = css("[aria-pressed=true], #cursor")
  before = first.texts(choices)
  for squares in [[3, 15], [4, 0]] {
    sweep(second, squares)
    expect drawn(first) == drawn(second) and first.texts(choices) == before
  }
}

// All that the player can see of their progress in the box that's open.
fn progress_shown(tab: BrowserTab) -> List<Text> {
  [drawn(tab), open_label(tab), tab.texts(css(".levels small, .entry")).join(" | ")]
}

// A killed browser can lose any text that was stored in :local in its last minute.
// test/built_site.py kills a real one.
fn crash(tab: BrowserTab, texts_on_disk: Map<Text, Text?>) {
  wait(3s)
  for key in tab.stored_keys(:local) {
    tab.store(:local, key, texts_on_disk.get(key) else none, is_heard: false)
  }

  tab.visit("/")
}

fn texts_stored(tab: BrowserTab) -> Map<Text, Text?> {
  Map.of(tab.stored_keys(:local), key => (key, tab.stored(:local, key)))
}

test "a crash undoes no kind of move, whether or not the box was saved before" {
  set_time_limit(120s)
  tab = open_first_box()
  var on_disk = texts_stored(tab)
  sweep(tab, [3, 15])
  if each(false, true) { on_disk = texts_stored(tab) }

  sweep(tab, [4, 0])
  match each("paint", "erase", "undo", "hint", "start over", "win", "next box") {
    "paint" => sweep(tab, [9, 10])
    "erase" => {
      tab.click("Erase")
      sweep(tab, [7])
    }
    "undo" => tab.click("Undo")
    "hint" => for target in ["Hint", "Do it for me"] { tab.click(target) }
    "start over" => tab.click("Start over")
    "win" => solve_first_box(tab)
    else => tab.click("Next number")
  }

  before = progress_shown(tab)
  crash(tab, on_disk)
  expect progress_shown(tab) == before
}

// The picker's count of solved tissue boxes.
fn ticks(tab: BrowserTab) -> Text { tab.texts(css(".levels small"))[0] }

// The bottom row of Shoebox No. 3, after its first hint and with no marks.
const crossed_row: List<Text> = [
  "bare, not Mango.", "bare, not Mango.", "Mango's face.", "bare, not Mango.", "bare, not Mango.",
]

const blank_row: List<Text> = ["bare.", "bare.", "Mango's face.", "bare.", "bare."]

// Three tissue boxes are solved, and the first hint has been taken in Shoebox No. 3.
fn old_save_text(more_games: Str = "") -> Text {
  solved = [1, 2, 3].map(number => `{"level":"tissues","number":` + "{number}}").join(",")
  marks = List.filled_by(25, at => if at is 20 | 21 | 23 | 24 {
    `{"crossed":1}`
  } else {
    `{"crossed":0}`
  })

  shoebox = `{"level":"shoebox","number":3}`
  `{"latest":`
    + shoebox
    + `,"solved":[`
    + solved
    + `],"games":[`
    + more_games
    + `{"label":`
    + shoebox
    + `,"marks":[`
    + marks.join(",")
    + "]}]}"
}

test "a single-text save opens whole, and never comes back over newer play" {
  set_time_limit(120s)
  tab = open_box("/", old_save: old_save_text())
  on_disk = texts_stored(tab)
  expect open_label(tab) == "Shoebox No. 3" and ticks(tab) == "4×4 · 3 ✓"
  expect read_row(tab, 5, 5) == crossed_row and warnings(tab).is_empty()

  tab.click("Start over")
  match each("reload", "crash", "crash before the old save is on disk", "old tab") {
    "reload" => tab.reload()
    "crash" => crash(tab, on_disk)
    "old tab" =>
      tab.store(:local, "too-many-cats", old_save_text().replace(`"crossed":0`, `"crossed":1`))
    else => crash(tab, Map())
  }

  wait(200ms)
  expect read_row(tab, 5, 5) == blank_row and tab.is_disabled("Start over")
  expect open_label(tab) == "Shoebox No. 3" and ticks(tab) == "4×4 · 3 ✓"
}

const some_lost = "Some saved progress couldn't be read."
const all_lost = "Your saved progress couldn't be read, so you're starting afresh."

fn warnings(tab: BrowserTab) -> List<Text> {
  wait(200ms)
  [some_lost, all_lost].filter(words => tab.is_visible(words)).map(words => Text(words))
}

fn is_kept_aside(tab: BrowserTab, text: Str) -> Bool {
  tab.stored_keys(:unsent).any(key => key.contains(".unread") and tab.stored(:unsent, key) == text)
}

test "a cat called nobody costs only its own box, and the page says so once" {
  set_time_limit(120s)
  marks = [`{"cat":"nobody","crossed":0}`] + List.filled(15, `{"cat":"soot","crossed":0}`)
  text = old_save_text(
    more_games: `{"label":{"level":"tissues","number":4},"marks":[` + marks.join(",") + "]},"
  )
  tab = open_box("/", old_save: text)
  on_disk = Map.of(["too-many-cats"], key => (Text(key), some(copy text)))
  for visit in 1..=3 {
    wait(200ms)
    expect ticks(tab) == "4×4 · 3 ✓" and read_row(tab, 5, 5) == crossed_row
    expect warnings(tab) == if visit == 1 { [some_lost] } else { [] }
    expect is_kept_aside(tab, text)
    if visit == 1 { tab.reload() } else { crash(tab, on_disk) }
  }

  tab.visit("/?box=tissues&number=4")
  expect open_label(tab) == "Tissue box No. 4" and tab.is_disabled("Start over")
}

test "if none of the save can be read, the page says so and starts afresh" {
  set_time_limit(120s)
  tab = open_box("/", old_save: `{"solved":[`)
  expect warnings(tab) == [all_lost] and tab.stored(:local, "too-many-cats.unread") == `{"solved":[`
  expect open_label(tab) == "Tissue box No. 1" and drawn(tab) == ".e.m / s... / .t.. / c..."
  sweep(tab, [3, 15])
  tab.reload()
  expect drawn(tab) == ".e.m / s..m / .t.m / c..m" and warnings(tab).is_empty()
}

// A text is changed where it first has `from`.
fn damaged(text: Str, from: Str, to: Str) -> Text {
  (before, some(after)) = text.cut_text(from) else panic("{text} has no {from}")
  "{before}{to}{after}"
}

test "however an entry is damaged, in either kind of save, only it is lost, and that's said once" {
  set_time_limit(120s)
  marks = List.filled(16, `{"cat":"soot","crossed":0}`).join(",")
  old_text =
    old_save_text(more_games: `{"label":{"level":"tissues","number":4},"marks":[` + marks + "]},")
  (is_old, name, from, to) = each(
    (true, "game-tissues-4", `"soot"`, `"soot`),
    (true, "game-tissues-4", `{"cat":"soot","crossed":0},`, ""),
    (true, "tick-tissues-2", `"number":2`, `"number":0`),
    (true, "latest", "shoebox", "bathtub"),
    (false, "game-tissues-4", "soot", "nobody"),
    (false, "game-tissues-4", `{"cat":"soot","crossed":0},`, ""),
    (false, "tick-tissues-2", `"tick"`, `"ti`),
    (false, "latest", "latest", "game"),
  )

  var text = if is_old { damaged(old_text, from, to) } else { old_text }
  tab = open_box("/", old_save: text)
  if not is_old {
    // The fourth tissue box now has a newer game as well as an old one.
    tab.store(:local, "too-many-cats", none)
    tab.visit("/?box=tissues&number=4")
    wait(200ms)
    sweep(tab, [5])
    text = damaged(tab.stored(:unsent, "too-many-cats/{name}") else "", from, to)
    tab.store(:unsent, "too-many-cats/{name}", text, is_heard: false)
    tab.reload()
  }

  expect warnings(tab) == [some_lost]
  tab.visit("/?box=shoebox&number=3")
  wait(200ms)
  expect read_row(tab, 5, 5) == crossed_row and warnings(tab).is_empty()
  tab.visit("/?box=tissues&number=4")
  expect warnings(tab).is_empty() and is_kept_aside(tab, text)
  expect tab.is_disabled("Start over") == (name == "game-tissues-4")
  expect ticks(tab) == if name == "tick-tissues-2" { "4×4 · 2 ✓" } else { "4×4 · 3 ✓" }
}

test "a trial outlasts a reload, a crash or another box, and either of two tabs can end it" {
  set_time_limit(120s)
  tab = open_first_box()
  use_tool(tab, "Paint", :soot, 0)
  use_tool(tab, "Suppose", :earl, 5)
  sweep(tab, [6])
  absence = each("reload", "crash", "another box")
  match absence {
    "reload" => tab.reload()
    "crash" => crash(tab, Map())
    else => {
      tab.click("Next number")
      expect not is_in_trial(tab)
      tab.click("Previous number")
    }
  }

  other = open_first_box()
  for it in [tab, other] {
    expect note(it) == "Supposing Earl at row 2, column 2."
    expect read_square(it, 2, 3) == "Earl, in this trial."
  }

  (if absence == "crash" { other } else { tab }).click("Take it back")
  for it in [tab, other] {
    expect not is_in_trial(it) and drawn(it) == "se.m / s... / .t.. / c..."
  }
}

test "keeping a trial changes no mark, and is still saved and heard in the middle of a stroke" {
  set_time_limit(120s)
  (first, second) = (open_first_box(), open_first_box())
  second.click("Hint")
  use_tool(first, "Suppose", :earl, 5)
  expect is_in_trial(second) and second.count(css(".lit")) == 0

  point_to(second, 3)
  second.pointer_down()
  point_to(second, 7)
  first.click("Keep it")
  wait(200ms)
  second.pointer_up()
  first.reload()
  for tab in [first, second] {
    expect not is_in_trial(tab) and drawn(tab) == ".e.m / se.. / .t.. / c..."
  }
}

test "Next box passes over those that are solved" {
  set_time_limit(120s)
  tab = open_first_box()
  tab.store(
    :local,
    "too-many-cats",
    `{"solved":[{"level":"tissues","number":1},{"level":"tissues","number":2}]}`,
  )
  wait(200ms)
  tab.click("Next box")
  expect tab.address() == "/?box=tissues&number=3"
}
