// Saves that are damaged, and the single-text save, whole or damaged.
import test_tabs { BrowserTab, css, wait }
import ./helpers/canvas { drawn }
import ./helpers/player { open_box, open_label, read_row, sweep }
import ./helpers/saves { crash, texts_stored }

with test_tabs

// The picker's count of solved tissue boxes.
fn ticks(tab: BrowserTab) -> Text { tab.texts(css(".levels small"))[0] }

const some_lost = "Some saved progress couldn't be read."
const all_lost = "Your saved progress couldn't be read, so you're starting afresh."

fn warnings(tab: BrowserTab) -> List<Text> {
  wait(200ms)
  [some_lost, all_lost].filter(words => tab.is_visible(words)).map(words => Text(words))
}

fn is_kept_aside(tab: BrowserTab, text: Str) -> Bool {
  tab.stored_keys(:unsent).any(key => key.contains(".unread") and tab.stored(:unsent, key) == text)
}

// The bottom row of Shoebox No. 3, after its first hint and with no marks.
const crossed_row: List<Text> = [
  "bare, not Mango.", "bare, not Mango.", "Mango's face.", "bare, not Mango.", "bare, not Mango.",
]

const blank_row: List<Text> = ["bare.", "bare.", "Mango's face.", "bare.", "bare."]

// Three tissue boxes are solved, and the first hint has been taken in Shoebox No. 3.
fn old_save_text(more_games: Str = "") -> Text {
  solved = [1, 2, 3].map(number => `{"level":"tissues","number":` + "{number}}").join(",")
  marks = List.filled_by(25, at => if at is 20 | 21 | 23 | 24 {
    `{"crossed":1}`
  } else {
    `{"crossed":0}`
  })

  shoebox = `{"level":"shoebox","number":3}`
  `{"latest":`
    + shoebox
    + `,"solved":[`
    + solved
    + `],"games":[`
    + more_games
    + `{"label":`
    + shoebox
    + `,"marks":[`
    + marks.join(",")
    + "]}]}"
}

test "a single-text save opens whole, and never comes back over newer play" {
  set_time_limit(120s)
  tab = open_box("/", old_save: old_save_text())
  on_disk = texts_stored(tab)
  expect open_label(tab) == "Shoebox No. 3" and ticks(tab) == "4×4 · 3 ✓"
  expect read_row(tab, 5, 5) == crossed_row and warnings(tab).is_empty()

  tab.click("Start over")
  match each("reload", "crash", "crash before the old save is on disk", "old tab") {
    "reload" => tab.reload()
    "crash" => crash(tab, on_disk)
    "old tab" =>
      tab.store(:local, "too-many-cats", old_save_text().replace(`"crossed":0`, `"crossed":1`))
    else => crash(tab, Map())
  }

  wait(200ms)
  expect read_row(tab, 5, 5) == blank_row and tab.is_disabled("Start over")
  expect open_label(tab) == "Shoebox No. 3" and ticks(tab) == "4×4 · 3 ✓"
}

test "a damaged save can't break the box or cover a face" {
  set_time_limit(120s)
  all_soot = List.filled(16, `{"cat":"soot"}`).join(",")
  (marks, expected) = each(
    (`{"crossed":99}`, ".e.m / s... / .t.. / c..."),
    (`{"cat":"soot"}`, ".e.m / s... / .t.. / c..."),
    (all_soot, "sesm / ssss / stss / csss"),
  )

  game = `{"label":{"level":"tissues","number":1},"marks":[` + marks + "]}"
  expect drawn(open_box("/", old_save: `{"games":[` + game + "]}")) == expected
}

test "a cat called nobody costs only its own box, and the page says so once" {
  set_time_limit(120s)
  marks = [`{"cat":"nobody","crossed":0}`] + List.filled(15, `{"cat":"soot","crossed":0}`)
  text = old_save_text(
    more_games: `{"label":{"level":"tissues","number":4},"marks":[` + marks.join(",") + "]},"
  )
  tab = open_box("/", old_save: text)
  on_disk = Map.of(["too-many-cats"], key => (Text(key), some(copy text)))
  for visit in 1..=3 {
    wait(200ms)
    expect ticks(tab) == "4×4 · 3 ✓" and read_row(tab, 5, 5) == crossed_row
    expect warnings(tab) == if visit == 1 { [some_lost] } else { [] }
    expect is_kept_aside(tab, text)
    if visit == 1 { tab.reload() } else { crash(tab, on_disk) }
  }

  tab.visit("/?box=tissues&number=4")
  expect open_label(tab) == "Tissue box No. 4" and tab.is_disabled("Start over")
}

test "if none of the save can be read, the page says so and starts afresh" {
  set_time_limit(120s)
  tab = open_box("/", old_save: `{"solved":[`)
  expect warnings(tab) == [all_lost] and tab.stored(:local, "too-many-cats.unread") == `{"solved":[`
  expect open_label(tab) == "Tissue box No. 1" and drawn(tab) == ".e.m / s... / .t.. / c..."
  sweep(tab, [3, 15])
  tab.reload()
  expect drawn(tab) == ".e.m / s..m / .t.m / c..m" and warnings(tab).is_empty()
}

// A text is changed where it first has `from`.
fn damaged(text: Str, from: Str, to: Str) -> Text {
  (before, some(after)) = text.cut_text(from) else panic("{text} has no {from}")
  "{before}{to}{after}"
}

test "however an entry is damaged, in either kind of save, only it is lost, and that's said once" {
  set_time_limit(120s)
  marks = List.filled(16, `{"cat":"soot","crossed":0}`).join(",")
  old_text =
    old_save_text(more_games: `{"label":{"level":"tissues","number":4},"marks":[` + marks + "]},")
  (is_old, name, from, to) = each(
    (true, "game-tissues-4", `"soot"`, `"soot`),
    (true, "game-tissues-4", `{"cat":"soot","crossed":0},`, ""),
    (true, "tick-tissues-2", `"number":2`, `"number":0`),
    (true, "latest", "shoebox", "bathtub"),
    (false, "game-tissues-4", "soot", "nobody"),
    (false, "game-tissues-4", `{"cat":"soot","crossed":0},`, ""),
    (false, "tick-tissues-2", `"tick"`, `"ti`),
    (false, "latest", "latest", "game"),
  )

  var text = if is_old { damaged(old_text, from, to) } else { old_text }
  tab = open_box("/", old_save: text)
  if not is_old {
    // The fourth tissue box now has a newer game as well as an old one.
    tab.store(:local, "too-many-cats", none)
    tab.visit("/?box=tissues&number=4")
    wait(200ms)
    sweep(tab, [5])
    text = damaged(tab.stored(:unsent, "too-many-cats/{name}") else "", from, to)
    tab.store(:unsent, "too-many-cats/{name}", text, is_heard: false)
    tab.reload()
  }

  expect warnings(tab) == [some_lost]
  tab.visit("/?box=shoebox&number=3")
  wait(200ms)
  expect read_row(tab, 5, 5) == crossed_row and warnings(tab).is_empty()
  tab.visit("/?box=tissues&number=4")
  expect warnings(tab).is_empty() and is_kept_aside(tab, text)
  expect tab.is_disabled("Start over") == (name == "game-tissues-4")
  expect ticks(tab) == if name == "tick-tissues-2" { "4×4 · 2 ✓" } else { "4×4 · 3 ✓" }
}
