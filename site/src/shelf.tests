// What's saved, and where the page opens again.
import test_tabs { BrowserTab, css, wait }
import ./helpers/canvas { drawn }
import ./helpers/player {
  is_in_trial, note, open_box, open_first_box, open_label, point_to, read_square, solve_first_box,
  sweep, table_shown, use_tool,
}
import ./helpers/saves { crash, texts_stored }
import ./setter/known { first_box }

with test_tabs

test "each box keeps its own paint, through a reload and the Back button" {
  set_time_limit(120s)
  tab = open_first_box()
  expect tab.is_disabled("Previous number")
  sweep(tab, [3, 15])
  tab.click("Next number")
  expect drawn(tab) == "..mc / .t.. / ...s / .e.." and tab.is_disabled("Undo")
  sweep(tab, [2, 0])
  tab.back()
  expect drawn(tab) == ".e.m / s..m / .t.m / c..m"
  tab.forward()
  tab.reload()
  expect drawn(tab) == "mmmc / .t.. / ...s / .e.."
}

test "the page opens where it was left, and a level picks up its unfinished box" {
  tab = open_box("/?box=tissues&number=2")
  sweep(tab, [2, 0])
  tab.click("Shoebox")
  expect open_label(tab) == "Shoebox No. 1" and tab.address() == "/?box=shoebox&number=1"
  tab.visit("/")
  expect open_label(tab) == "Shoebox No. 1"
  tab.click("Tissue box")
  expect open_label(tab) == "Tissue box No. 2"
}

test "a solved box stays solved, and counts once however often it's played" {
  set_time_limit(120s)
  tab = open_first_box()
  solve_first_box(tab)
  tab.reload()
  expect open_label(tab) == "Tissue box No. 1 ✓" and note(tab).starts_with("They fit!")
  tab.click("Start over")
  tab.reload()
  expect drawn(tab) == ".e.m / s... / .t.. / c..."
  solve_first_box(tab)
  expect tab.texts(css(".levels small")) == ["4×4 · 1 ✓", "5×5", "6×5", "6×6"]
  tab.click("Copy a link to this box")
  expect (tab.copied() else "").ends_with("/?box=tissues&number=1")
  tab.click("Next box")
  expect open_label(tab) == "Tissue box No. 2"
}

test "the game goes on when nothing can be saved" {
  set_time_limit(120s)
  tab = open_first_box()
  tab.set_storage_full(true)
  solve_first_box(tab)
  expect note(tab) == "They fit!"
  tab.click("Next box")
  expect open_label(tab) == "Tissue box No. 2"
}

test "what couldn't be saved is reported once, and is saved with the next move that can be" {
  set_time_limit(120s)
  (tab, other) = (open_first_box(), open_box("/?box=tissues&number=2"))
  tab.set_storage_full(true)
  solve_first_box(tab)
  expect tab.texts(css("[data-kind=error]")).size == 1
    and tab.is_visible("Your changes couldn't be saved on this device.")

  tab.set_storage_full(false)
  sweep(other, [2, 0])
  wait(200ms)
  tab.click("Next box")
  expect drawn(tab) == "mmmc / .t.. / ...s / .e.."
  tab.visit("/?box=tissues&number=1")
  expect open_label(tab) == "Tissue box No. 1 ✓"
}

test "the box that was set in advance is only used for its own label" {
  set_time_limit(120s)
  tab = open_box("/?box=tissues&number=2")
  tab.click("Previous number")
  wait(200ms)
  expect table_shown(tab) == first_box(:tissues).rows

  // The second tissue box is now ready and waiting.
  tab.click("Shoebox")
  wait(200ms)
  expect table_shown(tab) == first_box(:shoebox).rows
}

test "crosses, an undo and a hint that's taken are all saved, and half a stroke isn't" {
  set_time_limit(120s)
  tab = open_first_box()
  tab.click("Hint")
  tab.click("Do it for me")
  sweep(tab, [4, 0])
  tab.click("Undo")
  tab.reload()
  expect drawn(tab) == ".e.m / s..m / .t.m / c..m"

  // With the four other cats crossed out of the corner, the next hint has only Soot left.
  tab.click("Rule out")
  for name in ["Mango", "Tofu", "Earl", "Cocoa"] {
    tab.click(name)
    sweep(tab, [0])
  }

  tab.click("Paint")
  point_to(tab, 9)
  tab.pointer_down()
  point_to(tab, 10)
  expect drawn(tab).ends_with(".ttm / c..m")
  tab.reload()
  tab.pointer_up()
  expect drawn(tab).ends_with(".t.m / c..m")
  tab.click("Hint")
  expect note(tab) == "Only Soot is left for the marked square."
}

// All that the player can see of their progress in the box that's open.
fn progress_shown(tab: BrowserTab) -> List<Text> {
  [drawn(tab), open_label(tab), tab.texts(css(".levels small, .entry")).join(" | ")]
}

test "a crash undoes no kind of move, whether or not the box was saved before" {
  set_time_limit(120s)
  tab = open_first_box()
  var on_disk = texts_stored(tab)
  sweep(tab, [3, 15])
  if each(false, true) { on_disk = texts_stored(tab) }

  sweep(tab, [4, 0])
  match each("paint", "erase", "undo", "hint", "start over", "win", "next box") {
    "paint" => sweep(tab, [9, 10])
    "erase" => {
      tab.click("Erase")
      sweep(tab, [7])
    }
    "undo" => tab.click("Undo")
    "hint" => for target in ["Hint", "Do it for me"] { tab.click(target) }
    "start over" => tab.click("Start over")
    "win" => solve_first_box(tab)
    else => tab.click("Next number")
  }

  before = progress_shown(tab)
  crash(tab, on_disk)
  expect progress_shown(tab) == before
}

test "a trial outlasts a reload, a crash or another box, and either of two tabs can end it" {
  set_time_limit(120s)
  tab = open_first_box()
  use_tool(tab, "Paint", :soot, 0)
  use_tool(tab, "Suppose", :earl, 5)
  sweep(tab, [6])
  absence = each("reload", "crash", "another box")
  match absence {
    "reload" => tab.reload()
    "crash" => crash(tab, Map())
    else => {
      tab.click("Next number")
      expect not is_in_trial(tab)
      tab.click("Previous number")
    }
  }

  other = open_first_box()
  for it in [tab, other] {
    expect note(it) == "Supposing Earl at row 2, column 2."
    expect read_square(it, 2, 3) == "Earl, in this trial."
  }

  (if absence == "crash" { other } else { tab }).click("Take it back")
  for it in [tab, other] {
    expect not is_in_trial(it) and drawn(it) == "se.m / s... / .t.. / c..."
  }
}

test "Next box passes over those that are solved" {
  set_time_limit(120s)
  tab = open_first_box()
  tab.store(
    :local,
    "too-many-cats",
    `{"solved":[{"level":"tissues","number":1},{"level":"tissues","number":2}]}`,
  )
  wait(200ms)
  tab.click("Next box")
  expect tab.address() == "/?box=tissues&number=3"
}
