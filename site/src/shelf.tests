import test_tabs { BrowserTab, css, open_blank_tab, wait }
import ./player { drawn, note, open_box, open_first_box, solve_first_box, sweep }

with test_tabs

fn open_label(tab: BrowserTab) -> Text {
  wait(200ms)
  level = tab.texts(css(".levels [aria-pressed=true] b")).join("")
  "{level} {tab.texts(css(".box-number")).join("")}"
}

test "each box keeps its own paint, through a reload and the Back button" {
  set_time_limit(120s)
  tab = open_first_box()
  expect tab.is_disabled("Previous number")
  sweep(tab, [3, 15])
  tab.click("Next number")
  expect drawn(tab) == "..mc / .t.. / ...s / .e.." and tab.is_disabled("Undo")
  sweep(tab, [2, 0])
  tab.back()
  expect drawn(tab) == ".e.m / s..m / .t.m / c..m"
  tab.forward()
  tab.reload()
  expect drawn(tab) == "mmmc / .t.. / ...s / .e.."
}

test "the page opens where it was left, and a level picks up its unfinished box" {
  tab = open_box("/?box=tissues&number=2")
  sweep(tab, [2, 0])
  tab.click("Shoebox")
  expect open_label(tab) == "Shoebox No. 1" and tab.address() == "/?box=shoebox&number=1"
  tab.visit("/")
  expect open_label(tab) == "Shoebox No. 1"
  tab.click("Tissue box")
  expect open_label(tab) == "Tissue box No. 2"
}

test "a solved box stays solved, and counts once however often it's played" {
  set_time_limit(120s)
  tab = open_first_box()
  solve_first_box(tab)
  tab.reload()
  expect open_label(tab) == "Tissue box No. 1 ✓" and note(tab).starts_with("They fit!")
  tab.click("Start over")
  tab.reload()
  expect drawn(tab) == ".e.m / s... / .t.. / c..."
  solve_first_box(tab)
  expect tab.texts(css(".levels small")) == ["4×4 · 1 ✓", "5×5", "6×5", "6×6"]
  tab.click("Copy a link to this box")
  expect (tab.copied() else "").ends_with("/?box=tissues&number=1")
  tab.click("Next box")
  expect open_label(tab) == "Tissue box No. 2"
}

test "an address that names no box opens the first" {
  tab = open_box(each("/?box=bathtub", "/?box=crate&number=0", "/?box=crate&number=1e9"))
  expect open_label(tab) == "Tissue box No. 1" and tab.address() == "/?box=tissues&number=1"
}

test "a damaged save can't break the box or cover a face" {
  set_time_limit(120s)
  all_soot = List.filled(16, `{"cat":"soot"}`).join(",")
  (marks, expected) = each(
    (`{"crossed":99}`, ".e.m / s... / .t.. / c..."),
    (`{"cat":"soot"}`, ".e.m / s... / .t.. / c..."),
    (all_soot, "sesm / ssss / stss / csss"),
  )

  tab = open_blank_tab()
  game = `{"label":{"level":"tissues","number":1},"marks":[` + marks + "]}"
  tab.store(:local, "too-many-cats", `{"games":[` + game + "]}")
  tab.visit("/")
  expect drawn(tab) == expected
}

test "two tabs share a box's paint, and leave each other's boxes alone" {
  set_time_limit(120s)
  (first, second, other) = (open_first_box(), open_first_box(), open_box("/?box=tissues&number=2"))
  sweep(first, [3, 15])
  wait(200ms)
  sweep(second, [4, 0])
  sweep(other, [2, 0])
  expect drawn(first) == "se.m / s..m / .t.m / c..m" and first.is_disabled("Undo")
  expect second.is_enabled("Undo") and open_label(second) == "Tissue box No. 1"
  other.reload()
  expect drawn(other) == "mmmc / .t.. / ...s / .e.."
}

test "the game goes on when nothing can be saved" {
  set_time_limit(120s)
  tab = open_first_box()
  tab.set_storage_full(true)
  solve_first_box(tab)
  expect note(tab) == "They fit!"
  tab.click("Next box")
  expect open_label(tab) == "Tissue box No. 2"
}
