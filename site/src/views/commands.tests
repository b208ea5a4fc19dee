import random
import test_tabs { role }
import ../helpers/canvas { board, drawn }
import ../helpers/player {
  cursor, is_in_trial, note, open_box, open_first_box, open_hint, point_to, press_all, sweep,
}
import ../helpers/saves { game_key }
import ../rules/box { Box, Side }

with test_tabs

test "a box can be solved with the keys alone" {
  set_time_limit(120s)
  tab = open_first_box()
  tab.focus(board())
  press_all(tab, "down right up")
  expect cursor(tab) == "Row 1, column 4: Mango's face."
  press_all(tab, "shift+down shift+down shift+down left x 2 space")
  expect cursor(tab) == "Row 4, column 3: bare, not Soot."
  press_all(tab, "p 3 space shift+up 5 down left enter left up 2 space up up space")
  expect drawn(tab) == "se.m / s..m / sttm / cctm"
  press_all(tab, "right shift+right shift+down shift+left")
  expect note(tab) == "They fit!"
  press_all(tab, "ctrl+z")
  expect cursor(tab) == "Row 2, column 2: bare."
}

test "Shift with the arrows rules a cat out of a run of squares" {
  tab = open_first_box()
  tab.focus(board())
  press_all(tab, "x down down")
  tab.key_down("shift")
  press_all(tab, "left left")
  tab.key_up("shift")
  expect cursor(tab) == "Row 2, column 2: bare, not Mango."
  tab.press("right")
  expect cursor(tab) == "Row 2, column 3: bare, not Mango."
}

table arrow_toward(side: Side) -> Str {
  :top    => "up"
  :right  => "right"
  :bottom => "down"
  :left   => "left"
}

test "a drag with the keys saves just what the same drag with the mouse does, and undoes as one" {
  set_time_limit(180s)
  (by_mouse, by_keys) = (open_first_box(), open_box("/", browser: "keys"))
  by_keys.press_in(board(), "down")
  (box, record) = (Box(4, 4), game_key("tissues-1"))
  var rng = random.new(1), at = 3
  for key in "x p x 2 x e p 4 x ctrl+z p x p ctrl+z e s s x".split(' ') {
    for tab in [by_mouse, by_keys] { tab.press(key) }

    var path: List<Int> = [at]
    by_keys.key_down("shift")
    while path.size < 5 {
      side = Side.all[rng.below(4)]
      at = box.beside(at, side) else continue
      by_keys.press(arrow_toward(side))
      path.push(at)
    }

    by_keys.key_up("shift")
    sweep(by_mouse, path)
    expect by_keys.stored(:unsent, record) == by_mouse.stored(:unsent, record)
  }

  expect by_keys.stored(:unsent, record) is some(text) and text.contains("trial")
}

test "a drag with the keys is kept if the focus leaves before Shift comes up" {
  set_time_limit(120s)
  tab = open_first_box()
  tab.press_in(board(), "down")
  tab.key_down("shift")
  press_all(tab, "down down")
  tab.focus("Hint")
  tab.key_up("shift")
  tab.reload()
  expect drawn(tab) == ".e.m / s..m / .t.m / c..."
}

test "Undo in the middle of a drag ends it" {
  set_time_limit(120s)
  tab = open_first_box()
  point_to(tab, 3)
  tab.pointer_down()
  point_to(tab, 11)
  tab.press("ctrl+z")
  point_to(tab, 15)
  tab.pointer_up()
  expect drawn(tab) == ".e.m / s... / .t.. / c..." and tab.is_disabled("Undo")
}

test "the help opens and closes, and keeps the keys from the game" {
  tab = open_first_box()
  tab.click("How to play")
  expect tab.has_text(role(:dialog), "Corners never count")
  expect tab.has_text(role(:dialog), "Keep it makes the trial's marks ordinary.")
  press_all(tab, "h escape")
  expect tab.count(role(:dialog)) == 0 and not tab.is_visible("Do it for me")
  tab.press("h")
  expect tab.is_visible("Do it for me")
}

test "a trial can be started, and ended in each way, with the keys alone" {
  set_time_limit(120s)
  tab = open_first_box()
  tab.focus(board())
  press_all(tab, "down down left 4 s space")
  expect note(tab) == "Supposing Earl at row 2, column 3."
  (key, words) = each(("k", "Earl"), ("b", "bare"), ("n", "bare, not Earl"))
  tab.press(key)
  expect not is_in_trial(tab) and cursor(tab) == "Row 2, column 3: {words}."
}

test "the key for Let me try it works on a what-if, and on no other hint" {
  set_time_limit(120s)
  tab = open_hint("/?box=crate&number=7", 9)
  tab.press("t")
  expect not is_in_trial(tab)
  tab.click("Do it for me")
  if not tab.is_visible("Do it for me") { tab.press("h") }
  tab.press("t")
  expect note(tab) == "Supposing Mango at row 1, column 3." and tab.is_focused(board())
}
