import test_tabs { css, role, wait }
import ./helpers/player { open_first_box, sweep }

with test_tabs

test "the sound stays off once it's been turned off" {
  tab = open_first_box()
  expect tab.attribute("Sound", "aria-pressed") == "true"
  tab.click("Sound")
  tab.reload()
  expect tab.attribute("Sound", "aria-pressed") == "false"
}

test "a button that's only a picture tells the keyboard its name, as it does the mouse" {
  set_time_limit(120s)
  tab = open_first_box()
  sweep(tab, [5])
  sweep(tab, [6])
  tab.click("Undo")
  tab.hover(css("h1"))
  tab.focus("Next number")
  var named = List<Text>()
  for _ in 0..16 {
    tab.press("tab")
    wait(400ms)
    named.append(tab.texts(role(:tooltip)))
  }

  expect named == ["Sound", "How to play", "Undo", "Redo", "Start over"]
  expect tab.count(css("[title]")) == 0
}

test "clicking about at random breaks nothing" {
  set_time_limit(180s)
  open_first_box().run_random_steps(60)
}
