#!/usr/bin/env python3
"""Measures the built site's buttons in many windows, with a finger or a mouse, and with large text.

A page test can't change the browser's font size, and takes too long over this many windows.
"""
import json
import random

from chromium import (ALL_BUT_THE_LAST, NO_DRAWING, browser, new_profile, open_afresh,
                      open_blank_box, run)

# The place of each of the slip's buttons, by its name.
BUTTONS = """buttons = () => [...document.querySelectorAll(".slip button:not(dialog *)")].map(it =>
  ({name: it.ariaLabel ?? it.textContent, ...it.getBoundingClientRect().toJSON()}))"""

# Says what doesn't fit, once the note is in its own place. `least` has each button at its smallest.
FAULTS = """faults = (least = []) => {
  scrollTo(0, 99999);
  const page = document.documentElement, all = buttons(), found = [];
  const slip = document.querySelector(".slip").getBoundingClientRect();
  const shared = (a, b, from, to) => Math.min(a[to], b[to]) - Math.max(a[from], b[from]);
  for (const [at, it] of all.entries()) {
    if (it.left < slip.left || it.right > slip.right || it.top < slip.top || it.bottom > slip.bottom)
      found.push(`${it.name} is off the slip.`);
    if (it.left < 0 || it.right > page.clientWidth) found.push(`${it.name} is out of the window.`);
    for (const other of all.slice(0, at)) {
      if (shared(it, other, "left", "right") > 0.01 && shared(it, other, "top", "bottom") > 0.01)
        found.push(`${it.name} overlaps ${other.name}.`);
    }
  }
  for (const {name, width, height} of least) {
    if (!all.some(it => it.name == name && it.width > width - 0.1 && it.height > height - 0.1))
      found.push(`${name} has shrunk or gone.`);
  }
  for (const it of document.querySelectorAll(".slip button:not(th *), dialog")) {
    if (it.scrollWidth > it.clientWidth) found.push(`"${it.textContent.slice(0, 30)}" is cut off.`);
  }
  if (page.scrollWidth > page.clientWidth) found.push("The page scrolls sideways.");
  return found.join(" ");
}"""


# The left, top, width and height of the box, the table, the eight buttons and the note.
PLACES = """[...document.querySelectorAll("#board, .contacts, .toolbar button, .note")].map(it => {
  const {x, y, width, height} = it.getBoundingClientRect();
  return [x, y, width, height].map(Math.round).join(" ");
}).join(", ")"""

USUAL_PLACES = {
    (375, 667, 16, True): "60 75 256 256, 14 333 347 184, "
        "17 522 39 28, 57 522 59 28, 117 522 43 28, 162 522 61 28, "
        "233 520 32 32, 265 520 32 32, 297 520 32 32, 329 520 32 32, 14 555 347 65",
    (667, 375, 16, True): "8 118 256 256, 278 4 375 184, "
        "281 193 39 28, 321 193 59 28, 382 193 43 28, 426 193 61 28, "
        "525 191 32 32, 557 191 32 32, 589 191 32 32, 621 191 32 32, 278 226 375 65",
    (844, 390, 16, True): "61 75 314 314, 440 4 388 185, "
        "443 194 39 28, 483 194 59 28, 543 194 43 28, 588 194 61 28, "
        "700 192 32 32, 732 192 32 32, 764 192 32 32, 796 192 32 32, 440 227 388 65",
    (1280, 800, 16, False): "24 94 632 632, 696 142 544 312, "
        "699 480 71 26, 771 480 94 26, 866 480 75 26, 943 480 96 26, "
        "1059 477 73 32, 1136 477 32 32, 1172 477 32 32, 1208 477 32 32, 696 521 544 144",
}


def paint_one_square(tab, site, screen):
    tab.use_screen(*screen)
    open_blank_box(tab, site)
    tab.evaluate("board.scrollIntoView()")
    tab.tap(7)
    tab.evaluate("scrollTo(0, 0)")
    assert len(tab.saved_marks()) == 1, "The square wasn't painted."


def find_usual_places(tab, site):
    for screen, usual in USUAL_PLACES.items():
        paint_one_square(tab, site, screen)
        places = tab.evaluate(PLACES)
        yield screen, "" if places == usual else f"The parts have moved to {places}."


def paint_with_large_text(tab, site):
    for screen in [(320, 568, 24), (768, 1024, 20)]:
        paint_one_square(tab, site, screen)
        yield screen, tab.evaluate("faults()")


def show_everything(tab, site):
    """Shows each set of buttons and each dialog in turn, and yields some words that come with it."""
    open_afresh(tab, site, "?box=crate&number=7")
    tab.press_buttons(*["Hint", "Do it for me"] * 9, "Hint")
    yield "Let me try it"

    tab.evaluate("navigator.clipboard.writeText = async () => {}")
    tab.press_buttons("Let me try it", "Copy a link with my marks")
    yield "Your trial was left out."

    open_afresh(tab, site, ALL_BUT_THE_LAST)
    tab.wait_for(".link-news")
    tab.press_buttons("Hint", "Do it for me")
    yield "They fit!"

    # The counts of solved boxes and the box's number make the masthead wider.
    solved = [{"level": level, "number": 99999 - back}
              for level in ["tissues", "shoebox", "parcel", "crate"] for back in range(1000)]
    tab.evaluate(f"localStorage['too-many-cats'] = '{json.dumps({'solved': solved, 'games': []})}'")
    tab.open_box(site + "?box=tissues&number=99999")
    yield "6×6 · 1000 ✓No. 99999 ✓"

    open_blank_box(tab, site)
    tab.press_buttons("Hint", "Do it for me", "How to play")
    yield "Showing a friend"

    tab.evaluate("navigator.clipboard.writeText = () => Promise.reject()")
    tab.press_buttons("Back to the cats", "Copy a link with my marks")
    tab.wait_for(".by-hand")
    yield "so copy it from here."

    tab.open_box(site + ALL_BUT_THE_LAST)
    tab.wait_for("dialog")
    yield "Use the link's marks?"


def draw_windows(rng, count):
    """For each font size, the narrowest window and some others, of which half are under 800 wide."""
    for font in range(16, 25):
        for width in [320] + [round(320 * 6.25 ** rng.random()) for _ in range(count)]:
            yield width, round(320 * 4.5 ** rng.random()), font


def buttons_at(tab, *screen):
    tab.use_screen(*screen)
    return json.loads(tab.evaluate("JSON.stringify(buttons())"))


def try_many_windows(tab, site):
    rng = random.Random(1)
    for words in show_everything(tab, site):
        assert words in tab.text("body"), f"It doesn't say {words}"
        for is_touch in [True, False]:
            least = buttons_at(tab, 375, 667, 16)
            if not is_touch:
                # A mouse's tools are a little lower than a phone's.
                for small, large in zip(least, buttons_at(tab, 1280, 800, 16, False)):
                    small["height"] = min(small["height"], large["height"])

            for window in draw_windows(rng, 10):
                tab.use_screen(*window, is_touch)
                case = (words, *window, "finger" if is_touch else "mouse")
                yield case, tab.evaluate(f"faults({json.dumps(least)})")


def main(chromium, site):
    with new_profile() as profile, browser(chromium, profile) as tab:
        tab.run_in_each_page(NO_DRAWING, BUTTONS, FAULTS)
        checks = [find_usual_places, paint_with_large_text, try_many_windows]
        results = [result for check in checks for result in check(tab, site)]
        failures = [f"{case}: {faults}" for case, faults in results if faults != ""]
        assert not failures, "\n".join([f"{len(failures)} of {len(results)} don't fit.", *failures])


if __name__ == "__main__":
    run(main)
