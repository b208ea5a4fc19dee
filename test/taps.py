#!/usr/bin/env python3
"""Tries the built site on many touch screens, some with large text.

A page test can't change the browser's font size, and takes too long over this many taps.
"""
from chromium import ALL_BUT_THE_LAST, NO_DRAWING, SETTLE, browser, new_profile, open_afresh, run

# Each has a width, a height and the browser's font size.
SCREENS = [(320, 454, 16), (375, 553, 20), (375, 667, 16), (375, 667, 24), (768, 1024, 16),
           (568, 320, 16), (667, 375, 16), (667, 375, 24), (844, 390, 16), (1024, 600, 16)]

# All that a tap could change: the save, the cat, the tool, the box and any dialog.
STATE = """JSON.stringify([
  Object.keys(localStorage).filter(key => key.includes("/game-"))
    .map(key => localStorage[key].replace(/"turn":\\d+/, "")),
  [...document.querySelectorAll("[aria-pressed=true], dialog")].map(it => it.textContent),
  location.search,
])"""

# Notes each press of anything but the box, since pressing some buttons would change nothing.
WATCH = """strays = [];
for (const name of ["mousedown", "click"]) {
  addEventListener(name, event => {
    if (event.isTrusted && event.target != board) strays.push(event.target.outerHTML.slice(0, 80));
  }, true);
}"""


def touch(tab, square, across=4):
    """Taps a square with a finger, and returns False if it's covered or out of the window."""
    x, y = tab.middle_of(square, across)
    if not tab.evaluate(f"[-12, 12].every(by => document.elementFromPoint({x}, {y} + by) == board)"):
        return False

    tab.call("Input.dispatchTouchEvent", type="touchStart", touchPoints=[{"x": x, "y": y}])
    tab.evaluate(SETTLE)

    # No finger is quite still, so this would make a drag of the tap.
    assert tab.middle_of(square, across) == (x, y), f"Square {square} moved under the finger."
    tab.call("Input.dispatchTouchEvent", type="touchEnd", touchPoints=[])
    tab.evaluate(SETTLE)
    return True


def click(tab, square):
    tab.tap(square)
    tab.evaluate(SETTLE)
    return True


def tap_everywhere(tab, site, tap):
    """What each tap leaves. Each changes the note, by a trial, a refusal, a win or a hint's going."""
    left = {}

    def try_tap(name, square, scroll):
        tab.evaluate(f"strays = []; scrollTo(0, {scroll}); {SETTLE}")
        if tap(tab, square):
            strays = tab.evaluate("strays.join()")
            assert not strays, f"{name} in square {square} also pressed {strays}"
            left[name, square] = tab.evaluate(STATE)

    open_afresh(tab, site, ALL_BUT_THE_LAST)
    tab.wait_for(".link-news")
    for square in [0, 3, 5, 7, 8, 10, 13, 15]:
        tab.press_buttons("Start over", "Tofu", "Suppose")
        try_tap("Suppose", square, 0)

        # The page is scrolled as far as leaves the square in view.
        tool = ["Paint", "Rule out", "Erase"][square % 3]
        tab.press_buttons("Start over", "Tofu", tool, "Hint")
        try_tap(tool, square, f"scrollY + {tab.middle_of(square)[1]} - 20")

    open_afresh(tab, site, ALL_BUT_THE_LAST)
    tab.wait_for(".link-news")
    try_tap("The win", 15, 0)
    return left


def suppose_with_large_text(tab, site):
    tab.use_screen(375, 667, 24)
    open_afresh(tab, site, "?box=crate&number=7")
    for _ in range(9):
        tab.press_buttons("Hint", "Do it for me")
    before = tab.saved_marks()
    tab.press_buttons("Thanks", "Tofu", "Suppose")
    tab.evaluate("scrollTo(0, 0)")
    assert touch(tab, 15, across=6), "Row 3, column 4 is covered."
    found = [tab.text(part) for part in [".note b", ".chosen th", ".segmented [aria-pressed=true]"]]
    assert found == ["Supposing Tofu at row 3, column 4.", "Tofu", "Paint"], f"The tap left {found}"

    tab.open_box(site)
    tab.press_buttons("Take it back")
    assert len(before) == 19 and tab.saved_marks() == before, f"It went back to {tab.saved_marks()}"


def main(chromium, site):
    with new_profile() as profile, browser(chromium, profile) as tab:
        tab.run_in_each_page(NO_DRAWING, WATCH)

        # On any screen, a finger does just what a mouse does in a window that never has to scroll.
        expected = tap_everywhere(tab, site, click)
        for screen in SCREENS:
            print("Trying", screen, flush=True)
            tab.use_screen(*screen)
            left = tap_everywhere(tab, site, touch)
            assert len(left) > len(expected) / 2, f"It could only try {list(left)}"
            for tap, state in left.items():
                assert state == expected[tap], f"{tap} left {state}"

        suppose_with_large_text(tab, site)


if __name__ == "__main__":
    run(main)
