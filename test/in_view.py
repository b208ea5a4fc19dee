#!/usr/bin/env python3
"""Has the built site say each kind of thing on many screens, and looks for it in the window."""
from chromium import ALL_BUT_THE_LAST, NO_DRAWING, SETTLE, browser, new_profile, open_afresh, run

# Each has a width, a height and the browser's font size.
ROOMY = [(375, 667, 16), (667, 375, 16), (844, 390, 16), (932, 430, 16), (700, 650, 16),
         (1024, 600, 16), (1280, 650, 16), (768, 1024, 16)]
SMALL = [(320, 454, 16), (640, 360, 16), (568, 320, 16), (480, 320, 16),
         (320, 568, 24), (375, 667, 24), (667, 375, 24), (844, 390, 24)]

# Names the parts that aren't wholly in the window, or that have something over them.
HIDDEN = """hidden = selector => [...document.querySelectorAll(selector)].filter(part => {
  const {left, top, right, bottom} = part == board ? floor() : part.getBoundingClientRect();
  const is_inside = left > -1 && top > -1 && right < innerWidth + 1 && bottom < innerHeight + 1;
  const is_clear = y => part.contains(document.elementFromPoint((left + right) / 2, y));
  return !is_inside || !is_clear(top + 2) || !is_clear(bottom - 2);
}).map(part => part.id || part.textContent).join(" | ")"""

NOTE = ".note :is(h2, p, button)"


def say_everything(tab, site, is_roomy):
    def look(words, parts=NOTE):
        said = tab.evaluate(f"{SETTLE}.then(() => document.body.textContent)")
        assert words in said, f"It doesn't say {words}"
        if is_roomy and "dialog" not in parts:
            parts += ", #board, .lit"
        hidden = tab.evaluate(f"hidden('{parts}')")
        assert not hidden, f"With {words!r}, these are out of view: {hidden}"

    def open_link(query):
        tab.open_box(site + query)
        tab.wait_for(".link-news, dialog")

    def use_square(tool, row, column):
        """The keys scroll nothing, so the page has to bring its answer into view."""
        tab.press_buttons(tool)
        tab.evaluate("board.focus({preventScroll: true})")
        for key in ["ArrowUp"] * 4 + ["ArrowLeft"] * 3 + ["ArrowDown"] * (row - 1):
            tab.press(key)
        for key in ["ArrowRight"] * (column - 1) + [" "]:
            tab.press(key)

    # The eighth of these is the longest hint in the first 2,000 crates.
    open_afresh(tab, site, "?box=crate&number=693")
    for number in range(1, 9):
        if number > 1:
            tab.press_buttons("Do it for me")
        for scroll in [9999, 0]:
            tab.evaluate(f"scrollTo(0, {scroll})")
            tab.press_buttons("Hint", "Thanks", "Hint")
            look("Do it for me")

    tab.press_buttons("Let me try it")
    look("Supposing", NOTE + (", .segmented" if is_roomy else ""))

    open_link(ALL_BUT_THE_LAST[:-1])
    look("The link's marks couldn't be read.")
    use_square("Suppose", 2, 1)
    look("is already taken by Soot.")
    tab.press_buttons("Tofu")
    use_square("Suppose", 2, 3)
    look("Supposing")
    use_square("Paint", 2, 4)
    look("Dead end: ")
    use_square("Suppose", 1, 1)
    look("One trial at a time")
    open_link("?box=crat&marks=40")
    look("The link's box couldn't be read.")

    open_link(ALL_BUT_THE_LAST)
    look("Use the link's marks?", "dialog :is(h2, p, button)")
    tab.press_buttons("Use the link's")
    look("These marks came from a link.")
    tab.evaluate("navigator.clipboard.writeText = async () => {}")
    tab.press_buttons("Copy a link with my marks")
    look("Link copied.", ".share > *")
    tab.evaluate("navigator.clipboard.writeText = () => Promise.reject()")
    tab.press_buttons("Copy a link with my marks")
    tab.wait_for("dialog")
    look("so copy it from here.", "dialog > *")
    tab.press_buttons("Back to the cats", "Mango")

    tab.evaluate("scrollTo(0, 0)")
    use_square("Paint", 4, 4)
    look("They fit!")
    open_link("?box=crat&marks=40")
    look("They fit!")
    if is_roomy:
        tab.evaluate("scrollTo(0, 0)")
        look("✓", "nav button")


def main(chromium, site):
    with new_profile() as profile, browser(chromium, profile) as tab:
        tab.run_in_each_page(NO_DRAWING, HIDDEN)
        failures = []
        for screen in ROOMY + SMALL:
            tab.use_screen(*screen)
            try:
                say_everything(tab, site, screen in ROOMY)
            except AssertionError as failure:
                failures.append(f"{screen}: {failure}")
        assert not failures, "\n".join(failures)


if __name__ == "__main__":
    run(main)
