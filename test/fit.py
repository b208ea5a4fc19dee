#!/usr/bin/env python3
"""Measures the built site's buttons in many windows, with a finger or a mouse, and with large text.

A page test can't change the browser's font size.
"""
from chromium import NO_DRAWING, browser, new_profile, open_blank_box, run

# Says what's wrong with the slip's buttons, once the note is in its own place.
FAULTS = """faults = () => {
  scrollTo(0, 99999);
  const page = document.documentElement, found = [];
  const slip = document.querySelector(".slip").getBoundingClientRect();
  const buttons = [...document.querySelectorAll(".slip button")].map(it =>
    ({name: it.ariaLabel ?? it.textContent, ...it.getBoundingClientRect().toJSON()}));
  const shared = (a, b, from, to) => Math.min(a[to], b[to]) - Math.max(a[from], b[from]);
  for (const [at, it] of buttons.entries()) {
    if (it.left < slip.left || it.right > slip.right || it.top < slip.top || it.bottom > slip.bottom)
      found.push(`${it.name} is off the slip.`);
    if (it.left < 0 || it.right > page.clientWidth) found.push(`${it.name} is out of the window.`);
    for (const other of buttons.slice(0, at)) {
      if (shared(it, other, "left", "right") > 0.01 && shared(it, other, "top", "bottom") > 0.01)
        found.push(`${it.name} overlaps ${other.name}.`);
    }
  }
  if (page.scrollWidth > page.clientWidth) found.push("The page scrolls sideways.");
  return found.join(" ");
}"""


def paint_with_large_text(tab, site):
    for screen in [(320, 568, 24), (768, 1024, 20)]:
        tab.use_screen(*screen)
        open_blank_box(tab, site)
        tab.evaluate("board.scrollIntoView()")
        tab.tap(7)
        assert len(tab.saved_marks()) == 1, "The square wasn't painted."
        yield screen, tab.evaluate("faults()")


def main(chromium, site):
    with new_profile() as profile, browser(chromium, profile) as tab:
        tab.run_in_each_page(NO_DRAWING, FAULTS)
        failures = [f"{case}: {faults}" for case, faults in paint_with_large_text(tab, site) if faults]
        assert not failures, "\n".join(failures)


if __name__ == "__main__":
    run(main)
