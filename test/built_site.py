#!/usr/bin/env python3
"""Tries the built site with a real worker, every mouse button, a clipboard that refuses, and a crash.

A page test's stand-in for the worker answers at once, its mouse has only two buttons, its clipboard
never refuses, and its browser can't be killed. This also measures the toasts' contrast.
"""
import json
import os
import time

from chromium import FIRST_WRITE, PLAY, browser, new_profile, open_blank_box, run, serve

CTRL, SHIFT = 2, 8

# A step back that's still under way could cancel the next visit.
GONE_BACK = """(async () => {
  for (let step = 0; step < 100 && location.hash; step++) {
    await new Promise(resolve => setTimeout(resolve, 20));
  }
})()"""

# Each toast's kind, and the contrast of its text with its background, as WCAG measures that.
TOASTS = """JSON.stringify([...document.querySelectorAll("[data-kind]")].map(toast => {
  const pen = new OffscreenCanvas(1, 1).getContext("2d");
  const {color, backgroundColor} = getComputedStyle(toast);
  const [dark, light] = [color, backgroundColor].map(shade => {
    pen.fillStyle = shade;
    pen.fillRect(0, 0, 1, 1);
    const [r, g, b] = [...pen.getImageData(0, 0, 1, 1).data].map(part => (part / 255) ** 2.2);
    return 0.2126 * r + 0.7152 * g + 0.0722 * b + 0.05;
  }).sort();
  return [toast.dataset.kind, light / dark];
}))"""


def solve_a_crate(tab, site):
    tab.open_box(site + "?box=crate&number=1")
    row = tab.evaluate("[...document.querySelectorAll('.row-mango b')].map(b => b.innerText).join(' ')")
    assert row == "0/7 0 0/5 0 0/4 ? ? ?", f"This isn't the crate that the tests know: {row}"
    note = tab.evaluate(PLAY)
    assert note and note.startswith("They fit!"), f"The hints didn't solve it: {note}"


def try_the_mouse(tab, site):
    """The main button paints, the other rules out, and the rest are the browser's."""
    for button, expected in [("left", [("mango", 0)]), ("right", [(None, 1)]),
                             ("middle", []), ("back", []), ("forward", [])]:
        open_blank_box(tab, site)

        # This gives Back somewhere to go without leaving the page.
        tab.evaluate("history.pushState(null, '', location.href + '#ahead')")
        tab.tap(0, button)
        if button == "back":
            tab.evaluate(GONE_BACK)

        left = [(mark.get("cat"), mark["crossed"]) for mark in tab.saved_marks()]
        assert left == expected, f"The mouse's {button} button left {left}"


def leave_for_a_slow_box(tab, site, doing):
    """Whatever was going on and whatever is tried meanwhile, the last box stays as it was saved."""
    open_blank_box(tab, site)
    tab.tap(0)
    if doing == "admiring a win":
        tab.evaluate(PLAY)

    before = (tab.saved_marks(), tab.slip())
    if doing == "dragging the mouse":
        tab.use_mouse("Pressed", 3)
        tab.use_mouse("Moved", 7)
    if doing == "dragging by the keys":
        tab.press("ArrowDown")
        tab.press("ArrowDown", SHIFT)
    assert (tab.slip() != before[1]) == doing.startswith("dragging"), f"It isn't {doing}."

    # From here on the worker is never asked, so the crate never comes.
    tab.evaluate("Worker.prototype.postMessage = () => {}")
    tab.click("Crate")
    tab.wait_for("main[inert]")
    tab.use_mouse("Released", 7)
    tab.tap(5)
    for key, modifiers in [("Shift", 0), ("z", CTRL), ("2", 0), ("h", 0)]:
        tab.press(key, modifiers)
    assert (tab.saved_marks(), tab.slip()) == before, f"After {doing}, it waits with: {tab.slip()}"

    tab.evaluate("history.back()")
    tab.wait_for("main:not([inert])")
    tab.use_mouse("Moved", 15, "none")
    assert (tab.saved_marks(), tab.slip()) == before, f"After {doing}, it's back with: {tab.slip()}"


def read_each_toast(tab, site):
    """The warning of damage, and both answers to copying a link, stand out from their backgrounds."""
    open_blank_box(tab, site)
    tab.evaluate("localStorage['too-many-cats'] = 'damaged'")
    tab.open_box(site)
    tab.evaluate(PLAY)
    for answer, kind in [("reject", "error"), ("resolve", "info")]:
        tab.evaluate(f"navigator.clipboard.writeText = () => Promise.{answer}()")
        tab.evaluate("document.querySelector('.note button:last-child').click()")
        tab.wait_for(f"[data-kind={kind}]")

    contrasts = dict(json.loads(tab.evaluate(TOASTS)))
    assert len(contrasts) == 3 and min(contrasts.values()) >= 4.5, f"The toasts have {contrasts}"


def send_a_crate_by_hand(chromium, site):
    """A refused link is shown, and gives a new browser all 155 crosses, from a site in a folder."""
    plain = site + "?box=crate&number=99999"
    with new_profile() as profile, browser(chromium, profile) as tab:
        tab.open_box(plain)
        tab.read_row(1)
        for cat in "12345":
            for key in ["ArrowUp"] * 5 + ["ArrowLeft"] * 5 + ["x", cat]:
                tab.press(key)
            for across in ["ArrowRight", "ArrowLeft"] * 3:
                for key in [across] * 5 + ["ArrowDown"]:
                    tab.press(key, SHIFT)
        tab.press("Shift")

        tab.evaluate("navigator.clipboard.writeText = async text => { window.copied = text }")
        tab.evaluate("document.querySelector('.share button').click()")
        tab.wait_for(".share small:not(:empty)")
        link = tab.evaluate("copied")
        assert link.startswith(plain) and len(link) <= len(plain) + 120, f"It copied {link}"

        for refusal in ["navigator.clipboard.writeText = () => Promise.reject()",
                        "delete Navigator.prototype.clipboard; document.execCommand = () => false"]:
            tab.evaluate(f"{refusal}; document.querySelector('.share button').click()")
            tab.wait_for("dialog textarea:focus", seconds=20)
            found = (tab.evaluate("getSelection().toString()"), tab.text(".share small"))
            assert found == (link, ""), f"After {refusal}, it has {found}"
            tab.evaluate("document.querySelector('dialog button').click()")
            tab.wait_for("body:not(:has(dialog))", seconds=20)

    with new_profile() as profile, browser(chromium, profile) as tab:
        tab.visit(link)
        tab.wait_for(".link-news")
        crosses = sum(said.count(", not ") for row in range(1, 7) for said in tab.read_row(row))
        found = (tab.text(".link-news"), crosses, tab.evaluate("location.href"))
        assert found == ("These marks came from a link.", 155, plain), f"The friend has {found}"


def crash_after_play(chromium, site):
    with new_profile() as profile:
        with browser(chromium, profile) as tab:
            tab.open_box(site + "?box=tissues&number=2")
            time.sleep(FIRST_WRITE)

            for number in [1, 2, 3]:
                tab.open_box(f"{site}?box=tissues&number={number}")
                tab.evaluate(PLAY)
            tab.open_box(site + "?box=shoebox&number=3")
            tab.click("Hint")

            # The last move has to outlast a reload that leaves it no time, and then the crash.
            tab.evaluate("document.querySelector('.note .primary').click(); location.reload()")
            time.sleep(3)

        with browser(chromium, profile) as tab:
            tab.open_box(site)
            assert tab.evaluate("location.search") == "?box=shoebox&number=3", "It lost its place."
            found = (tab.text(".levels small"), [said == "bare, not Mango." for said in tab.read_row(5)])
            assert found == ("4×4 · 3 ✓", [True, True, False, True, True]), f"A crash left {found}"


def crash_after_an_old_save(chromium, site):
    """A crash brings back neither the old save's marks, nor the warning of its damage."""
    old_save = json.dumps({
        "solved": [{"level": "tissues", "number": number} for number in [1, 0, 3]],
        "games": [{"label": {"level": "shoebox", "number": 3}, "marks": [{"crossed": 1}] * 25}]})
    with new_profile() as profile:
        with browser(chromium, profile) as tab:
            tab.visit(site + "icon.svg")
            tab.evaluate(f"localStorage['too-many-cats'] = '{old_save}'")
            time.sleep(FIRST_WRITE)
            tab.open_box(site + "?box=shoebox&number=3")
            tab.wait_for("[data-kind=warning]")
            assert "bare, not Mango." in tab.read_row(5), "The old save didn't open."
            tab.click("Start over")
            time.sleep(3)

        with browser(chromium, profile) as tab:
            tab.open_box(site + "?box=shoebox&number=3")
            found = (tab.text(".levels small"), "bare, not Mango." in tab.read_row(5), tab.evaluate(TOASTS))
            assert found == ("4×4 · 2 ✓", False, "[]"), f"A crash left {found}"


def crash_in_a_trial(chromium, site):
    """A trial is still open after a crash, in a second tab too, and ending it there ends it in both."""
    address = site + "?box=tissues&number=1"
    with new_profile() as profile:
        with browser(chromium, profile) as tab:
            tab.open_box(address)
            time.sleep(FIRST_WRITE)
            for keys, square in [("2", 0), ("4s", 5), ("", 6)]:
                for key in keys:
                    tab.press(key)
                tab.tap(square)
            time.sleep(3)

        with browser(chromium, profile) as tab:
            tab.open_box(address)
            first = tab.session
            tab.open_another()
            tab.open_box(address)
            tabs = [first, tab.session]
            for session in tabs:
                tab.switch_to(session)
                found = (tab.read_row(1)[0], tab.read_row(2)[1:3])
                expected = ("Soot, from before the trial.", ["Earl, supposed.", "Earl, in this trial."])
                assert found == expected, f"A crash left {found}"

            tab.press("b")
            for session in tabs:
                tab.switch_to(session)
                tab.wait_for(".note:not(:has(.finding))", seconds=20)
                found = (tab.read_row(1)[0], tab.read_row(2)[1:3])
                assert found == ("Soot.", ["bare.", "bare."]), f"Taking it back left {found}"


def main(chromium, site):
    with new_profile() as profile, browser(chromium, profile) as tab:
        solve_a_crate(tab, site)
        try_the_mouse(tab, site)
        for doing in ["dragging the mouse", "dragging by the keys", "admiring a win", "thinking"]:
            leave_for_a_slow_box(tab, site, doing)
        read_each_toast(tab, site)

    folder, name = os.path.split(os.path.abspath(os.environ["SITE"]))
    send_a_crate_by_hand(chromium, f"{serve(folder)}{name}/")
    crash_after_play(chromium, site)
    crash_after_an_old_save(chromium, site)
    crash_in_a_trial(chromium, site)


if __name__ == "__main__":
    run(main)
