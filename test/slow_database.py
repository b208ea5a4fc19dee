#!/usr/bin/env python3
"""Kills a browser that has unwritten moves, and opens the built site again with a slow database."""
import contextlib
import shutil
import time

from chromium import browser, new_profile, run

BOX = "?box=tissues&number=1"

# Holds back the answers to some number of requests to open a database.
SLOW = """{
  const open = IDBFactory.prototype.open;
  let left = %d;
  IDBFactory.prototype.open = function (...details) {
    const request = open.apply(this, details);
    if (left-- > 0) request.addEventListener("success", event => {
      event.stopImmediatePropagation();
      setTimeout(() => request.dispatchEvent(new Event("success")), %d * 1000);
    }, {once: true});
    return request;
  };
}"""


def crash(chromium, site, profile):
    """Mango gets three squares, of which only the first has reached local storage's file."""
    with browser(chromium, profile) as tab:
        tab.open_box(site + BOX)
        tab.tap(7)
        time.sleep(8)
        tab.tap(11)
        tab.tap(15)
        time.sleep(3)


@contextlib.contextmanager
def come_back(chromium, crashed, database):
    """A copy of the browser that crashed. A script changes its database for the first visit."""
    with new_profile() as profile:
        shutil.copytree(crashed, profile, symlinks=True, dirs_exist_ok=True)
        with browser(chromium, profile) as tab:
            tab.call("Page.enable")
            source = f"if (!sessionStorage.visited) {{ sessionStorage.visited = 1; {database} }}"
            tab.call("Page.addScriptToEvaluateOnNewDocument", source=source)
            yield tab


def paint_at_once(chromium, site, crashed):
    with come_back(chromium, crashed, SLOW % (99, 5)) as tab:
        tab.open_box(site + BOX)
        tab.press("2")
        tab.tap(0)
        time.sleep(3)
        tab.open_box(site + BOX)
        found = [tab.read_row(1)[0]] + [tab.read_row(row)[3] for row in [2, 3, 4]]
        assert found == ["Soot."] + ["Mango."] * 3, f"A tap after a crash left {found}"


def main(chromium, site):
    with new_profile() as crashed:
        crash(chromium, site, crashed)
        paint_at_once(chromium, site, crashed)


if __name__ == "__main__":
    run(main)
