#!/usr/bin/env python3
"""Kills a browser that has unwritten moves, and opens the built site again with a slow database."""
import concurrent.futures
import contextlib
import shutil
import time

from chromium import NO_DRAWING, PLAY, browser, new_profile, run

BOX = "?box=tissues&number=1"

# Holds back the answers to some number of requests to open a database.
SLOW = """{
  const open = IDBFactory.prototype.open;
  let left = %d;
  IDBFactory.prototype.open = function (...details) {
    const request = open.apply(this, details);
    if (left-- > 0) request.addEventListener("success", event => {
      event.stopImmediatePropagation();
      setTimeout(() => request.dispatchEvent(new Event("success")), %d * 1000);
    }, {once: true});
    return request;
  };
}"""

SILENT = "IDBFactory.prototype.open = () => new EventTarget()"
REFUSING = "IDBFactory.prototype.open = () => { throw new DOMException('', 'SecurityError') }"

WARNING = "document.querySelector('[data-kind=warning]')?.textContent ?? ''"


def crash(chromium, site, profile):
    """Mango gets three squares, of which only the first has reached local storage's file."""
    with browser(chromium, profile) as tab:
        tab.open_box(site + BOX)
        tab.tap(7)
        time.sleep(8)
        tab.tap(11)
        tab.tap(15)
        time.sleep(3)


@contextlib.contextmanager
def come_back(chromium, crashed, database):
    """A copy of the browser that crashed. A script changes its database for the first visit."""
    with new_profile() as profile:
        shutil.copytree(crashed, profile, symlinks=True, dirs_exist_ok=True)
        with browser(chromium, profile) as tab:
            once = f"if (!sessionStorage.visited) {{ sessionStorage.visited = 1; {database} }}"
            tab.run_in_each_page(NO_DRAWING, once)
            yield tab


def paint_at_once(chromium, site, crashed):
    with come_back(chromium, crashed, SLOW % (99, 5)) as tab:
        tab.open_box(site + BOX)
        tab.press("2")
        tab.tap(0)
        time.sleep(3)
        tab.open_box(site + BOX)
        found = [tab.read_row(1)[0]] + [tab.read_row(row)[3] for row in [2, 3, 4]]
        assert found == ["Soot."] + ["Mango."] * 3, f"A tap after a crash left {found}"


def open_whole_or_warn(chromium, site, crashed, database, is_in_time):
    """Any move would be saved over the last ones, so none is possible until they're back, or the
    player has been warned. The warning stays, and the box can be solved either way."""
    with come_back(chromium, crashed, database) as tab:
        began = time.monotonic()
        tab.open_box(site + BOX)
        assert time.monotonic() - began < 20, f"It's slow to start after: {database}"
        bare, warning = tab.text(".note p"), tab.evaluate(WARNING)
        if is_in_time:
            assert (bare, warning) == ("8 squares left to fill.", ""), f"{bare} {warning} after: {database}"
        else:
            assert "moves may be lost" in warning, f"{bare} No warning after: {database}"

        assert tab.evaluate(PLAY).startswith("They fit!"), f"It can't be played after: {database}"
        time.sleep(0 if is_in_time else 6)
        assert tab.evaluate(WARNING) == warning, f"The warning changed after: {database}"


def play_without_a_database(chromium, site, database):
    """The game goes on in a new browser too, and its moves outlast a reload."""
    with new_profile() as profile, browser(chromium, profile) as tab:
        tab.run_in_each_page(NO_DRAWING, database)
        began = time.monotonic()
        tab.open_box(site + BOX)
        assert time.monotonic() - began < 20, f"It's slow to start after: {database}"
        assert tab.evaluate(PLAY).startswith("They fit!"), f"It can't be played after: {database}"
        tab.open_box(site + BOX)
        assert tab.text(".note h2") == "They fit!", f"It wasn't saved after: {database}"


def main(chromium, site):
    databases = [(SLOW % (1, seconds), seconds < 12) for seconds in [15, 8, 4, 0]]
    databases += [(SILENT, False), (REFUSING, False)]
    with new_profile() as crashed, concurrent.futures.ThreadPoolExecutor(4) as pool:
        tries = [pool.submit(play_without_a_database, chromium, site, it) for it in [SILENT, REFUSING]]
        crash(chromium, site, crashed)
        tries += [pool.submit(paint_at_once, chromium, site, crashed)]
        tries += [pool.submit(open_whole_or_warn, chromium, site, crashed, *it) for it in databases]
        failures = [str(it.exception()) for it in tries if it.exception()]
        assert not failures, "\n".join(failures)


if __name__ == "__main__":
    run(main)
