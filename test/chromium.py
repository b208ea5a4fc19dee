"""What the scripts beside this one use to serve the built site, and to play it in Chromium."""
import contextlib
import functools
import http.server
import json
import os
import shutil
import signal
import subprocess
import sys
import tempfile
import threading
import time

# Chromium writes a site's texts to disk within this many seconds of the first being stored, and
# then only once a minute. A crash that's to lose anything has to let that first write go by.
FIRST_WRITE = 6

# Drawing the cats takes most of the time of a script that never looks at them.
NO_DRAWING = "requestAnimationFrame = () => 0"

# The first tissue box, in which only the last square is bare.
ALL_BUT_THE_LAST = "?box=tissues&number=1&marks=40008000008080204000602000a06000e0d68986"

# Defines floor(), which gives the place in the window of a square box's floor. That's the middle 78%
# of the canvas, which is said again here so that a slip in the drawing can't move the tests with it.
FLOOR = """floor = () => {
  const {x, y, width} = board.getBoundingClientRect();
  return new DOMRect(x + 0.11 * width, y + 0.11 * width, 0.78 * width, 0.78 * width);
}"""

SETTLE = "new Promise(resolve => setTimeout(resolve))"

PLAY = """(async () => {
  const button = words => [...document.querySelectorAll("button")].find(it => it.innerText == words);
  for (let step = 0; step < 200 && !button("Next box"); step++) {
    (button("Do it for me") ?? button("Hint")).click();
    await new Promise(resolve => setTimeout(resolve, 20));
  }
  return document.querySelector(".note").innerText;
})()"""


class QuietHandler(http.server.SimpleHTTPRequestHandler):
    def log_message(self, *_):
        pass


class Tab:
    """A tab of Chromium's, driven by its debugging protocol over two pipes."""

    def __init__(self, chromium, profile):
        flags = ["--headless", "--no-sandbox", "--remote-debugging-pipe", "--window-size=1280,800"]
        self.process = subprocess.Popen(
            ["sh", "-c", 'exec "$@" 3<&0 4>&1 >/dev/null 2>&1', "sh", chromium, *flags,
             f"--user-data-dir={profile}"],
            stdin=subprocess.PIPE, stdout=subprocess.PIPE, start_new_session=True)
        self.last_id = 0
        self.open_another()

    def open_another(self):
        """Opens a tab in the same browser, and drives that one from now on."""
        self.session = {}
        target = self.call("Target.createTarget", url="about:blank")
        self.session = self.call("Target.attachToTarget", flatten=True, **target)
        self.run_in_each_page(FLOOR)

    def switch_to(self, session):
        self.session = session
        self.call("Page.bringToFront")

    def call(self, method, **params):
        self.last_id += 1
        request = {"id": self.last_id, "method": method, "params": params, **self.session}
        self.process.stdin.write(json.dumps(request).encode() + b"\0")
        self.process.stdin.flush()
        while (reply := self.receive()).get("id") != self.last_id:
            pass
        return reply["result"]

    def run_in_each_page(self, *sources):
        self.call("Page.enable")
        for source in sources:
            self.call("Page.addScriptToEvaluateOnNewDocument", source=source)

    def visit(self, url):
        """Waits for the page to load, since a question that's asked sooner may never be answered."""
        self.call("Page.enable")
        self.call("Page.navigate", url=url)
        while self.receive().get("method") != "Page.domContentEventFired":
            pass

    def receive(self):
        message = bytearray()
        while (byte := self.process.stdout.read(1)) != b"\0":
            if not byte:
                sys.exit("Chromium stopped.")
            message += byte
        return json.loads(message)

    def evaluate(self, script):
        reply = self.call("Runtime.evaluate", expression=script, awaitPromise=True)
        return reply["result"].get("value")

    def wait_for(self, selector, seconds=90):
        deadline = time.monotonic() + seconds
        while not self.evaluate(f"document.querySelector('{selector}') != null"):
            if time.monotonic() > deadline:
                sys.exit(f"No {selector} came. The page says: {self.evaluate('document.body.innerText')}")
            time.sleep(0.05)

    def click(self, label):
        self.evaluate(f"document.querySelector('[aria-label=\"{label}\"]').click()")

    def press_buttons(self, *labels):
        """This scrolls nothing, wherever the buttons are."""
        for label in labels:
            self.evaluate(f"""[...document.querySelectorAll("button")]
                .find(it => (it.ariaLabel ?? it.textContent) == "{label}").click(); {SETTLE}""")

    def use_screen(self, width, height, font, is_touch=True):
        """Makes this a touch screen or a window with a mouse, in a browser with that font size."""
        self.call("Emulation.setDeviceMetricsOverride", width=width, height=height,
                  deviceScaleFactor=1, mobile=is_touch)
        self.call("Emulation.setTouchEmulationEnabled", enabled=is_touch)
        self.call("Page.setFontSizes", fontSizes={"standard": font})

    def middle_of(self, square, across=4):
        """The middle of a square in the window, in a box that's as many squares down as across."""
        floor = json.loads(self.evaluate("JSON.stringify(floor())"))
        side = floor["width"] / across
        return floor["x"] + side * (square % across + 0.5), floor["y"] + side * (square // across + 0.5)

    def use_mouse(self, step, square, button="left"):
        """Presses, moves or releases the mouse in the middle of a square of a 4 by 4 box."""
        x, y = self.middle_of(square)
        self.call("Input.dispatchMouseEvent", type=f"mouse{step}", button=button, clickCount=1, x=x, y=y)

    def tap(self, square, button="left"):
        self.use_mouse("Pressed", square, button)
        self.use_mouse("Released", square, button)

    def press(self, key, modifiers=0):
        for step in ["keyDown", "keyUp"]:
            self.call("Input.dispatchKeyEvent", type=step, key=key, modifiers=modifiers)

    def slip(self):
        """All that the table and the note say."""
        return self.evaluate("document.querySelector('.slip').textContent")

    def saved_marks(self):
        """The marks that are saved for any box, without the blank ones."""
        stored = json.loads(self.evaluate("JSON.stringify(localStorage)"))
        records = [json.loads(stored[key]) for key in sorted(stored) if "too-many-cats/" in key]
        games = [record["game"] for record in records if "game" in record]
        return [mark for game in games for mark in game["marks"] if any(mark.values())]

    def text(self, selector):
        return self.evaluate(f"document.querySelector('{selector}').textContent")

    def open_box(self, url):
        self.visit(url)
        self.wait_for("#board")

    def read_row(self, row):
        """What the cursor says of each square in a row, which is counted from 1."""
        self.evaluate("board.focus()")
        for key in ["ArrowUp"] * 8 + ["ArrowLeft"] * 8 + ["ArrowDown"] * (row - 1):
            self.press(key)
        said = []
        while (words := self.text("#cursor")) not in said:
            said.append(words)
            self.press("ArrowRight")
        return [words.split(": ")[1] for words in said]

    def kill(self):
        """Ends all of this browser's processes at once, as a crash would."""
        os.killpg(self.process.pid, signal.SIGKILL)
        self.process.wait()


@contextlib.contextmanager
def browser(chromium, profile):
    tab = Tab(chromium, profile)
    try:
        yield tab
    finally:
        tab.kill()


def new_profile():
    return tempfile.TemporaryDirectory(ignore_cleanup_errors=True)


def serve(folder):
    handler = functools.partial(QuietHandler, directory=folder)
    server = http.server.ThreadingHTTPServer(("127.0.0.1", 0), handler)
    threading.Thread(target=server.serve_forever, daemon=True).start()
    return f"http://127.0.0.1:{server.server_port}/"


def open_afresh(tab, site, query):
    """Opens a box with nothing saved."""
    tab.visit(site + "icon.svg")
    tab.call("Storage.clearDataForOrigin", origin=site.rstrip("/"), storageTypes="all")
    tab.open_box(site + query)


def open_blank_box(tab, site):
    open_afresh(tab, site, "?box=tissues&number=1")


def run(script):
    """Calls a script with Chromium's path and the site's address, or skips it if there's no Chromium."""
    chromium = os.environ.get("CHROME_PATH") or shutil.which("chromium")
    if not chromium:
        with open(os.environ["SKIP_FILE"], "w") as reason:
            reason.write("Chromium isn't installed.")
        return

    signal.signal(signal.SIGALRM, lambda *_: sys.exit("It took too long."))
    signal.alarm(240)
    script(chromium, serve(os.environ["SITE"]))
