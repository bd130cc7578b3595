"""Drives the built site in Chromium, for the scripts beside this file."""
import contextlib
import functools
import http.server
import json
import os
import shutil
import subprocess
import tempfile
import threading
import time

# With this script, each frame lasts a tenth of a second until the game's clock shows `until`, and then
# no time at all, so that nothing moves. `roll` and the screens that follow it need this.
STOPPABLE_CLOCK = """
let now = 0
window.until = ''
const isRunning = () => document.querySelector('#time')?.textContent < until
const requestFrame = requestAnimationFrame
window.requestAnimationFrame = draw => requestFrame(() => draw(now += isRunning() ? 100 : 0))
"""

# Frames are slow to draw without a GPU, so a long roll is best done in this.
QUICK_WINDOW = (200, 200)

KEY_NUMBERS = {"Escape": 27, "ArrowLeft": 37, "ArrowRight": 39}


class Site(http.server.SimpleHTTPRequestHandler):
    def log_message(self, *_):
        pass


class Tab:
    """A tab that's driven by the DevTools protocol, whose messages each end in a zero byte."""

    def __init__(self, chromium, address, script):
        self.chromium, self.sent, self.session = chromium, 0, {}
        target = self.call("Target.createTarget", url="about:blank")
        self.session = self.call("Target.attachToTarget", flatten=True, **target)
        self.call("Page.enable")
        self.call("Page.addScriptToEvaluateOnNewDocument", source=script)
        self.call("Page.navigate", url=address)
        self.wait_for("document.querySelector('dialog')?.open")

    def call(self, method, **params):
        self.sent += 1
        message = {"id": self.sent, "method": method, "params": params, **self.session}
        self.chromium.stdin.write(json.dumps(message).encode() + b"\0")
        self.chromium.stdin.flush()
        while True:
            text = b""
            while (byte := self.chromium.stdout.read(1)) not in (b"\0", b""):
                text += byte
            reply = json.loads(text)
            if reply.get("id") == self.sent:
                return reply["result"]

    def evaluate(self, expression):
        reply = self.call("Runtime.evaluate", expression=expression, returnByValue=True)
        return reply["result"].get("value")

    def wait_for(self, condition):
        deadline = time.monotonic() + 30
        while not self.evaluate(condition):
            assert time.monotonic() < deadline, f"never true: {condition}"
            time.sleep(0.05)

    def draw(self):
        self.evaluate("window.isDrawn = false; requestAnimationFrame(() => isDrawn = true)")
        self.wait_for("isDrawn")

    def shown(self, selector, part="textContent"):
        """An element's text after the next frame, or None if there's no such element."""
        self.draw()
        return self.evaluate(f"document.querySelector('{selector}')?.{part}")

    def resize(self, width, height):
        size = {"width": width, "height": height, "deviceScaleFactor": 1, "mobile": False}
        self.call("Emulation.setDeviceMetricsOverride", **size)

    def key(self, change, code, **details):
        """`code` is the key's place. For a letter, `details` has the `key` that it types."""
        if code in KEY_NUMBERS:
            details.update(key=code, windowsVirtualKeyCode=KEY_NUMBERS[code])
        self.call("Input.dispatchKeyEvent", type=change, code=code, **details)

    def press(self, code, **details):
        self.key("keyDown", code, **details)
        self.key("keyUp", code, **details)

    def mouse(self, change, selector):
        box = self.evaluate(f"document.querySelector('{selector}').getBoundingClientRect().toJSON()")
        x, y = box["x"] + box["width"] / 2, box["y"] + box["height"] / 2
        self.call("Input.dispatchMouseEvent", type=change, x=x, y=y, button="left", clickCount=1)

    def click_label(self, start):
        self.click(f'[aria-label^="{start}"]')

    def click(self, selector):
        self.wait_for("document.getAnimations().length == 0")
        self.evaluate(f"document.querySelector('{selector}').scrollIntoView({{ block: 'nearest' }})")
        self.mouse("mousePressed", selector)
        self.mouse("mouseReleased", selector)


@contextlib.contextmanager
def open_game(script):
    """Opens the game in a new browser, which runs `script` before the page's own."""
    names = [os.getenv("CHROME"), os.getenv("CHROME_PATH"), "chrome-headless-shell", "chromium"]
    program = next(filter(shutil.which, filter(None, names)), "google-chrome")
    site = functools.partial(Site, directory=os.environ["SITE"])
    server = http.server.ThreadingHTTPServer(("127.0.0.1", 0), site)
    threading.Thread(target=server.serve_forever, daemon=True).start()
    with tempfile.TemporaryDirectory(ignore_cleanup_errors=True) as profile:
        # Chromium wants its pipes on descriptors 3 and 4, and quits when they close.
        command = [
            "sh", "-c", 'exec "$@" 3<&0 4>&1 >/dev/null 2>&1', "sh", program,
            "--headless", "--no-sandbox", "--mute-audio", "--remote-debugging-pipe",
            "--autoplay-policy=document-user-activation-required", f"--user-data-dir={profile}",
        ]
        with subprocess.Popen(command, stdin=subprocess.PIPE, stdout=subprocess.PIPE) as chromium:
            yield Tab(chromium, f"http://127.0.0.1:{server.server_port}/", script)


def enter(tab, *labels):
    """Leaves the first menu, by the buttons whose labels start like these, or else by Play."""
    for label in labels:
        tab.click_label(label)
    if not labels:
        tab.click("button.primary")
    tab.wait_for("!document.querySelector('dialog')")


def stone_place(tab):
    return tab.shown(".here", "outerHTML")


def roll(tab, until, key="ArrowRight", meanwhile=lambda tab: None):
    """Holds a key until the game's clock shows a time, or the run ends."""
    tab.key("keyDown", key)
    tab.evaluate(f"until = '{until}'")
    meanwhile(tab)
    tab.wait_for("!isRunning()")
    tab.key("keyUp", key)
    assert tab.shown("#time") == until or tab.shown(".finish")


# Each of these opens a screen, from a run in First Scratch.
def pause(tab):
    tab.press("Escape")
    tab.wait_for("document.querySelector('dialog.menu')?.open")


def choice(tab):
    pause(tab)
    tab.click_label("The Parting")
    tab.wait_for("document.querySelector('dialog.choice')?.open")


def finish(tab):
    size = tab.evaluate("[innerWidth, innerHeight]")
    tab.resize(*QUICK_WINDOW)
    roll(tab, "0:20.0")
    tab.resize(*size)
    tab.wait_for("document.querySelector('dialog.finish')?.open")
