"""Drives the built site in Chromium, for the scripts beside this file."""
import contextlib
import functools
import http.server
import json
import os
import shutil
import subprocess
import tempfile
import threading
import time

# With this script, each frame lasts a tenth of a second to the game, so the finish comes sooner.
HURRY = """
let now = 0
const requestFrame = requestAnimationFrame
window.requestAnimationFrame = draw => requestFrame(() => draw(now += 100))
"""

KEY_NUMBERS = {"Escape": 27, "ArrowLeft": 37, "ArrowRight": 39}


class Site(http.server.SimpleHTTPRequestHandler):
    def log_message(self, *_):
        pass


class Tab:
    """A tab that's driven by the DevTools protocol, whose messages each end in a zero byte."""

    def __init__(self, chromium, address, script):
        self.chromium, self.sent, self.session = chromium, 0, {}
        target = self.call("Target.createTarget", url="about:blank")
        self.session = self.call("Target.attachToTarget", flatten=True, **target)
        self.call("Page.enable")
        self.call("Page.addScriptToEvaluateOnNewDocument", source=script)
        self.call("Page.navigate", url=address)
        self.wait_for("document.querySelector('dialog')?.open")

    def call(self, method, **params):
        self.sent += 1
        message = {"id": self.sent, "method": method, "params": params, **self.session}
        self.chromium.stdin.write(json.dumps(message).encode() + b"\0")
        self.chromium.stdin.flush()
        while True:
            text = b""
            while (byte := self.chromium.stdout.read(1)) not in (b"\0", b""):
                text += byte
            reply = json.loads(text)
            if reply.get("id") == self.sent:
                return reply["result"]

    def evaluate(self, expression):
        reply = self.call("Runtime.evaluate", expression=expression, returnByValue=True)
        return reply["result"].get("value")

    def wait_for(self, condition):
        deadline = time.monotonic() + 30
        while not self.evaluate(condition):
            assert time.monotonic() < deadline, f"never true: {condition}"
            time.sleep(0.05)

    def resize(self, width, height):
        size = {"width": width, "height": height, "deviceScaleFactor": 1, "mobile": False}
        self.call("Emulation.setDeviceMetricsOverride", **size)

    def key(self, change, code, **details):
        """`code` is the key's place. For a letter, `details` has the `key` that it types."""
        if code in KEY_NUMBERS:
            details.update(key=code, windowsVirtualKeyCode=KEY_NUMBERS[code])
        self.call("Input.dispatchKeyEvent", type=change, code=code, **details)

    def press(self, code, **details):
        self.key("keyDown", code, **details)
        self.key("keyUp", code, **details)

    def mouse(self, change, selector):
        box = self.evaluate(f"document.querySelector('{selector}').getBoundingClientRect().toJSON()")
        x, y = box["x"] + box["width"] / 2, box["y"] + box["height"] / 2
        self.call("Input.dispatchMouseEvent", type=change, x=x, y=y, button="left", clickCount=1)

    def click(self, selector):
        self.wait_for("document.getAnimations().length == 0")
        self.evaluate(f"document.querySelector('{selector}').scrollIntoView({{ block: 'nearest' }})")
        self.mouse("mousePressed", selector)
        self.mouse("mouseReleased", selector)


@contextlib.contextmanager
def open_game(script):
    """Opens the game in a new browser, which runs `script` before the page's own."""
    names = [os.getenv("CHROME"), os.getenv("CHROME_PATH"), "chrome-headless-shell", "chromium"]
    program = next(filter(shutil.which, filter(None, names)), "google-chrome")
    site = functools.partial(Site, directory=os.environ["SITE"])
    server = http.server.ThreadingHTTPServer(("127.0.0.1", 0), site)
    threading.Thread(target=server.serve_forever, daemon=True).start()
    with tempfile.TemporaryDirectory(ignore_cleanup_errors=True) as profile:
        # Chromium wants its pipes on descriptors 3 and 4, and quits when they close.
        command = [
            "sh", "-c", 'exec "$@" 3<&0 4>&1 >/dev/null 2>&1', "sh", program,
            "--headless", "--no-sandbox", "--mute-audio", "--remote-debugging-pipe",
            "--autoplay-policy=document-user-activation-required", f"--user-data-dir={profile}",
        ]
        with subprocess.Popen(command, stdin=subprocess.PIPE, stdout=subprocess.PIPE) as chromium:
            yield Tab(chromium, f"http://127.0.0.1:{server.server_port}/", script)
