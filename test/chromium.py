"""Drives the built site in Chromium, for what a page test can't do. player.py plays the game."""
import functools
import http.server
import json
import os
import signal
import subprocess
import tempfile
import threading
import time
from contextlib import contextmanager

PHONES = [(360, 640), (667, 375), (844, 390)]

BUTTON_BITS = {"left": 1, "right": 2, "middle": 4}

# By each key's code. The browser acts on a key only if it has its number and any text.
KEYS = {
    "Space": {"key": " ", "text": " ", "windowsVirtualKeyCode": 32},
    "Enter": {"key": "Enter", "text": "\r", "windowsVirtualKeyCode": 13},
    "Tab": {"key": "Tab", "windowsVirtualKeyCode": 9},
    "End": {"key": "End", "windowsVirtualKeyCode": 35},
    "ArrowRight": {"key": "ArrowRight", "windowsVirtualKeyCode": 39},
}


class QuietHandler(http.server.SimpleHTTPRequestHandler):
    def log_message(self, *_):
        pass


@contextmanager
def device():
    """Gives a function that starts a Browser on the game. Every start has the same storage.

    It takes any JavaScript that's to run before the page's own, and how many times to slow it.
    """
    handler = functools.partial(QuietHandler, directory=os.environ["SITE"])
    server = http.server.ThreadingHTTPServer(("127.0.0.1", 0), handler)
    threading.Thread(target=server.serve_forever, daemon=True).start()
    with tempfile.TemporaryDirectory(prefix="toast-", ignore_cleanup_errors=True) as profile:

        @contextmanager
        def start(script="", slowed=1):
            browser = Browser(profile)
            try:
                browser.open(f"http://127.0.0.1:{server.server_port}/", script, slowed)
                yield browser
            finally:
                browser.kill()

        yield start


class Browser:
    def __init__(self, profile):
        # Chromium can't have its own sandbox as root. It opens nothing but this site.
        command = [
            os.environ.get("CHROME_PATH", "chromium"),
            "--headless",
            "--disable-background-networking",
            "--remote-debugging-pipe",
            "--window-size=1280,1000",
            f"--user-data-dir={profile}",
            *(["--no-sandbox"] if os.getuid() == 0 else []),
        ]

        # It reads commands from descriptor 3, answers on 4, and ends if they're closed.
        self.process = subprocess.Popen(
            ["sh", "-c", 'exec "$@" 3<&0 4>&1 >/dev/null 2>&1', "sh", *command],
            stdin=subprocess.PIPE, stdout=subprocess.PIPE, bufsize=0, start_new_session=True,
        )
        self.session = {}
        self.unread = b""

    def kill(self):
        """Ends all of its processes at once, as a crash would."""
        os.killpg(self.process.pid, signal.SIGKILL)
        self.process.wait()

    def send(self, method, **params):
        self.post(method, **params)
        return self.answer()

    def post(self, method, **params):
        """Doesn't wait, so each call needs a later one of `answer`."""
        message = {"id": 1, "method": method, "params": params, **self.session}
        self.process.stdin.write(json.dumps(message).encode() + b"\0")

    def answer(self):
        while True:
            while b"\0" not in self.unread:
                chunk = self.process.stdout.read(65536)
                assert chunk, "Chromium has ended"
                self.unread += chunk

            text, self.unread = self.unread.split(b"\0", 1)
            reply = json.loads(text)
            if "id" in reply:
                assert "error" not in reply, reply
                return reply["result"]

    def open(self, url, script, slowed):
        target = self.send("Target.createTarget", url="about:blank")
        self.session = self.send("Target.attachToTarget", **target, flatten=True)
        self.url = url
        self.send("Page.enable")
        self.send("Emulation.setCPUThrottlingRate", rate=slowed)
        self.reload(script)

    def reload(self, script="", until=(".caption", ["Hold to wind"])):
        added = self.send("Page.addScriptToEvaluateOnNewDocument", source=script)
        self.send("Page.navigate", url=self.url)
        self.expect_soon(*until)
        self.send("Page.removeScriptToEvaluateOnNewDocument", **added)

    def resize(self, width, height):
        is_phone = (width, height) in PHONES
        self.send("Emulation.setTouchEmulationEnabled", enabled=is_phone)
        self.send(
            "Emulation.setDeviceMetricsOverride",
            width=width, height=height, deviceScaleFactor=1, mobile=is_phone,
        )

    def evaluate(self, expression):
        reply = self.send("Runtime.evaluate", expression=expression, returnByValue=True)
        assert "exceptionDetails" not in reply, reply
        return reply["result"].get("value")

    def texts(self, selector):
        return self.evaluate(f"[...document.querySelectorAll({selector!r})].map(e => e.textContent)")

    def expect_soon(self, selector, expected):
        deadline = time.monotonic() + 20
        while (shown := self.texts(selector)) != expected:
            assert time.monotonic() < deadline, f"{selector} shows {shown}, and not {expected}"
            time.sleep(0.02)

    def middle(self, selector):
        box = self.evaluate(f"document.querySelector({selector!r}).getBoundingClientRect().toJSON()")
        return box["x"] + box["width"] / 2, box["y"] + box["height"] / 2

    def mouse(self, kind, selector, button, held, seconds):
        """An event carries its own time, so a hold is exact, however busy the machine is."""
        x, y = self.middle(selector)
        self.send(
            "Input.dispatchMouseEvent", type=kind, timestamp=seconds, clickCount=1, x=x, y=y,
            button=button, buttons=sum(BUTTON_BITS[name] for name in held),
        )

    def focus(self, selector, index=0):
        """The body can't take the focus, so choosing it leaves nothing focused."""
        self.evaluate("document.activeElement.blur()")
        self.evaluate(f"document.querySelectorAll({selector!r})[{index}].focus()")

    def click(self, selector):
        """Uses the mouse, once the element has stopped sliding in and has been scrolled to."""
        self.evaluate(f"""{{
            const element = document.querySelector({selector!r})
            for (const animation of document.getAnimations()) {{
                if (animation.effect.target.contains(element)) animation.finish()
            }}
            element.scrollIntoView({{block: "nearest", behavior: "instant"}})
        }}""")
        self.mouse("mousePressed", selector, "left", {"left"}, time.time())
        self.mouse("mouseReleased", selector, "left", set(), time.time())

    def click_at(self, x, y):
        for kind in ["mousePressed", "mouseReleased"]:
            self.send("Input.dispatchMouseEvent", type=kind, x=x, y=y, button="left", clickCount=1)

    def touch(self, kind, point, seconds):
        """One finger, which lifts from wherever it is."""
        points = [] if kind == "touchEnd" else [{"x": point[0], "y": point[1]}]
        self.send("Input.dispatchTouchEvent", type=kind, touchPoints=points, timestamp=seconds)

    def tap(self, point, began, seconds=0.06):
        self.touch("touchStart", point, began)
        self.touch("touchEnd", point, began + seconds)

    def key(self, kind, code, **details):
        self.send("Input.dispatchKeyEvent", type=kind, code=code, **{**KEYS[code], **details})
