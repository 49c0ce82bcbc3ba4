"""Drives the built site in Chromium, for what a page test can't see."""
import fcntl
import functools
import http.server
import json
import os
import shutil
import subprocess
import sys
import tempfile
import threading
import time

KEY_CODES = {"c": ("KeyC", 67), "Escape": ("Escape", 27), "ArrowUp": ("ArrowUp", 38)}


class QuietHandler(http.server.SimpleHTTPRequestHandler):
    def log_message(self, *_):
        pass


def find_chromium():
    found = os.environ.get("CHROME") or os.environ.get("CHROME_PATH") or shutil.which("chromium")
    if not found:
        skip("there's no Chromium")
    return found


def skip(reason):
    with open(os.environ["SKIP_FILE"], "w") as file:
        file.write(reason)
    sys.exit(0)


class Tab:
    """A browser with one tab, to use in a `with`."""

    def __init__(self, query, width, height, has_touch=False, is_phone=False):
        self.query, self.size = query, (width, height)
        self.has_touch, self.is_phone = has_touch, is_phone
        self.session, self.last_id = None, 0

    def __enter__(self):
        program = find_chromium()
        handler = functools.partial(QuietHandler, directory=os.environ["SITE"])
        self.server = http.server.ThreadingHTTPServer(("127.0.0.1", 0), handler)
        threading.Thread(target=self.server.serve_forever, daemon=True).start()
        self.profile = tempfile.mkdtemp()

        # Chromium reads commands from descriptor 3, replies on 4, and ends when they're closed.
        (its_input, self.commands), (self.replies, its_output) = os.pipe(), os.pipe()
        ends = [fcntl.fcntl(end, fcntl.F_DUPFD_CLOEXEC, 10) for end in (its_input, its_output)]
        self.process = subprocess.Popen(
            [program, "--headless", "--no-sandbox", "--remote-debugging-pipe",
             f"--user-data-dir={self.profile}"],
            preexec_fn=lambda: (os.dup2(ends[0], 3), os.dup2(ends[1], 4)),
            close_fds=False, stdout=subprocess.DEVNULL, stderr=subprocess.DEVNULL)
        for end in ends + [its_input, its_output]:
            os.close(end)
        self.unread = b""

        target = self.call("Target.createTarget", url="about:blank")["targetId"]
        self.session = self.call("Target.attachToTarget", targetId=target, flatten=True)["sessionId"]
        self.call("Emulation.setDeviceMetricsOverride", width=self.size[0], height=self.size[1],
                  deviceScaleFactor=1, mobile=self.is_phone)
        self.call("Emulation.setTouchEmulationEnabled", enabled=self.has_touch)
        self.call("Emulation.setFocusEmulationEnabled", enabled=True)
        self.call("Page.navigate", url=f"http://127.0.0.1:{self.server.server_port}/{self.query}")
        self.wait_for(".menu")
        return self

    def __exit__(self, *_):
        os.close(self.commands)
        self.process.wait(30)
        self.server.shutdown()
        shutil.rmtree(self.profile, ignore_errors=True)

    def call(self, method, **params):
        self.last_id += 1
        message = {"id": self.last_id, "method": method, "params": params}
        if self.session:
            message["sessionId"] = self.session
        os.write(self.commands, json.dumps(message).encode() + b"\0")
        while True:
            while b"\0" not in self.unread:
                more = os.read(self.replies, 1 << 16)
                assert more, "Chromium has gone"
                self.unread += more
            text, self.unread = self.unread.split(b"\0", 1)
            reply = json.loads(text)
            if reply.get("id") == self.last_id:
                assert "error" not in reply, reply
                return reply["result"]

    def evaluate(self, script):
        reply = self.call("Runtime.evaluate", expression=script, returnByValue=True, awaitPromise=True)
        assert "exceptionDetails" not in reply, reply
        return reply["result"].get("value")

    def draw_frames(self, count=3):
        for _ in range(count):
            self.evaluate("new Promise(requestAnimationFrame)")

    def wait_for(self, selector):
        is_there = lambda: self.evaluate(f"!!document.querySelector({json.dumps(selector)})")
        assert becomes_true(120, is_there), f"there's no {selector}"
        self.draw_frames()

    def send_key(self, kind, key):
        code, number = KEY_CODES[key]
        self.call("Input.dispatchKeyEvent", type=kind, key=key, code=code, windowsVirtualKeyCode=number)

    def press(self, key):
        self.send_key("keyDown", key)
        self.send_key("keyUp", key)


def becomes_true(seconds, condition):
    deadline = time.monotonic() + seconds
    while not condition():
        if time.monotonic() > deadline:
            return False
        time.sleep(0.1)
    return True
