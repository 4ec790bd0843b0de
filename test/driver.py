"""Serves the built site in a folder, and drives Chromium there, for the scripts beside this."""
import contextlib
import http.server
import json
import os
import shutil
import subprocess
import tempfile
import threading
import time


class InFolder(http.server.SimpleHTTPRequestHandler):
    def translate_path(self, path):
        if not path.startswith("/tent/"):
            return ""
        self.directory = os.environ["SITE"]
        return super().translate_path(path.removeprefix("/tent"))

    def log_message(self, *_):
        pass


class Tab:
    """Drives Chromium by its DevTools protocol, in which each message ends with a zero byte."""

    def __init__(self, chromium):
        self.chromium, self.session = chromium, {}

    def call(self, method, **params):
        request = {"id": 1, "method": method, "params": params, **self.session}
        self.chromium.stdin.write(json.dumps(request).encode() + b"\0")
        self.chromium.stdin.flush()
        reply = {}
        while "id" not in reply:
            message = bytearray()
            while (byte := self.chromium.stdout.read(1)) != b"\0":
                assert byte, "Chromium has gone"
                message += byte
            reply = json.loads(message)
        # A call fails if the page is just being loaded, and `wait_for` then asks again.
        return reply.get("result", {})

    def read(self, script):
        reply = self.call("Runtime.evaluate", expression=script, returnByValue=True)
        return reply.get("result", {}).get("value")

    def wait_for(self, script):
        deadline = time.monotonic() + 90
        while not self.read(script):
            assert time.monotonic() < deadline, f"this never came true: {script}"
            time.sleep(0.1)

    def load(self, address):
        """Opens a new tab, since going to another # in the same one wouldn't load the page."""
        self.session = {}
        target = self.call("Target.createTarget", url=address)
        self.session = self.call("Target.attachToTarget", flatten=True, **target)
        self.wait_for("!!document.querySelector('.pole')")

    def press(self, label):
        buttons = "[...document.querySelectorAll('button')]"
        self.read(f"{buttons}.find(button => button.textContent == '{label}').click()")

    def drag(self, track, button="left"):
        """Presses at the first place in the picture, moves through the rest, and lets go."""
        box = self.read("campsite.getBoundingClientRect().toJSON()")
        scale = box["width"] / 960
        moves = [("mouseMoved", place) for place in track[1:]]
        for kind, (x, y) in [("mousePressed", track[0]), *moves, ("mouseReleased", track[-1])]:
            place = {"x": box["x"] + x * scale, "y": box["y"] + y * scale}
            self.call("Input.dispatchMouseEvent", type=kind, button=button, clickCount=1, **place)

    def come_to_rest(self):
        self.wait_for("!/springing|arguing/.test(document.querySelector('.news').textContent)")

    def poles_and_cords(self):
        return self.read("['.pole', '.cord'].map(part => document.querySelectorAll(part).length)")

    def copy_link(self):
        self.read("copied = null; navigator.clipboard.writeText = async text => { copied = text }")
        self.press("Copy link")
        self.wait_for("copied")
        return self.read("copied")


@contextlib.contextmanager
def new_tab():
    program = os.environ.get("CHROME") or os.environ.get("CHROME_PATH") or shutil.which("chromium")
    with tempfile.TemporaryDirectory(ignore_cleanup_errors=True) as profile:
        flags = ["--headless", "--no-sandbox", "--remote-debugging-pipe", "--window-size=1280,900"]
        command = ["sh", "-c", 'exec "$@" 3<&0 4>&1 >/dev/null 2>&1', "sh", program, *flags]
        pipes = {"stdin": subprocess.PIPE, "stdout": subprocess.PIPE}
        # Chromium ends when its pipe is closed.
        with subprocess.Popen(command + [f"--user-data-dir={profile}"], **pipes) as chromium:
            yield Tab(chromium)


def serve():
    server = http.server.ThreadingHTTPServer(("127.0.0.1", 0), InFolder)
    threading.Thread(target=server.serve_forever, daemon=True).start()
    return f"http://127.0.0.1:{server.server_port}/tent/"
