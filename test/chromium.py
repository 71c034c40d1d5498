"""Serves the built site, and drives a real Chromium, for the scripts in this folder."""
import functools
import http.server
import json
import os
import shutil
import signal
import subprocess
import tempfile
import threading
import time


def wait_until(ask, wanted, subject):
    deadline = time.monotonic() + 20
    while (found := ask()) != wanted:
        assert time.monotonic() < deadline, f"{subject} is {found!r}, and not {wanted!r}"
        time.sleep(0.05)


class Chromium:
    """A headless Chromium, which is killed at the end of a `with`. Calls go to the tab in `session`."""

    def __init__(self, profile):
        program = os.environ.get("CHROME_PATH") or shutil.which("chromium") or "chrome"
        # Chromium reads commands from descriptor 3, and answers on 4.
        command = 'exec "$0" --headless --no-sandbox --remote-debugging-pipe "$1" 3<&0 4>&1 >&2'
        self.process = subprocess.Popen(
            ["sh", "-c", command, program, f"--user-data-dir={profile}"],
            stdin=subprocess.PIPE,
            stdout=subprocess.PIPE,
            stderr=subprocess.DEVNULL,
            start_new_session=True,
        )
        self.calls = 0
        self.open_tab()

    def __enter__(self):
        return self

    def __exit__(self, *_):
        os.killpg(self.process.pid, signal.SIGKILL)
        self.process.wait()

    def call(self, method, **params):
        self.calls += 1
        request = {"id": self.calls, "method": method, "params": params, **self.session}
        self.process.stdin.write(json.dumps(request).encode() + b"\0")
        self.process.stdin.flush()
        while True:
            text = b""
            while (byte := self.process.stdout.read(1)) != b"\0":
                assert byte, "Chromium has stopped"
                text += byte
            reply = json.loads(text)
            if reply.get("id") == self.calls:
                assert "result" in reply, reply
                return reply["result"]

    def open_tab(self):
        self.session = {}
        tab = self.call("Target.createTarget", url="about:blank")
        self.session = self.call("Target.attachToTarget", flatten=True, **tab)

    def evaluate(self, script):
        reply = self.call("Runtime.evaluate", expression=script, returnByValue=True)
        return reply["result"].get("value")

    def wait_for(self, script, wanted=True):
        wait_until(lambda: self.evaluate(script), wanted, script)

    def visit(self, address):
        """Loads the page afresh, and waits until it's drawn."""
        self.evaluate("window.isOld = true")
        self.call("Page.navigate", url=address)
        self.wait_for("!window.isOld && !!document.querySelector('.candidate')")

    def middle_of(self, selector):
        return self.evaluate(f"""{{
            const box = document.querySelector('{selector}').getBoundingClientRect();
            ({{ x: box.x + box.width / 2, y: box.y + box.height / 2 }})
        }}""")

    def click_at(self, point):
        """Uses the mouse. A script's click wouldn't hinder the recovery from a crash."""
        for kind in ["mousePressed", "mouseReleased"]:
            self.call("Input.dispatchMouseEvent", type=kind, button="left", clickCount=1, **point)

    def click(self, selector):
        self.evaluate(f"document.querySelector('{selector}').click()")

    def expect(self, selector, wanted):
        """Waits until the elements have these texts, with spaces between them."""
        script = f"[...document.querySelectorAll('{selector}')].map(it => it.textContent).join(' ')"
        self.wait_for(script, wanted)


def new_profile():
    return tempfile.TemporaryDirectory(ignore_cleanup_errors=True)


class QuietFiles(http.server.SimpleHTTPRequestHandler):
    def log_message(self, *_):
        pass


def serve_site():
    """Returns the site's address. It's in a folder, which a shared link has to keep."""
    parent, folder = os.path.split(os.path.abspath(os.environ["SITE"]))
    files = functools.partial(QuietFiles, directory=parent)
    server = http.server.ThreadingHTTPServer(("127.0.0.1", 0), files)
    threading.Thread(target=server.serve_forever, daemon=True).start()
    return f"http://127.0.0.1:{server.server_port}/{folder}/"
