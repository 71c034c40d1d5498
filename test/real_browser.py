#!/usr/bin/env python3
"""Tries the built site on what a page test can't do to a browser."""
import functools
import http.server
import json
import os
import shutil
import signal
import subprocess
import tempfile
import threading
import time


class Chromium:
    """A headless Chromium, which is killed at the end of a `with`. Calls go to the tab in `session`."""

    def __init__(self, profile):
        program = os.environ.get("CHROME_PATH") or shutil.which("chromium") or "chrome"
        # Chromium reads commands from descriptor 3, and answers on 4.
        command = 'exec "$0" --headless --no-sandbox --remote-debugging-pipe "$1" 3<&0 4>&1 >&2'
        self.process = subprocess.Popen(
            ["sh", "-c", command, program, f"--user-data-dir={profile}"],
            stdin=subprocess.PIPE,
            stdout=subprocess.PIPE,
            stderr=subprocess.DEVNULL,
            start_new_session=True,
        )
        self.calls = 0
        self.open_tab()

    def __enter__(self):
        return self

    def __exit__(self, *_):
        os.killpg(self.process.pid, signal.SIGKILL)
        self.process.wait()

    def call(self, method, **params):
        self.calls += 1
        request = {"id": self.calls, "method": method, "params": params, **self.session}
        self.process.stdin.write(json.dumps(request).encode() + b"\0")
        self.process.stdin.flush()
        while True:
            text = b""
            while (byte := self.process.stdout.read(1)) != b"\0":
                assert byte, "Chromium has stopped"
                text += byte
            reply = json.loads(text)
            if reply.get("id") == self.calls:
                assert "result" in reply, reply
                return reply["result"]

    def open_tab(self):
        self.session = {}
        tab = self.call("Target.createTarget", url="about:blank")
        self.session = self.call("Target.attachToTarget", flatten=True, **tab)

    def evaluate(self, script):
        reply = self.call("Runtime.evaluate", expression=script, returnByValue=True)
        return reply["result"].get("value")

    def click(self, selector):
        self.evaluate(f"document.querySelector('{selector}').click()")

    def expect(self, selector, wanted):
        """Waits until the elements have these texts, with spaces between them."""
        script = f"[...document.querySelectorAll('{selector}')].map(it => it.textContent).join(' ')"
        deadline = time.monotonic() + 20
        while (found := self.evaluate(script)) != wanted:
            assert time.monotonic() < deadline, f"{selector} is {found!r}, and not {wanted!r}"
            time.sleep(0.1)


def a_killed_browser_keeps_every_move(address, profile):
    with Chromium(profile) as browser:
        browser.call("Page.navigate", url=address)
        browser.expect(".member .name", "Lottie Winnie Hugo")
        browser.click("[data-name=Nico]")

        # Chromium writes localStorage to disk after five seconds, and then not for a minute.
        time.sleep(6)
        browser.click("[data-name=Omar]")
        browser.click("[data-name=Tess]")
        browser.expect(".member .name", "Lottie Winnie Hugo Omar Tess")
        time.sleep(4)

    with Chromium(profile) as browser:
        browser.call("Page.navigate", url=address)
        browser.expect(".member .name", "Lottie Winnie Hugo Omar Tess")


def a_link_that_cannot_be_copied_is_shown(address, profile):
    with Chromium(profile) as browser:
        browser.call("Page.navigate", url=address)
        browser.expect(".member .name", "Lottie Winnie Hugo")
        browser.evaluate("navigator.clipboard.writeText = () => Promise.reject(new Error('no'))")
        browser.click("[aria-label=Share]")
        link = f"{address}?club=tuning_fork&charter=1"
        browser.expect(".toast > span", f"This browser wouldn’t copy the link. It is {link}")


FILL_STORAGE = """
    for (let size = 1 << 24, filler = ""; size >= 1; size >>= 1) {
        try {
            localStorage.filler = filler + "x".repeat(size);
            filler = localStorage.filler;
        } catch {}
    }
    localStorage.filler.length
"""


def a_tab_saves_again_after_storage_was_really_full(address, profile):
    with Chromium(profile) as browser:
        first = browser.session
        browser.call("Page.navigate", url=f"{address}?club=tuning_fork&charter=1")
        browser.expect(".member .name", "Lottie Winnie Hugo")
        browser.evaluate(FILL_STORAGE)
        browser.click("[data-name=Nico]")
        browser.expect("[role=alert]:not(:empty) button", "Dismiss")
        browser.evaluate("localStorage.removeItem('filler')")

        browser.open_tab()
        browser.call("Page.navigate", url=f"{address}?club=menagerie&charter=7")
        browser.expect(".member .name", "Percy Lionel Lottie")
        browser.click("[data-name=Ivor]")
        browser.expect(".new .name", "Ivor")
        time.sleep(1)

        browser.session = first
        browser.call("Page.bringToFront")
        browser.click("[data-name=Omar]")
        browser.expect("[role=alert]:not(:empty) button", "")

        browser.open_tab()
        browser.call("Page.navigate", url=address)
        browser.expect(".member .name", "Lottie Winnie Hugo Nico Omar")
        browser.call("Page.navigate", url=f"{address}?club=menagerie&charter=7")
        browser.expect(".new .name", "Ivor")


def a_move_replaces_a_damaged_save_that_is_too_large_to_copy(address, profile):
    with Chromium(profile) as browser:
        browser.call("Page.navigate", url=address)
        browser.expect(".member .name", "Lottie Winnie Hugo")
        browser.click("[data-name=Nico]")
        browser.expect(".new .name", "Nico")
        browser.evaluate("""
            const key = Object.keys(localStorage).find(it => it.endsWith("secret-quotas"));
            localStorage.setItem(key, "x".repeat(3e6));
        """)
        browser.call("Page.reload")
        browser.expect(".member .name", "Lottie Winnie Hugo")
        browser.click("[data-name=Omar]")
        browser.expect(".new .name", "Omar")
        browser.expect("[role=alert]:not(:empty) button", "")

        browser.open_tab()
        browser.call("Page.navigate", url=address)
        browser.expect(".member .name", "Lottie Winnie Hugo Omar")


def nobody_in_a_full_room_is_transparent(address, profile):
    with Chromium(profile) as browser:
        browser.call("Page.navigate", url=f"{address}?club=inner_circle&charter=1")
        browser.expect(".member .name", "Olive Enid Rufus")
        for name in "Edith Winnie Kit Flora Mabel Dev Gwen Edgar Cecil Zelda".split():
            browser.click(f"[data-name={name}]")
        browser.expect(".leaver .name", "Olive")
        seen = browser.evaluate("""
            document.getAnimations().forEach(animation => animation.finish());
            [...document.querySelectorAll(".room .figure, .room .name")]
                .map(it => it.checkVisibility({ opacityProperty: true }))
        """)
        assert seen == [True] * 26, seen


class QuietFiles(http.server.SimpleHTTPRequestHandler):
    def log_message(self, *_):
        pass


# The site is served from a folder, which a shared link has to keep.
parent, folder = os.path.split(os.path.abspath(os.environ["SITE"]))
files = functools.partial(QuietFiles, directory=parent)
server = http.server.ThreadingHTTPServer(("127.0.0.1", 0), files)
threading.Thread(target=server.serve_forever, daemon=True).start()
for test in [
    a_killed_browser_keeps_every_move,
    a_link_that_cannot_be_copied_is_shown,
    a_tab_saves_again_after_storage_was_really_full,
    a_move_replaces_a_damaged_save_that_is_too_large_to_copy,
    nobody_in_a_full_room_is_transparent,
]:
    with tempfile.TemporaryDirectory(ignore_cleanup_errors=True) as profile:
        test(f"http://127.0.0.1:{server.server_port}/{folder}/", profile)
