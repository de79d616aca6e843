"""Drives a real Chromium, for what a page test can't do."""
import contextlib
import functools
import http.server
import json
import os
import shutil
import signal
import subprocess
import tempfile
import threading
import time


class QuietHandler(http.server.SimpleHTTPRequestHandler):
    def log_message(self, *_):
        pass


@functools.cache
def serve_site():
    """Serves the built site until the script ends, and returns its address."""
    handler = functools.partial(QuietHandler, directory=os.environ["SITE"])
    server = http.server.ThreadingHTTPServer(("127.0.0.1", 0), handler)
    threading.Thread(target=server.serve_forever, daemon=True).start()
    return f"http://127.0.0.1:{server.server_port}/"


class Tab:
    def __init__(self, browser):
        self.browser, self.session, self.calls, self.unread = browser, {}, 0, b""
        target = self.call("Target.createTarget", url="about:blank")["targetId"]
        self.session = self.call("Target.attachToTarget", targetId=target, flatten=True)

    def call(self, method, **params):
        """Makes one call of the DevTools protocol, and skips the events that come meanwhile."""
        self.calls += 1
        message = {"id": self.calls, "method": method, "params": params, **self.session}
        self.browser.stdin.write(json.dumps(message).encode() + b"\0")
        while True:
            while b"\0" not in self.unread:
                more = self.browser.stdout.read(65536)
                assert more, "Chromium has gone"
                self.unread += more
            text, self.unread = self.unread.split(b"\0", 1)
            reply = json.loads(text)
            if reply.get("id") == self.calls:
                assert "result" in reply, reply
                return reply["result"]

    def evaluate(self, script):
        reply = self.call("Runtime.evaluate", expression=script, returnByValue=True)
        return reply["result"].get("value")

    def text(self):
        return self.evaluate("document.body?.innerText") or ""

    def wait_for(self, words):
        deadline = time.monotonic() + 20
        while words not in self.text():
            assert time.monotonic() < deadline, f"failed: {words!r} isn't in\n{self.text()}"
            time.sleep(0.05)

    def wait_until(self, script):
        deadline = time.monotonic() + 20
        while not self.evaluate(script):
            assert time.monotonic() < deadline, f"failed: {script} isn't so of\n{self.text()}"
            time.sleep(0.05)

    def resize(self, width, height):
        self.call("Emulation.setDeviceMetricsOverride", width=width, height=height,
                  deviceScaleFactor=1, mobile=False)

    def boxes(self, selector):
        """Where each match is, with the page scrolled to its top."""
        matches = f"[...document.querySelectorAll({selector!r})]"
        return self.evaluate(f"scrollTo(0, 0), {matches}.map(it => it.getBoundingClientRect().toJSON())")

    def press(self, key, shift=False):
        for kind in ("keyDown", "keyUp"):
            self.call("Input.dispatchKeyEvent", type=kind, key=key, modifiers=8 if shift else 0)

    def emulate(self, features):
        """Makes these media features hold, as in {"forced-colors": "active"}."""
        self.call("Emulation.setEmulatedMedia",
                  features=[{"name": name, "value": value} for name, value in features.items()])

    def click(self, label):
        self.evaluate(
            f"[...document.querySelectorAll('button')].find(it => it.innerText == {label!r}).click()"
        )


def scratch_folder():
    # A browser that has just been killed may still be writing there.
    return tempfile.TemporaryDirectory(ignore_cleanup_errors=True)


@contextlib.contextmanager
def first_visit():
    """Opens the site in a browser that has never seen it."""
    with scratch_folder() as profile, open_tab(profile) as tab:
        yield tab


@contextlib.contextmanager
def open_tab(profile):
    """Opens the site in a browser that keeps its data in the folder `profile`, and then kills that."""
    program = os.environ.get("CHROME_PATH") or shutil.which("chromium") or "google-chrome"

    # Chromium takes its calls on descriptor 3, and replies on 4.
    browser = subprocess.Popen(
        ["sh", "-c", 'exec "$@" 3<&0 4>&1 >/dev/null', "sh", program, "--headless", "--no-sandbox",
         "--disable-background-networking", "--remote-debugging-pipe", "--window-size=1280,900",
         f"--user-data-dir={profile}"],
        stdin=subprocess.PIPE, stdout=subprocess.PIPE, stderr=subprocess.DEVNULL, bufsize=0,
        start_new_session=True,
    )
    try:
        tab = Tab(browser)
        tab.call("Page.navigate", url=serve_site())
        yield tab
    finally:
        os.killpg(browser.pid, signal.SIGKILL)
        browser.wait()
