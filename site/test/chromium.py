"""What the scripts need to serve the built page, and to drive a real Chromium."""
import contextlib
import functools
import http.server
import json
import os
import shutil
import signal
import subprocess
import sys
import tempfile
import threading
import time

PATIENCE_SECONDS = 30

# This is long enough for a write to IndexedDB, and too short for Chromium to save localStorage.
SECONDS_BEFORE_THE_KILL = 2


class QuietFiles(http.server.SimpleHTTPRequestHandler):
    def log_message(self, *_):
        pass


class Tab:
    """Drives a page by the DevTools protocol, whose messages each end in a zero byte."""

    def __init__(self, browser, address):
        self.browser, self.calls, self.session = browser, 0, {}
        target = self.call("Target.createTarget", url=address)["targetId"]
        self.session = self.call("Target.attachToTarget", targetId=target, flatten=True)

    def call(self, method, **params):
        self.calls += 1
        request = {"id": self.calls, "method": method, "params": params, **self.session}
        self.browser.stdin.write(json.dumps(request).encode() + b"\0")
        self.browser.stdin.flush()
        while True:
            message = bytearray()
            while not message.endswith(b"\0"):
                waiting = self.browser.stdout.peek()
                if not waiting:
                    sys.exit("Chromium stopped by itself")
                message += self.browser.stdout.read(waiting.find(b"\0") + 1 or len(waiting))
            reply = json.loads(message[:-1])
            if reply.get("id") == self.calls:
                return reply.get("result", {})

    def evaluate(self, script):
        reply = self.call("Runtime.evaluate", expression=script, awaitPromise=True)
        return reply.get("result", {}).get("value")

    def expect_value(self, script, value, complaint):
        deadline = time.monotonic() + PATIENCE_SECONDS
        while (found := self.evaluate(script)) != value:
            if time.monotonic() > deadline:
                sys.exit(f"{complaint}: expected {value!r} from {script}, and found {found!r}")
            time.sleep(0.1)

    def expect(self, selector, count, complaint):
        script = f"document.querySelectorAll({json.dumps(selector)}).length"
        self.expect_value(script, count, complaint)

    def reload(self):
        self.evaluate("document.body.classList.add('stale'); location.reload()")
        self.expect("body:not(.stale) main", 1, "The page didn't load again")

    def close(self):
        self.call("Page.close")

    def click(self, selector):
        self.evaluate(f"document.querySelector({json.dumps(selector)}).click()")

    def press(self, *labels):
        """Clicks the first button that has each label, once there is one."""
        for label in labels:
            script = f"""{{
                const buttons = [...document.querySelectorAll("button")];
                const found = buttons.find(it => it.textContent.trim() == {json.dumps(label)});
                found?.click();
                Boolean(found);
            }}"""
            deadline = time.monotonic() + PATIENCE_SECONDS
            while not self.evaluate(script):
                if time.monotonic() > deadline:
                    sys.exit(f"There's no button called {label}")
                time.sleep(0.1)


def serve():
    """Returns a new address for the page, which has storage of its own."""
    files = functools.partial(QuietFiles, directory=os.environ["SITE"])
    server = http.server.ThreadingHTTPServer(("127.0.0.1", 0), files)
    threading.Thread(target=server.serve_forever, daemon=True).start()
    return f"http://127.0.0.1:{server.server_port}/"


def new_profile():
    return tempfile.TemporaryDirectory(ignore_cleanup_errors=True)


@contextlib.contextmanager
def browser_until_killed(profile):
    """If there's no Chromium, this skips the script."""
    chromium = os.environ.get("CHROME_PATH") or shutil.which("chromium")
    if not chromium:
        with open(os.environ["SKIP_FILE"], "w") as reason:
            reason.write("There's no chromium on the PATH, and no CHROME_PATH.")
        sys.exit()

    flags = ["--headless", "--remote-debugging-pipe", f"--user-data-dir={profile}"]
    if os.geteuid() == 0:
        flags.append("--no-sandbox")  # Chromium won't start as root without this.

    # Chromium takes the protocol on descriptors 3 and 4.
    browser = subprocess.Popen(
        ["sh", "-c", 'exec "$@" 3<&0 4>&1 >/dev/null 2>&1', "sh", chromium, *flags],
        stdin=subprocess.PIPE,
        stdout=subprocess.PIPE,
        start_new_session=True,
    )
    try:
        yield browser
    finally:
        os.killpg(browser.pid, signal.SIGKILL)
        browser.wait()
