#!/usr/bin/env python3
"""Kills a real Chromium while someone is playing, and expects their work to be there afterward.

A page test can't do this, since its browser never loses what it has been given to store.
"""
import contextlib
import functools
import http.server
import json
import os
import shutil
import signal
import subprocess
import sys
import tempfile
import threading
import time

PATIENCE_SECONDS = 30

# This is long enough for a write to IndexedDB, and too short for Chromium to save localStorage.
SECONDS_BEFORE_THE_KILL = 2


class QuietFiles(http.server.SimpleHTTPRequestHandler):
    def log_message(self, *_):
        pass


class Tab:
    """Drives a page by the DevTools protocol, whose messages each end in a zero byte."""

    def __init__(self, browser, address):
        self.browser, self.calls, self.session = browser, 0, {}
        target = self.call("Target.createTarget", url=address)["targetId"]
        self.session = self.call("Target.attachToTarget", targetId=target, flatten=True)

    def call(self, method, **params):
        self.calls += 1
        request = {"id": self.calls, "method": method, "params": params, **self.session}
        self.browser.stdin.write(json.dumps(request).encode() + b"\0")
        self.browser.stdin.flush()
        while True:
            message = b""
            while (byte := self.browser.stdout.read(1)) != b"\0":
                if not byte:
                    sys.exit("Chromium stopped by itself")
                message += byte
            reply = json.loads(message)
            if reply.get("id") == self.calls:
                return reply.get("result", {})

    def evaluate(self, script):
        return self.call("Runtime.evaluate", expression=script).get("result", {}).get("value")

    def expect(self, selector, count, complaint):
        deadline = time.monotonic() + PATIENCE_SECONDS
        script = f"document.querySelectorAll({json.dumps(selector)}).length"
        while (found := self.evaluate(script)) != count:
            if time.monotonic() > deadline:
                sys.exit(f"{complaint}: expected {count} of {selector}, and found {found}")
            time.sleep(0.1)

    def click(self, selector):
        self.evaluate(f"document.querySelector({json.dumps(selector)}).click()")

    def press(self, *labels):
        """Clicks the first button that has each label, once there is one."""
        for label in labels:
            script = f"""{{
                const buttons = [...document.querySelectorAll("button")];
                const found = buttons.find(it => it.textContent.trim() == {json.dumps(label)});
                found?.click();
                Boolean(found);
            }}"""
            deadline = time.monotonic() + PATIENCE_SECONDS
            while not self.evaluate(script):
                if time.monotonic() > deadline:
                    sys.exit(f"There's no button called {label}")
                time.sleep(0.1)


@contextlib.contextmanager
def tab_until_killed(chromium, profile, address):
    flags = ["--headless", "--remote-debugging-pipe", f"--user-data-dir={profile}"]
    if os.geteuid() == 0:
        flags.append("--no-sandbox")  # Chromium won't start as root without this.

    # Chromium takes the protocol on descriptors 3 and 4.
    browser = subprocess.Popen(
        ["sh", "-c", 'exec "$@" 3<&0 4>&1 >/dev/null 2>&1', "sh", chromium, *flags],
        stdin=subprocess.PIPE,
        stdout=subprocess.PIPE,
        start_new_session=True,
    )
    try:
        yield Tab(browser, address)
    finally:
        os.killpg(browser.pid, signal.SIGKILL)
        browser.wait()


def main():
    chromium = os.environ.get("CHROME_PATH") or shutil.which("chromium")
    if not chromium:
        with open(os.environ["SKIP_FILE"], "w") as reason:
            reason.write("There's no chromium on the PATH, and no CHROME_PATH.")
        return

    files = functools.partial(QuietFiles, directory=os.environ["SITE"])
    server = http.server.ThreadingHTTPServer(("127.0.0.1", 0), files)
    threading.Thread(target=server.serve_forever, daemon=True).start()
    address = f"http://127.0.0.1:{server.server_port}/"

    with tempfile.TemporaryDirectory(ignore_cleanup_errors=True) as profile:
        with tab_until_killed(chromium, profile, address) as tab:
            tab.expect(".motif", 24, "The example didn't load")
            tab.click(".toolbar .primary")
            tab.expect(".toast", 1, "No moth was sighted")
            tab.click(".toolbar .primary")
            tab.expect(".book .seen", 4, "The moths weren't noted")
            for count, plot in enumerate(["D1", "E1", "F1"], start=25):
                tab.click(f"#plot-{plot}")
                tab.expect(".motif", count, f"{plot} wasn't stitched")
            time.sleep(SECONDS_BEFORE_THE_KILL)

        with tab_until_killed(chromium, profile, address) as tab:
            tab.expect(".motif", 27, "The crash took some stitches")
            tab.expect(".book .seen", 4, "The crash took some of the moth book")
            tab.press("Fresh cloth", "Unpick it all")
            tab.expect(".motif", 0, "The cloth wasn't unpicked")
            tab.click("#plot-C3")
            tab.expect(".motif", 1, "C3 wasn't stitched")
            tab.press("Fresh cloth", "Unpick it all", "Earlier villages")
            tab.expect(".earlier li", 2, "The villages weren't kept")
            time.sleep(SECONDS_BEFORE_THE_KILL)

        with tab_until_killed(chromium, profile, address) as tab:
            tab.press("Earlier villages")
            tab.expect(".earlier li", 2, "The crash took an earlier village")
            tab.press("Discard", "Discard it")
            tab.expect(".earlier li", 1, "The village wasn't discarded")
            time.sleep(SECONDS_BEFORE_THE_KILL)

        with tab_until_killed(chromium, profile, address) as tab:
            tab.press("Earlier villages")
            tab.expect(".earlier .embroidery", 27, "The crash changed what was discarded")
            tab.press("Back to the hoop", "Commissions", "The Lodger")
            for route in ["C3 F3 F5 C5 D3", "F3 F5 C3 D3 C5", "C3 F3 D3 C5 F5"]:
                tab.press("Rethread", "Madder red")
                for chosen, plot in enumerate(route.split()):
                    tab.expect(".stop:not(.chosen)", 5 - chosen, "A knot wasn't chosen")
                    tab.click(f"#knot-{plot}")
            tab.expect(".rosette", 1, "The rosette wasn't earned")
            tab.press("Inches")
            time.sleep(SECONDS_BEFORE_THE_KILL)

        with tab_until_killed(chromium, profile, address) as tab:
            tab.expect(".units :last-child[aria-pressed=true]", 1, "The crash took the unit")
            tab.press("Commissions")
            tab.expect(".rosette", 1, "The crash took a best")
            tab.press("The Lodger")
            last_route = "-165,-165 165,-165 -55,-165 -165,55 165,55"
            tab.expect(f".back .thread[points='{last_route}']", 1, "The crash took an order")


main()
