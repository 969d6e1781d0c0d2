"""A real Chromium and a server for the built site, which the scripts here share."""
import contextlib
import http.server
import json
import os
import shutil
import signal
import subprocess
import tempfile
import threading
import time

CHROMIUM = os.environ.get("CHROME") or os.environ.get("CHROME_PATH") or shutil.which("chromium")


class Site(http.server.SimpleHTTPRequestHandler):
    def __init__(self, *request):
        super().__init__(*request, directory=os.environ["SITE"])

    def log_message(self, *_):
        pass


def serve_site():
    server = http.server.ThreadingHTTPServer(("127.0.0.1", 0), Site)
    threading.Thread(target=server.serve_forever, daemon=True).start()
    return "http://%s:%d/" % server.server_address


class Tab:
    """Speaks the DevTools protocol, in which each message is JSON and then a zero byte."""

    def __init__(self, browser, url):
        self.browser, self.last_id, self.session = browser, 0, {}
        target = self.call("Target.createTarget", url=url)
        self.session = self.call("Target.attachToTarget", flatten=True, **target)
        assert becomes_true(lambda: self.run("!!document.querySelector('canvas')")), "no page came"

    def call(self, method, **params):
        self.last_id += 1
        request = {"id": self.last_id, "method": method, "params": params, **self.session}
        self.browser.stdin.write(json.dumps(request).encode() + b"\0")
        self.browser.stdin.flush()
        while (reply := self.read()).get("id") != self.last_id:
            pass
        return reply.get("result", {})

    def read(self):
        message = b""
        while (byte := self.browser.stdout.read(1)) != b"\0":
            assert byte, "Chromium has gone"
            message += byte
        return json.loads(message)

    def run(self, script):
        """Gives None if the page isn't there yet."""
        reply = self.call(
            "Runtime.evaluate", expression=script, returnByValue=True, awaitPromise=True
        )
        return reply.get("result", {}).get("value")

    def click(self, label):
        """Presses the first button with these words on it, or with this name if it's a picture."""
        has_label = f"it => [it.innerText, it.ariaLabel].includes({json.dumps(label)})"
        button = f"[...document.querySelectorAll('button')].find({has_label})"
        assert becomes_true(lambda: self.run(f"!!{button}")), f"no {label} came"
        self.run(f"{button}.click()")

    def resize(self, width, height):
        size = dict(width=width, height=height, deviceScaleFactor=1, mobile=False)
        self.call("Emulation.setDeviceMetricsOverride", **size)

    def load_chart(self, marks):
        chart = json.dumps({"sightings": marks})
        self.run(f"localStorage['stet-account/:unsent/chart'] = {json.dumps(chart)}")
        self.call("Page.reload")
        assert becomes_true(lambda: self.run("!!document.querySelector('.mark')")), "no chart came"

    def erase_chart(self):
        """Leaves the logbook open."""
        for label in ["Logbook", "Start a new chart", "Erase it"]:
            self.click(label)


@contextlib.contextmanager
def open_ocean():
    """A first visit to the built site."""
    with new_profile() as profile, run_browser(profile, serve_site()) as tab:
        yield tab


def new_profile():
    return tempfile.TemporaryDirectory(ignore_cleanup_errors=True)


@contextlib.contextmanager
def run_browser(profile, url):
    """Ends by killing the browser, which gets no chance to save anything."""
    # Chromium reads messages from descriptor 3, and writes them to 4.
    browser = subprocess.Popen(
        ["sh", "-c", 'exec "$@" 3<&0 4>&1 >/dev/null 2>&1', "sh", CHROMIUM, "--headless"]
        + ["--no-sandbox", "--remote-debugging-pipe", f"--user-data-dir={profile}"],
        stdin=subprocess.PIPE,
        stdout=subprocess.PIPE,
        start_new_session=True,
    )
    try:
        yield Tab(browser, url)
    finally:
        os.killpg(browser.pid, signal.SIGKILL)
        browser.wait()


def becomes_true(condition):
    deadline = time.monotonic() + 60
    while not condition():
        if time.monotonic() > deadline:
            return False
        time.sleep(0.2)
    return True
