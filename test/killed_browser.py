#!/usr/bin/env python3
"""Her chart outlasts a browser that's killed, and so does its erasure.

A page test can't kill its browser, or see the copy that Stet keeps in IndexedDB, so this does.
"""
import contextlib
import http.server
import json
import os
import shutil
import signal
import subprocess
import tempfile
import threading
import time

CHROMIUM = os.environ.get("CHROME") or os.environ.get("CHROME_PATH") or shutil.which("chromium")

# Stet does this when it saves over a damaged chart.
SET_A_COPY_ASIDE = """for (const key of Object.keys(localStorage)) {
  if (key.endsWith("chart")) localStorage[key + ".replaced"] = localStorage[key];
}"""

ALL_THAT_IS_STORED = """(async () => {
  const answer = request => new Promise(resolve => request.onsuccess = () => resolve(request.result));
  const found = [{...localStorage}, {...sessionStorage}];
  for (const {name} of await indexedDB.databases()) {
    const database = await answer(indexedDB.open(name));
    for (const store of database.objectStoreNames) {
      for (const value of await answer(database.transaction(store).objectStore(store).getAll())) {
        found.push(value instanceof Blob ? await value.text() : value);
      }
    }
    database.close();
  }
  return JSON.stringify(found, (_, value) => value instanceof Map ? [...value] : value);
})()"""


class Site(http.server.SimpleHTTPRequestHandler):
    def __init__(self, *request):
        super().__init__(*request, directory=os.environ["SITE"])

    def log_message(self, *_):
        pass


class Tab:
    """Speaks the DevTools protocol, in which each message is JSON and then a zero byte."""

    def __init__(self, browser, url):
        self.browser, self.last_id, self.session = browser, 0, {}
        target = self.call("Target.createTarget", url=url)
        self.session = self.call("Target.attachToTarget", flatten=True, **target)
        assert becomes_true(lambda: self.run("!!document.querySelector('canvas')")), "no page came"

    def call(self, method, **params):
        self.last_id += 1
        request = {"id": self.last_id, "method": method, "params": params, **self.session}
        self.browser.stdin.write(json.dumps(request).encode() + b"\0")
        self.browser.stdin.flush()
        while (reply := self.read()).get("id") != self.last_id:
            pass
        return reply.get("result", {})

    def read(self):
        message = b""
        while (byte := self.browser.stdout.read(1)) != b"\0":
            assert byte, "Chromium has gone"
            message += byte
        return json.loads(message)

    def run(self, script):
        """Gives None if the page isn't there yet."""
        reply = self.call(
            "Runtime.evaluate", expression=script, returnByValue=True, awaitPromise=True
        )
        return reply.get("result", {}).get("value")

    def click(self, label):
        button = f"[...document.querySelectorAll('button')].find(it => it.innerText == '{label}')"
        assert becomes_true(lambda: self.run(f"!!{button}")), f"no {label} came"
        self.run(f"{button}.click()")

    def stored_sightings(self):
        return self.run(ALL_THAT_IS_STORED).count("species")

    def marks(self):
        return self.run("[...document.querySelectorAll('aside .mark')].map(it => it.ariaLabel)")


@contextlib.contextmanager
def tab_that_is_killed(profile, url):
    # Chromium reads messages from descriptor 3, and writes them to 4.
    browser = subprocess.Popen(
        ["sh", "-c", 'exec "$@" 3<&0 4>&1 >/dev/null 2>&1', "sh", CHROMIUM, "--headless"]
        + ["--no-sandbox", "--remote-debugging-pipe", f"--user-data-dir={profile}"],
        stdin=subprocess.PIPE,
        stdout=subprocess.PIPE,
        start_new_session=True,
    )
    try:
        yield Tab(browser, url)
    finally:
        os.killpg(browser.pid, signal.SIGKILL)
        browser.wait()


def becomes_true(condition):
    deadline = time.monotonic() + 60
    while not condition():
        if time.monotonic() > deadline:
            return False
        time.sleep(0.2)
    return True


def meet(tab, name, y):
    tab.run(f"scrollTo(0, {y})")
    assert becomes_true(lambda: any(name in mark for mark in tab.marks())), f"no {name} came"


def meet_three_species(tab):
    tab.run("document.querySelector('[aria-label=\"Stop the clock\"]').click()")
    meet(tab, "Ember wrasse", 720)
    time.sleep(6)  # Chromium puts a page's first save on disk by now, and holds later ones back.
    meet(tab, "Spark krill", 2880)
    meet(tab, "Ghost comb", 3780)


def main():
    server = http.server.ThreadingHTTPServer(("127.0.0.1", 0), Site)
    threading.Thread(target=server.serve_forever, daemon=True).start()
    url = "http://%s:%d/" % server.server_address
    with tempfile.TemporaryDirectory(ignore_cleanup_errors=True) as profile:
        with tab_that_is_killed(profile, url) as tab:
            meet_three_species(tab)
            tab.run("document.querySelector('.corner button').click()")  # The dive waits.
            time.sleep(3)
            made = tab.marks()

        with tab_that_is_killed(profile, url) as tab:
            assert becomes_true(lambda: tab.marks() == made), f"{made} became {tab.marks()}"
            assert tab.stored_sightings() >= 2 * len(made), "the copy in IndexedDB wasn't found"
            tab.run(SET_A_COPY_ASIDE)
            for label in ["Logbook", "Start a new chart", "Erase it"]:
                tab.click(label)
            assert becomes_true(lambda: tab.stored_sightings() == 0), tab.run(ALL_THAT_IS_STORED)
            time.sleep(3)

        with tab_that_is_killed(profile, url) as tab:
            assert becomes_true(lambda: tab.stored_sightings() == 0), tab.run(ALL_THAT_IS_STORED)
            assert tab.marks() == []


main()
