#!/usr/bin/env python3
"""What only the built site in a real browser shows: how soon a full shelf opens and is
brought back, and what "Copy link" says when the browser refuses."""
import functools
import http.server
import json
import os
import shutil
import signal
import subprocess
import sys
import tempfile
import threading
import time

TOUR = "chapel larkrise market forge inn ferry mill orchard fold orchard green".split()


class Browser:
    """Drives one tab of Chromium, through the pipe of its DevTools protocol."""

    def __init__(self, program, profile):
        self.process = subprocess.Popen(
            ["sh", "-c", 'exec "$@" 3<&0 4>&1 >/dev/null 2>&1', "sh", program, "--headless",
             "--no-sandbox", "--remote-debugging-pipe", f"--user-data-dir={profile}"],
            stdin=subprocess.PIPE, stdout=subprocess.PIPE, start_new_session=True)
        self.unread, self.calls, self.session = b"", 0, {}

    def open_tab(self):
        tab = self.call("Target.createTarget", url="about:blank")
        self.session = self.call("Target.attachToTarget", flatten=True, **tab)

    def call(self, method, **params):
        self.calls += 1
        request = {"id": self.calls, "method": method, "params": params, **self.session}
        self.process.stdin.write(json.dumps(request).encode() + b"\0")
        self.process.stdin.flush()
        while True:
            while b"\0" not in self.unread:
                more = self.process.stdout.read1()
                assert more, "Chromium has gone"
                self.unread += more
            message, self.unread = self.unread.split(b"\0", 1)
            reply = json.loads(message)
            if reply.get("id") == self.calls:
                assert "error" not in reply, reply
                return reply["result"]

    def run(self, script):
        reply = self.call("Runtime.evaluate", expression=script, awaitPromise=True,
                          returnByValue=True, userGesture=True)
        assert "exceptionDetails" not in reply, reply
        return reply["result"].get("value")

    def wait_for(self, words):
        deadline = time.monotonic() + 30
        while not self.run(f"document.body?.innerText.includes({json.dumps(words)})"):
            assert time.monotonic() < deadline, f"the page never said {words!r}"
            time.sleep(0.05)

    def press(self, label):
        """Returns how many milliseconds passed until the result was drawn."""
        return self.run("""(async label => {
          const start = performance.now();
          [...document.querySelectorAll("button")].find(it => it.innerText.trim() == label).click();
          await new Promise(done => requestAnimationFrame(() => setTimeout(done)));
          return Math.round(performance.now() - start);
        })(%s)""" % json.dumps(label))

    def stop(self):
        os.killpg(self.process.pid, signal.SIGKILL)
        self.process.wait()


def time_the_shelf(browser, url, played):
    """Each tale has been played until the snow, which takes the longest to play again."""
    moves = [{"go": place} for place in (TOUR * 4)[:42]]
    games = [[{"numbered": number}, moves] for number in range(1, played + 1)]
    save = json.dumps({"open": {"numbered": played}, "moves": games}, separators=(",", ":"))
    browser.run("""localStorage.setItem(
      Object.keys(localStorage).find(key => key.endsWith("/bookmarks")), %s)""" % json.dumps(save))
    browser.call("Page.navigate", url=url)
    browser.wait_for(f"Tale {played}")

    # The gate runs other things beside this, so it's the best of three.
    times = []
    for _ in range(3):
        times.append(browser.press("Tales"))
        progress = browser.run(
            '[...document.querySelectorAll(".volume small")].map(it => it.textContent)')
        assert progress == ["Not begun"] * 8 + ["Snowed in"] * played, progress
        browser.press("Close")
    print(f"With {played} played, the shelf opened in {times} ms.")
    return min(times)


def bring_back_the_shelf(browser, url):
    """The whole save is put aside, and each numbered tale is given one other move instead."""
    games = [[{"numbered": number}, [{"go": "inn"}]] for number in range(1, 1000)]
    save = json.dumps({"open": {"numbered": 999}, "moves": games})
    key = json.dumps(browser.run('Object.keys(localStorage).find(key => key.endsWith("/bookmarks"))'))
    put_aside = browser.run(f"localStorage[{key} + '.unread'] = localStorage[{key}]")
    browser.run(f"localStorage[{key}] = {json.dumps(save)}")
    browser.call("Page.navigate", url=url)
    browser.wait_for("Day 1, noon")

    times = [browser.press("Tales"), browser.press("Bring back earlier games")]
    browser.wait_for("“Tale 998” and “Tale 999” will be forgotten.")
    times.append(browser.press("Bring back"))
    browser.wait_for("Snowed in")
    assert json.loads(browser.run(f"localStorage[{key}]")) == json.loads(put_aside)
    assert browser.run(f"localStorage[{key} + '.unread']") is None
    browser.press("Close")
    print(f"With 999 put aside, the shelf, the question and the yes took {times} ms.")


def check(browser, url):
    browser.open_tab()
    browser.call("Page.navigate", url=f"{url}/?tale=17")
    browser.wait_for("Tale 17")
    assert time_the_shelf(browser, url, 200) < 1000
    assert time_the_shelf(browser, url, 999) < 5000
    bring_back_the_shelf(browser, url)

    browser.run("navigator.clipboard.writeText = async text => { window.copied = text }")
    browser.press("Copy link")
    browser.wait_for("Link copied.")
    assert browser.run("window.copied") == f"{url}/?tale=999"

    browser.run("""navigator.clipboard.writeText = async () => {
      throw new DOMException("refused", "NotAllowedError");
    }; document.execCommand = () => false""")
    browser.press("Copy link")
    browser.wait_for("The link couldn't be copied.")


class QuietHandler(http.server.SimpleHTTPRequestHandler):
    def log_message(self, *_):
        pass


def main():
    names = [os.environ.get("CHROME_PATH", ""), "chromium", "chrome-headless-shell", "google-chrome"]
    program = next(filter(None, map(shutil.which, names)), None)
    if not program:
        with open(os.environ["SKIP_FILE"], "w") as skip:
            skip.write("Chromium wasn't found.")
        return

    signal.signal(signal.SIGALRM, lambda *_: sys.exit("The browser took too long."))
    signal.alarm(180)
    handler = functools.partial(QuietHandler, directory=os.environ["SITE"])
    server = http.server.ThreadingHTTPServer(("127.0.0.1", 0), handler)
    threading.Thread(target=server.serve_forever, daemon=True).start()
    with tempfile.TemporaryDirectory(ignore_cleanup_errors=True) as profile:
        browser = Browser(program, profile)
        try:
            check(browser, f"http://127.0.0.1:{server.server_port}")
        finally:
            browser.stop()


main()
