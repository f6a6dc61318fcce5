#!/usr/bin/env python3
"""Has Chromium refuse to read the saved kicks, which a page test has no way to do."""
import functools
import http.server
import json
import os
import shutil
import signal
import subprocess
import sys
import tempfile
import threading
import time

# IndexedDB's reads throw for as long as the flag is set.
REFUSE = """
for (const name of ["get", "getAll", "getAllKeys", "openCursor", "openKeyCursor"]) {
  const read = IDBObjectStore.prototype[name];
  IDBObjectStore.prototype[name] = function (...given) {
    if (sessionStorage.refuse) throw new DOMException("refused", "UnknownError");
    return read.apply(this, given);
  };
}"""

# The tally, whether the log owns up, and whether "Start over" is enabled.
RECORD = """[
  [...document.querySelectorAll(".tally dd")].map(count => count.textContent).join(" "),
  !!document.querySelector(".log")?.textContent.includes("Some saved kicks couldn't be read"),
  !!document.querySelector(".log > header button:enabled"),
]"""

# What the scoreboard says, and whether "Kick" is disabled.
MATCH = """[
  document.querySelector("#match-note")?.textContent,
  document.querySelector("aside .primary").disabled,
]"""


class QuietFiles(http.server.SimpleHTTPRequestHandler):
    def log_message(self, *_):
        pass


class Tab:
    def __init__(self, browser):
        self.browser, self.calls, self.unread, self.session = browser, 0, b"", {}
        target = self.call("Target.createTarget", url="about:blank")["targetId"]
        self.session = self.call("Target.attachToTarget", targetId=target, flatten=True)
        self.call("Page.enable")

    def call(self, method, **params):
        self.calls += 1
        request = {"id": self.calls, "method": method, "params": params, **self.session}
        self.browser.stdin.write(json.dumps(request).encode() + b"\0")
        self.browser.stdin.flush()
        while True:
            while b"\0" not in self.unread:
                self.unread += self.browser.stdout.read1() or sys.exit("Chromium stopped")
            message, self.unread = self.unread.split(b"\0", 1)
            reply = json.loads(message)
            if reply.get("id") == self.calls:
                return reply.get("result", {})

    def run(self, script):
        reply = self.call("Runtime.evaluate", expression=script, returnByValue=True)
        return reply.get("result", {}).get("value")

    def wait_for(self, script, expected):
        deadline = time.monotonic() + 30
        while (found := self.run(script)) != expected:
            if time.monotonic() > deadline:
                sys.exit(f"Expected {expected}, but found {found}, of {script}")
            time.sleep(0.1)

    def click(self, label):
        button = f"""[...document.querySelectorAll("button:enabled")]
          .find(button => button.textContent.trim() == "{label}")"""
        self.wait_for(f"!!{button}", True)
        self.run(f"{button}.click()")

    def reload(self, is_refused):
        # The page objects to leaving until all that it has saved is on disk.
        self.wait_for("dispatchEvent(new Event('beforeunload', { cancelable: true }))", True)
        self.run(f"window.isStale = true; sessionStorage.refuse = '{'yes' if is_refused else ''}'")
        self.call("Page.reload")
        self.wait_for("!window.isStale", True)


def play(tab, address):
    tab.call("Page.addScriptToEvaluateOnNewDocument", source=REFUSE)
    tab.call("Page.navigate", url=address)
    tab.click("Kick")
    tab.wait_for(RECORD, ["0 1 0 0", False, True])

    # The log owns up, play goes on, and the kick that it couldn't read isn't lost.
    tab.reload(is_refused=True)
    tab.wait_for(RECORD, ["0 0 0 0", True, True])
    tab.click("Kick")
    tab.wait_for(RECORD, ["0 1 0 0", True, True])

    # A match waits, since a kick would start it again.
    tab.click("Match")
    tab.wait_for(MATCH, ["The match waits until your saved kicks can be read.", True])
    tab.reload(is_refused=False)
    tab.wait_for(RECORD, ["0 2 0 0", False, True])
    tab.click("Match")
    tab.wait_for(MATCH, ["First to three. She starts on her usual mark, 0.50 m right.", False])

    # Erasing takes kicks that were never read, if the browser answers by then. The last kick shows
    # that the record has been read, and that it has no others.
    tab.reload(is_refused=True)
    tab.wait_for(RECORD, ["0 0 0 0", True, True])
    tab.run("sessionStorage.refuse = ''")
    tab.click("Start over")
    tab.click("Erase")
    tab.wait_for("!document.querySelector('dialog[open]')", True)
    tab.click("Kick")
    tab.wait_for(f"{RECORD}[0]", "0 1 0 0")
    tab.reload(is_refused=False)
    tab.wait_for(RECORD, ["0 1 0 0", False, True])


def main():
    chromium = os.environ.get("CHROME_PATH") or shutil.which("chromium")
    if not chromium:
        with open(os.environ["SKIP_FILE"], "w") as skip:
            skip.write("Chromium isn't on PATH")
        return

    signal.signal(signal.SIGALRM, lambda *_: sys.exit("This took too long"))
    signal.alarm(180)
    files = functools.partial(QuietFiles, directory=os.environ["SITE"])
    server = http.server.ThreadingHTTPServer(("127.0.0.1", 0), files)
    threading.Thread(target=server.serve_forever, daemon=True).start()
    with tempfile.TemporaryDirectory(ignore_cleanup_errors=True) as profile:
        # Chromium takes its commands on file 3, and answers on file 4.
        command = ["sh", "-c", 'exec "$@" 3<&0 4>&1 >/dev/null 2>&1', "sh", chromium, "--headless"]
        command += ["--no-sandbox", "--remote-debugging-pipe", f"--user-data-dir={profile}"]
        browser = subprocess.Popen(command, stdin=subprocess.PIPE, stdout=subprocess.PIPE)
        try:
            play(Tab(browser), f"http://127.0.0.1:{server.server_port}/")
        finally:
            browser.terminate()
            browser.wait()


main()
