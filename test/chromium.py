"""Drives the built site in Chromium, for the scripts that need what a page test can't do."""
import contextlib
import functools
import http.server
import json
import os
import shutil
import signal
import subprocess
import sys
import tempfile
import threading
import time


class QuietFiles(http.server.SimpleHTTPRequestHandler):
    def log_message(self, *_):
        pass


class Browser:
    def __init__(self, process, site):
        self.process, self.site, self.calls, self.unread = process, site, 0, b""

    def call(self, method, params, **session):
        self.calls += 1
        request = {"id": self.calls, "method": method, "params": params, **session}
        self.process.stdin.write(json.dumps(request).encode() + b"\0")
        self.process.stdin.flush()
        while True:
            while b"\0" not in self.unread:
                self.unread += self.process.stdout.read1() or sys.exit("Chromium stopped")
            message, self.unread = self.unread.split(b"\0", 1)
            reply = json.loads(message)
            if reply.get("id") == self.calls:
                return reply.get("result", {})


class Tab:
    """A tab that runs `spy` before each page's own scripts."""

    def __init__(self, browser, spy):
        self.browser = browser
        target = browser.call("Target.createTarget", {"url": "about:blank"})["targetId"]
        self.session = browser.call("Target.attachToTarget", {"targetId": target, "flatten": True})
        self.call("Page.enable")
        self.call("Page.addScriptToEvaluateOnNewDocument", source=spy)

    def call(self, method, **params):
        return self.browser.call(method, params, **self.session)

    def visit(self, path):
        self.run("window.isStale = true")
        self.call("Page.navigate", url=self.browser.site + path)
        self.wait_for("!window.isStale", True)

    def run(self, script):
        options = {"returnByValue": True, "awaitPromise": True, "userGesture": True}
        reply = self.call("Runtime.evaluate", expression=script, **options)
        return reply.get("result", {}).get("value")

    def wait_for(self, script, expected):
        deadline = time.monotonic() + 30
        while (found := self.run(script)) != expected:
            if time.monotonic() > deadline:
                sys.exit(f"Expected {expected}, but found {found}, of {script}")
            time.sleep(0.1)

    def click(self, label):
        button = f"""[...document.querySelectorAll("button:enabled")]
          .find(button => (button.ariaLabel ?? button.textContent.trim()) == "{label}")"""
        self.wait_for(f"!!{button}", True)
        self.run(f"{button}.click()")


@contextlib.contextmanager
def open_browser():
    chromium = os.environ.get("CHROME_PATH") or shutil.which("chromium")
    if not chromium:
        with open(os.environ["SKIP_FILE"], "w") as skip:
            skip.write("Chromium isn't on PATH")
        sys.exit()

    signal.signal(signal.SIGALRM, lambda *_: sys.exit("This took too long"))
    signal.alarm(180)
    files = functools.partial(QuietFiles, directory=os.environ["SITE"])
    server = http.server.ThreadingHTTPServer(("127.0.0.1", 0), files)
    threading.Thread(target=server.serve_forever, daemon=True).start()
    with tempfile.TemporaryDirectory(ignore_cleanup_errors=True) as profile:
        # Chromium takes its commands on file 3, and answers on file 4.
        command = ["sh", "-c", 'exec "$@" 3<&0 4>&1 >/dev/null 2>&1', "sh", chromium, "--headless"]
        command += ["--no-sandbox", "--remote-debugging-pipe", f"--user-data-dir={profile}"]
        process = subprocess.Popen(command, stdin=subprocess.PIPE, stdout=subprocess.PIPE)
        try:
            yield Browser(process, f"http://127.0.0.1:{server.server_port}")
        finally:
            process.terminate()
            process.wait()
