"""Serves the built site and drives Chromium, for the scripts in this folder."""
import http.server
import json
import os
import shutil
import subprocess
import sys
import tempfile
import threading
import time

PATIENCE = 60  # Seconds to wait for anything.


class Site(http.server.SimpleHTTPRequestHandler):
    withheld = None  # A path that has this text in it is refused.

    def __init__(self, *args):
        super().__init__(*args, directory=os.environ["SITE"])

    def do_GET(self):
        if Site.withheld and Site.withheld in self.path:
            self.send_error(503)
        else:
            super().do_GET()

    def end_headers(self):
        self.send_header("Cache-Control", "no-store")
        super().end_headers()

    def log_message(self, *args):
        pass


class Browser:
    """Chromium, which takes commands on descriptor 3 and answers on descriptor 4."""

    def __init__(self, program, profile, more_flags):
        flags = ["--headless", "--remote-debugging-pipe", f"--user-data-dir={profile}"]
        flags += ["--disable-background-networking", *more_flags]
        if os.environ.get("STET_NO_BROWSER_SANDBOX"):
            flags.append("--no-sandbox")
        self.process = subprocess.Popen(
            ["sh", "-c", 'exec "$@" 3<&0 4>&1 </dev/null >/dev/null 2>&1', "sh", program, *flags],
            stdin=subprocess.PIPE,
            stdout=subprocess.PIPE,
        )
        self.sent = 0

    def call(self, method, session=None, **params):
        self.sent += 1
        message = {"id": self.sent, "method": method, "params": params}
        if session:
            message["sessionId"] = session
        self.process.stdin.write(json.dumps(message).encode() + b"\0")
        self.process.stdin.flush()
        while True:
            reply = self.receive()
            if reply.get("id") == self.sent:
                return reply.get("result", {})

    def receive(self):
        text = bytearray()
        while not text.endswith(b"\0"):
            if not (waiting := self.process.stdout.peek()):
                sys.exit("Chromium has gone")
            part, end, _ = waiting.partition(b"\0")
            text += self.process.stdout.read(len(part + end))
        return json.loads(text[:-1])

    def close(self):
        self.process.stdin.close()
        self.process.wait(PATIENCE)


def button(label):
    """A script that gives the button with this label, if there is one."""
    return f"[...document.querySelectorAll('button')].find(it => it.innerText == {json.dumps(label)})"


class Tab:
    def __init__(self, browser, address, first_script=""):
        self.browser = browser
        self.target = browser.call("Target.createTarget", url="about:blank")["targetId"]
        attached = browser.call("Target.attachToTarget", targetId=self.target, flatten=True)
        self.session = attached["sessionId"]
        browser.call("Page.enable", self.session)
        browser.call("Page.addScriptToEvaluateOnNewDocument", self.session, source=first_script)
        browser.call("Page.navigate", self.session, url=address)

    def call(self, method, **params):
        return self.browser.call(method, self.session, **params)

    def run(self, script):
        reply = self.call("Runtime.evaluate", expression=script, awaitPromise=True, returnByValue=True)
        return reply.get("result", {}).get("value")

    def text(self):
        return self.run("document.body?.innerText") or ""

    def wait_until(self, script):
        deadline = time.monotonic() + PATIENCE
        while not self.run(script):
            if time.monotonic() > deadline:
                sys.exit(f"This never came true: {script}\nThe page says:\n{self.text()}")
            time.sleep(0.1)

    def wait_for(self, words):
        self.wait_until(f"document.body.innerText.includes({json.dumps(words)})")

    def click(self, label):
        self.wait_for(label)
        self.run(f"{button(label)}.click()")

    def resize(self, width, height):
        self.call("Emulation.setDeviceMetricsOverride", width=width, height=height, deviceScaleFactor=1, mobile=False)

    def close(self):
        self.browser.call("Target.closeTarget", targetId=self.target)


def run_checks(checks, flags=()):
    named = os.environ.get("CHROME") or os.environ.get("CHROME_PATH")
    program = named or shutil.which("chromium") or shutil.which("google-chrome")
    if not program:
        sys.exit("This needs Chromium.")

    server = http.server.ThreadingHTTPServer(("127.0.0.1", 0), Site)
    threading.Thread(target=server.serve_forever, daemon=True).start()
    address = f"http://127.0.0.1:{server.server_port}/"

    # Each has a browser of its own, since Chromium gives up on graphics that keep crashing.
    for check in checks:
        with tempfile.TemporaryDirectory(ignore_cleanup_errors=True) as profile:
            browser = Browser(program, profile, flags)
            try:
                check(browser, address)
            finally:
                browser.close()
