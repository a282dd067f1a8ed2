#!/usr/bin/env python3
"""Plays the built site in Chromium, makes parts of the browser fail, and sees that it recovers.

Stet's page tests have no real workers, and can't make the browser lose what a canvas holds.
"""
import http.server
import json
import os
import shutil
import subprocess
import sys
import tempfile
import threading
import time

PATIENCE = 60  # Seconds to wait for anything.


class Site(http.server.SimpleHTTPRequestHandler):
    withheld = None  # A path that has this text in it is refused.

    def __init__(self, *args):
        super().__init__(*args, directory=os.environ["SITE"])

    def do_GET(self):
        if Site.withheld and Site.withheld in self.path:
            self.send_error(503)
        else:
            super().do_GET()

    def end_headers(self):
        self.send_header("Cache-Control", "no-store")
        super().end_headers()

    def log_message(self, *args):
        pass


class Browser:
    """Chromium, which takes commands on descriptor 3 and answers on descriptor 4."""

    def __init__(self, program, profile):
        flags = ["--headless", "--remote-debugging-pipe", f"--user-data-dir={profile}"]
        flags.append("--disable-background-networking")
        if os.environ.get("STET_NO_BROWSER_SANDBOX"):
            flags.append("--no-sandbox")
        self.process = subprocess.Popen(
            ["sh", "-c", 'exec "$@" 3<&0 4>&1 </dev/null >/dev/null 2>&1', "sh", program, *flags],
            stdin=subprocess.PIPE,
            stdout=subprocess.PIPE,
        )
        self.sent = 0

    def call(self, method, session=None, **params):
        self.sent += 1
        message = {"id": self.sent, "method": method, "params": params}
        if session:
            message["sessionId"] = session
        self.process.stdin.write(json.dumps(message).encode() + b"\0")
        self.process.stdin.flush()
        while True:
            reply = self.receive()
            if reply.get("id") == self.sent:
                return reply.get("result", {})

    def receive(self):
        text = b""
        while (byte := self.process.stdout.read(1)) != b"\0":
            if not byte:
                sys.exit("Chromium has gone")
            text += byte
        return json.loads(text)

    def close(self):
        self.process.stdin.close()
        self.process.wait(PATIENCE)


class Tab:
    def __init__(self, browser, address, first_script=""):
        self.browser = browser
        self.target = browser.call("Target.createTarget", url="about:blank")["targetId"]
        attached = browser.call("Target.attachToTarget", targetId=self.target, flatten=True)
        self.session = attached["sessionId"]
        browser.call("Page.enable", self.session)
        browser.call("Page.addScriptToEvaluateOnNewDocument", self.session, source=first_script)
        browser.call("Page.navigate", self.session, url=address)

    def run(self, script):
        reply = self.browser.call("Runtime.evaluate", self.session, expression=script)
        return reply.get("result", {}).get("value")

    def text(self):
        return self.run("document.body?.innerText") or ""

    def wait_until(self, script):
        deadline = time.monotonic() + PATIENCE
        while not self.run(script):
            if time.monotonic() > deadline:
                sys.exit(f"This never came true: {script}\nThe page says:\n{self.text()}")
            time.sleep(0.1)

    def wait_for(self, words):
        self.wait_until(f"document.body.innerText.includes({json.dumps(words)})")

    def click(self, label):
        self.wait_for(label)
        buttons = "[...document.querySelectorAll('button')]"
        self.run(f"{buttons}.find(it => it.innerText == {json.dumps(label)}).click()")

    def close(self):
        self.browser.call("Target.closeTarget", targetId=self.target)


def recovers_without(browser, address, name):
    print(f"Withholding {name}", flush=True)
    Site.withheld = name
    tab = Tab(browser, address)
    tab.wait_for("The camp couldn't be painted. Trying again")
    Site.withheld = None
    tab.wait_for("One of these 6 shadows")
    assert "couldn't be painted" not in tab.text() and "went wrong" not in tab.text(), tab.text()
    tab.close()


# The first job that's handed out once the camp is showing is the replay's. Its worker fails as one
# does whose script didn't arrive.
LOSE_A_REPLAY_JOB = """
const post = Worker.prototype.postMessage;
Worker.prototype.postMessage = function (...message) {
  if (window.wasLost || !document.querySelector("canvas")) return post.apply(this, message);
  window.wasLost = true;
  setTimeout(() => this.dispatchEvent(new Event("error")));
};
"""

# A journey opens with a false direction, whose line ends with the others only once it's mended.
IS_MENDED = """{
  const [lie, honest] = [".false", ":not(.false)"].map(kind =>
    document.querySelector(`.proof${kind} .end`).getBBox());
  Math.hypot(lie.x - honest.x, lie.y - honest.y) < 2
}"""


def replay_recovers(browser, address):
    print("Losing one of the replay's workers", flush=True)
    tab = Tab(browser, address, LOSE_A_REPLAY_JOB)
    tab.wait_until("window.wasLost")
    tab.click("I can't find it")
    tab.click("The truth")
    tab.wait_until(IS_MENDED)
    assert "went wrong" not in tab.text(), tab.text()
    tab.close()


# `fingerprint` is null while any of the canvas is blank. It reads a copy, since a browser may move a
# canvas that's often read out of its graphics process.
WATCH_THE_CANVAS = """
window.restores = 0;
addEventListener("contextrestored", () => restores++, true);
window.fingerprint = () => {
  const canvas = document.querySelector("canvas");
  if (!canvas) return null;
  const pen = new OffscreenCanvas(canvas.width, canvas.height).getContext("2d");
  pen.drawImage(canvas, 0, 0);
  const pixels = new Uint32Array(pen.getImageData(0, 0, canvas.width, canvas.height).data.buffer);
  return pixels.includes(0) ? null : pixels.reduce((sum, pixel) => (sum * 31 + pixel) % 1e9, 1) + 1;
};
"""


def survives_a_graphics_crash(tab):
    tab.wait_until("fingerprint()")
    picture, restores = tab.run("fingerprint()"), tab.run("restores")
    tab.browser.call("Browser.crashGpuProcess")
    tab.wait_until(f"restores > {restores}")
    tab.wait_until(f"fingerprint() == {picture}")


def camp_is_redrawn(browser, address):
    print("Losing the canvas during a hunt", flush=True)
    survives_a_graphics_crash(Tab(browser, address, WATCH_THE_CANVAS))


def review_is_redrawn(browser, address):
    print("Losing the canvas while it shows the truth, with the next camp painted", flush=True)
    tab = Tab(browser, address, WATCH_THE_CANVAS)
    tab.click("I can't find it")
    tab.click("The truth")
    tab.wait_until(IS_MENDED)
    time.sleep(3)  # The next camp is painted meanwhile.
    survives_a_graphics_crash(tab)
    tab.click("Travel on")
    tab.wait_for("I can't find it")
    tab.wait_until("fingerprint()")


def vista_is_redrawn(browser, address):
    print("Losing the canvas over the logbook", flush=True)
    verdict = {"lie": {"fault": "length", "amount": 60}, "kind": "ox", "liar": 0}
    finished = json.dumps({"seed": 1, "verdicts": [verdict] * 12})
    tab = Tab(browser, address, WATCH_THE_CANVAS + f"sessionStorage.journey = `{finished}`")
    tab.wait_for("Set out again")
    survives_a_graphics_crash(tab)


def workers_recover(browser, address):
    for name in ["/worker-", "/camp-", "/picture-"]:
        recovers_without(browser, address, name)
    replay_recovers(browser, address)


def main():
    named = os.environ.get("CHROME") or os.environ.get("CHROME_PATH")
    program = named or shutil.which("chromium") or shutil.which("google-chrome")
    if not program:
        sys.exit("This needs Chromium.")

    server = http.server.ThreadingHTTPServer(("127.0.0.1", 0), Site)
    threading.Thread(target=server.serve_forever, daemon=True).start()
    address = f"http://127.0.0.1:{server.server_port}/"

    # Each has a browser of its own, since Chromium gives up on graphics that keep crashing.
    for check in [workers_recover, camp_is_redrawn, review_is_redrawn, vista_is_redrawn]:
        with tempfile.TemporaryDirectory(ignore_cleanup_errors=True) as profile:
            browser = Browser(program, profile)
            try:
                check(browser, address)
            finally:
                browser.close()


main()
