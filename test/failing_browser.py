#!/usr/bin/env python3
"""Plays the built site in Chromium, makes parts of the browser fail, and sees that it recovers.

Stet's page tests have no real workers, and can't make the browser lose what a canvas holds.
"""
import time

from driver import Site, Tab, run_checks
from playing import give_up, journey, resume, verdict


def recovers_without(browser, address, name):
    print(f"Withholding {name}", flush=True)
    Site.withheld = name
    tab = Tab(browser, address)
    tab.wait_for("The camp couldn't be painted. Trying again")
    Site.withheld = None
    tab.wait_for("One of these 6 shadows")
    assert "couldn't be painted" not in tab.text() and "went wrong" not in tab.text(), tab.text()
    tab.close()


# The first job that's handed out once the camp is showing is the replay's. Its worker fails as one
# does whose script didn't arrive.
LOSE_A_REPLAY_JOB = """
const post = Worker.prototype.postMessage;
Worker.prototype.postMessage = function (...message) {
  if (window.wasLost || !document.querySelector("canvas")) return post.apply(this, message);
  window.wasLost = true;
  setTimeout(() => this.dispatchEvent(new Event("error")));
};
"""

# A journey opens with a false direction, whose line ends with the others only once it's mended.
IS_MENDED = """{
  const [lie, honest] = [".false", ":not(.false)"].map(kind =>
    document.querySelector(`.proof${kind} .end`).getBBox());
  Math.hypot(lie.x - honest.x, lie.y - honest.y) < 2
}"""


def replay_recovers(browser, address):
    print("Losing one of the replay's workers", flush=True)
    tab = Tab(browser, address, LOSE_A_REPLAY_JOB)
    tab.wait_until("window.wasLost")
    give_up(tab, then="The truth")
    tab.wait_until(IS_MENDED)
    assert "went wrong" not in tab.text(), tab.text()
    tab.close()


# `fingerprint` is null while any of the canvas is blank. It reads a copy, since a browser may move a
# canvas that's often read out of its graphics process.
WATCH_THE_CANVAS = """
window.restores = 0;
addEventListener("contextrestored", () => restores++, true);
window.fingerprint = () => {
  const canvas = document.querySelector("canvas");
  if (!canvas) return null;
  const pen = new OffscreenCanvas(canvas.width, canvas.height).getContext("2d");
  pen.drawImage(canvas, 0, 0);
  const pixels = new Uint32Array(pen.getImageData(0, 0, canvas.width, canvas.height).data.buffer);
  return pixels.includes(0) ? null : pixels.reduce((sum, pixel) => (sum * 31 + pixel) % 1e9, 1) + 1;
};
"""


def survives_a_graphics_crash(tab):
    tab.wait_until("fingerprint()")
    picture, restores = tab.run("fingerprint()"), tab.run("restores")
    tab.browser.call("Browser.crashGpuProcess")
    tab.wait_until(f"restores > {restores}")
    tab.wait_until(f"fingerprint() == {picture}")


def camp_is_redrawn(browser, address):
    print("Losing the canvas during a hunt", flush=True)
    survives_a_graphics_crash(Tab(browser, address, WATCH_THE_CANVAS))


def review_is_redrawn(browser, address):
    print("Losing the canvas while it shows the truth, with the next camp painted", flush=True)
    tab = Tab(browser, address, WATCH_THE_CANVAS)
    give_up(tab, then="The truth")
    tab.wait_until(IS_MENDED)
    time.sleep(3)  # The next camp is painted meanwhile.
    survives_a_graphics_crash(tab)
    tab.click("Travel on")
    tab.wait_for("I can't find it")
    tab.wait_until("fingerprint()")


def vista_is_redrawn(browser, address):
    print("Losing the canvas over the logbook", flush=True)
    tab = resume(browser, address, journey([verdict()] * 12), WATCH_THE_CANVAS)
    tab.wait_for("Set out again")
    survives_a_graphics_crash(tab)


def workers_recover(browser, address):
    for name in ["/worker-", "/camp-", "/evidence-", "/picture-", "/boxes-"]:
        recovers_without(browser, address, name)
    replay_recovers(browser, address)


run_checks([workers_recover, camp_is_redrawn, review_is_redrawn, vista_is_redrawn])
