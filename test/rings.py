#!/usr/bin/env python3
"""Plays the built site in Chromium, and measures the ring round a figure in screenshots."""
import json
import math

from driver import run_checks
from playing import after_catches, marker, press, resume, settle
from screen import DECODE, box_of, luminance

FINE = 4  # A screenshot has this many dots to a pixel, each way.

# Of the dots that differ, counts those in the figure's bounds, and lists those of its middle row.
COMPARE = """async (decode, shots, width, [left, top, right, bottom]) => {
  const [ringed, bare] = await Promise.all(shots.map(decode));
  const found = { covered: 0, sides: [[], []] };
  const middle = Math.floor((top + bottom) / 2) + 0.5;
  for (let i = 0; i < bare.length; i += 4) {
    if ([0, 1, 2].every(c => Math.abs(ringed[i + c] - bare[i + c]) < 4)) continue;
    const [x, y] = [i / 4 % width + 0.5, Math.floor(i / 4 / width) + 0.5];
    if (left < x && x < right && top < y && y < bottom) found.covered++;
    else if (y == middle) found.sides[+(x > left)].push([ringed, bare].map(it => [...it.slice(i, i + 3)]));
  }
  return found;
}"""


def zoom(tab):
    return round(box_of(tab, "canvas")["width"] / box_of(tab, ".zoomable-frame")["width"], 2)


def expect_a_clear_ring(tab, number, least_contrast=3):
    """Compares the screen with and without a figure's button, which is 4 units larger all round."""
    box, margin = box_of(tab, marker(number)), box_of(tab, "canvas")["width"] / 400
    x, y = math.floor(box["x"]) - 20, math.floor(box["y"]) - 20
    clip = dict(x=x, y=y, width=round(box["width"]) + 40, height=round(box["height"]) + 40, scale=FINE)
    figure = [box["left"] + margin - x, box["top"] + margin - y, box["right"] - margin - x, box["bottom"] - margin - y]
    shots = []
    for opacity in ["0", ""]:
        tab.run(f"document.querySelector('{marker(number)}').style.opacity = '{opacity}'")
        shots.insert(0, tab.call("Page.captureScreenshot", clip=clip)["data"])
    found = tab.run(f"({COMPARE})({DECODE}, ...{json.dumps([shots, clip['width'] * FINE, [it * FINE for it in figure]])})")

    ring = f"At a zoom of {zoom(tab)} in a window {tab.run('innerWidth')} wide, number {number}'s ring"
    assert found["covered"] == 0, f"{ring} covers {found['covered'] / FINE**2} pixels of its figure's bounds"
    for side in found["sides"]:
        assert 1.5 <= len(side) / FINE <= 3, f"{ring} is {len(side) / FINE} pixels thick"
        levels = [sorted(luminance(color) + 0.05 for color in pair) for pair in side]
        assert max(high / low for low, high in levels) >= least_contrast, f"{ring} is too faint"


def close_ups_are_clear(browser, address):
    for width in [390, 320, 1440]:
        tab = resume(browser, address, after_catches(0))
        tab.resize(width, 800)
        press(tab, "5 z")
        expect_a_clear_ring(tab, 5)
        press(tab, "1 a n 2 z")
        assert zoom(tab) == 4, zoom(tab)
        expect_a_clear_ring(tab, 2)
        tab.close()


def every_figures_ring_is_clear(browser, address):
    """This camp has each kind of figure."""
    tab = resume(browser, address, after_catches(10))
    for width in [320, 701, 1440]:
        tab.resize(width, 900)
        for number in range(1, 10):
            for keys in [f"{number} z", "z"]:
                press(tab, keys)
                expect_a_clear_ring(tab, number)


def hover_and_focus_are_clear(browser, address):
    tab = resume(browser, address, after_catches(0))
    for width in [320, 1440]:
        tab.resize(width, 900)
        for keys in ["5 z", "z"]:
            press(tab, keys)
            box = box_of(tab, marker(4))
            tab.call("Input.dispatchMouseEvent", type="mouseMoved", x=box["x"] + 8, y=box["y"] + 8)
            settle(tab)
            expect_a_clear_ring(tab, 4, least_contrast=1.5)
            tab.call("Input.dispatchMouseEvent", type="mouseMoved", x=0, y=0)
            for number in [4, 5]:
                tab.run(f"document.querySelector('{marker(number)}').focus()")
                settle(tab)
                expect_a_clear_ring(tab, number)


run_checks([close_ups_are_clear, every_figures_ring_is_clear, hover_and_focus_are_clear])
