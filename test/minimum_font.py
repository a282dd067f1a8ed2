#!/usr/bin/env python3
"""Plays the built site in a Chromium that has a minimum font size, and measures the figures' numbers."""
import math

from driver import run_checks
from playing import after_catches, marker, press, resume
from screen import box_of, text_box

DISC_UNITS = 30.72  # A disc's usual width, in the picture's units.


def holds(outer, inner):
    return all(outer[low] <= inner[low] and inner[high] <= outer[high] for low, high in [("left", "right"), ("top", "bottom")])


def expect_a_usual_number(tab, number):
    selector = f"{marker(number)} span"
    disc, digit = box_of(tab, selector), text_box(tab, f"document.querySelector('{selector}')")
    usual = DISC_UNITS * box_of(tab, "canvas")["width"] / 1600
    size = f"Number {number}'s disc is {disc['width']:.1f} by {disc['height']:.1f}, and not {usual:.1f} each way"
    assert abs(disc["width"] - usual) < 0.5 and abs(disc["height"] - usual) < 0.5, size
    middle = (disc["x"] + usual / 2, disc["y"] + usual / 2)
    corners = [(digit[x], digit[y]) for x in ["left", "right"] for y in ["top", "bottom"]]
    assert all(math.dist(middle, it) < usual / 2 for it in corners), f"The digit {number} spills out of its disc"
    assert digit["height"] > usual / 2, f"The digit {number} is too small"


def a_close_up_shows_its_number(browser, address):
    tab = resume(browser, address, after_catches(0))
    tab.resize(390, 700)
    press(tab, "5 z")
    expect_a_usual_number(tab, 5)
    assert holds(box_of(tab, ".zoomable-frame"), box_of(tab, f"{marker(5)} span"))


def every_close_up_fits(browser, address):
    """The minimum also enlarges the words around the picture, which mustn't push it out of the window."""
    tab = resume(browser, address, after_catches(10))
    for width, height in [(320, 240), (640, 280), (1440, 900)]:
        tab.resize(width, height)
        window = dict(left=0, top=0, right=width, bottom=height)
        for number in range(1, 10):
            expect_a_usual_number(tab, number)
            press(tab, f"{number} z")
            expect_a_usual_number(tab, number)
            assert holds(box_of(tab, ".zoomable-frame"), box_of(tab, f"{marker(number)} span"))
            for part in [".zoomable-frame", ".zoomable-buttons", ".closer"]:
                assert holds(window, box_of(tab, part)), (part, box_of(tab, part), window)
        press(tab, "z")


for minimum in [12, 24, 0]:
    print(f"With a minimum of {minimum}", flush=True)
    run_checks([a_close_up_shows_its_number, every_close_up_fits], [f"--blink-settings=minimumFontSize={minimum}"])
