#!/usr/bin/env python3
"""Plays the built site in Chromium, and checks the colors that reach the screen.

Stet's page tests can read a canvas, but not what the style sheets make of everything else.
"""
import math
import sys

from driver import button, run_checks
from playing import after_catches, give_up, journey, resume, verdict
from screen import box_of, contrast, luminance, pixels, text_box


def point_at(tab, element):
    box = text_box(tab, element)
    tab.call("Input.dispatchMouseEvent", type="mouseMoved", x=box["x"] + 2, y=box["y"] + 2)
    tab.wait_until(f"{element}.matches(':hover')")


def gold_buttons_can_be_read(browser, address):
    tab = resume(browser, address, after_catches(0))
    tab.click("1")
    for label in ["Accuse the house wagon", "Travel on"]:
        tab.wait_for(label)
        point_at(tab, button(label))
        if (ratio := contrast(tab, button(label))) < 4.5:
            sys.exit(f"Under the pointer, {label} has a contrast of {ratio:.1f}")
        tab.click(label)


STATES = {
    "at rest": [],
    "hovered": ["hover"],
    "pressed": ["hover", "active"],
    "focused": ["focus", "focus-visible"],
}


def faint_buttons(tab, selector, states=STATES):
    """Tries each enabled button that has text, in each state."""
    selector += ":enabled"
    tab.call("DOM.enable")
    tab.call("CSS.enable")
    root = tab.call("DOM.getDocument")["root"]["nodeId"]
    faint, tried = [], 0
    for i, node in enumerate(tab.call("DOM.querySelectorAll", nodeId=root, selector=selector)["nodeIds"]):
        element = f"document.querySelectorAll('{selector}')[{i}]"
        if not (label := tab.run(f"{element}.innerText")):
            continue
        for state, classes in states.items():
            tab.call("CSS.forcePseudoState", nodeId=node, forcedPseudoClasses=classes)
            tried += 1
            if (ratio := contrast(tab, element)) < 4.5:
                faint.append(f"{label}, {state}: {ratio:.1f}")
        tab.call("CSS.forcePseudoState", nodeId=node, forcedPseudoClasses=[])
    assert tried, f"There's no {selector}"
    return faint


def every_button_can_be_read(browser, address):
    tab = resume(browser, address, after_catches(0))
    tab.click("1")
    faint = faint_buttons(tab, "button")
    tab.click("How to play")
    tab.wait_for("Back to the camp")
    faint += faint_buttons(tab, "dialog button")
    tab.click("Back to the camp")
    give_up(tab, then="The truth")
    faint += faint_buttons(tab, "aside button")
    faint += faint_buttons(resume(browser, address, after_catches(12)), "main button")

    # A figure's number lies over the ground, which has other colors in the next three camps.
    for catches in [1, 2, 3]:
        faint += faint_buttons(resume(browser, address, after_catches(catches)), ".marker", {"at rest": []})
    if faint:
        sys.exit("These have a contrast under 4.5:\n" + "\n".join(faint))


def watch_buttons_can_be_read(browser, address):
    tab = resume(browser, address, after_catches(0))
    tab.click("Keep watch")
    tab.wait_until(button("Keep watch on length") + "?.disabled == false")
    faint = faint_buttons(tab, "dialog button")
    tab.click("Forget my watches")
    tab.wait_for("Keep them")
    faint += faint_buttons(tab, ".confirm button")
    tab.click("Keep them")
    tab.click("Keep watch on length")
    for label in ["Travel on", "Travel on", "See the result"]:
        give_up(tab, then=label)
    tab.wait_for("Keep another watch")
    faint += faint_buttons(tab, ":is(header, aside) button")
    if faint:
        sys.exit("These have a contrast under 4.5:\n" + "\n".join(faint))


def judged(browser, address, catches):
    """Gives up at a camp, and keeps the lie on show."""
    tab = resume(browser, address, after_catches(catches))
    give_up(tab, then="The lie")
    return tab


def nothing_blue_touches_the_sun(browser, address):
    tab = judged(browser, address, 9)
    sun = box_of(tab, ".proof:not(.false) .end")
    x, y = round(sun["x"] + sun["width"] / 2), round(sun["y"] + sun["height"] / 2)
    seen = pixels(tab, {"x": x - 40, "y": y - 40, "width": 80, "height": 80})
    gaps = [math.hypot(i % 80 - 39.5, i // 80 - 39.5) for i, (r, _, b) in enumerate(seen) if b > r]
    radius = 22 * box_of(tab, "canvas")["width"] / 1600
    assert gaps and min(gaps) > radius + 2, (min(gaps, default=None), radius)


def subtle_fill_can_be_seen(browser, address):
    tab = judged(browser, address, 10)
    tab.wait_until("document.querySelector('.fill').getBBox().width > 0")
    box = box_of(tab, ".fill")

    def green_pixels():
        return sum(g > r + 60 and g > b + 60 for r, g, b in pixels(tab, box))

    # A lie changes at least 400 square units, which is 190 pixels of this window.
    assert green_pixels() >= 190, green_pixels()
    tab.click("The truth")
    tab.wait_until("!document.querySelector('.fill')")
    assert green_pixels() == 0, green_pixels()


def only_escapes_are_blue_in_the_logbook(browser, address):
    escaped = ["2", "5", "11"]
    verdicts = [verdict(accused=None if str(camp) in escaped else 0) for camp in range(1, 13)]
    tab = resume(browser, address, journey(verdicts))
    for first_camp in ["1", "2"]:
        tab.click("Outcome")
        tab.wait_until(f"document.querySelector('tbody tr > *').innerText == '{first_camp}'")
        blue = []
        for row in range(1, 13):
            selector = f"tbody tr:nth-child({row})"
            r, _, b = max(pixels(tab, box_of(tab, f"{selector} .outcome"), 2), key=luminance)
            if b > r:
                blue.append(tab.run(f"document.querySelector('{selector} > *').innerText"))
        assert blue == escaped, blue


run_checks([
    every_button_can_be_read,
    gold_buttons_can_be_read,
    watch_buttons_can_be_read,
    nothing_blue_touches_the_sun,
    subtle_fill_can_be_seen,
    only_escapes_are_blue_in_the_logbook,
])
