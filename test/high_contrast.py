#!/usr/bin/env python3
"""Plays the built site in Chromium with forced colors, and reads its marks and charts."""
from collections import Counter

from driver import run_checks
from playing import after_catches, give_up, journey, marker, press, resume, settle, verdict, watch_on_length
from screen import box_of, pixels

SCHEMES = ["dark", "light"]


def force_colors(tab, scheme):
    """With no scheme, it goes back to ordinary colors."""
    features = {"forced-colors": "active", "prefers-color-scheme": scheme} if scheme else {}
    tab.call("Emulation.setEmulatedMedia", features=[dict(name=k, value=v) for k, v in features.items()])
    settle(tab)


def differ(one, other):
    return max(abs(a - b) for a, b in zip(one, other)) > 30


def share_changed(tab, selector, change="style.opacity = 0", box=None):
    """How much of an element's box looks different while something about the element is changed."""
    box, element = box or box_of(tab, selector), f"document.querySelector('{selector}')"
    before = pixels(tab, box)
    tab.run(f"window.changed = {element}; window.kept = [changed.className, changed.style.cssText]; changed.{change}")
    after = pixels(tab, box)
    tab.run("[changed.className, changed.style.cssText] = kept")
    return sum(map(differ, before, after)) / len(before)


def ringed(tab):
    """The figures that have something drawn across the left edge of their buttons."""
    numbers = []
    for number in range(1, tab.run("document.querySelectorAll('.marker').length") + 1):
        box = box_of(tab, marker(number))
        edge = dict(x=box["x"] - 5, y=box["y"] + box["height"] / 2, width=10, height=2)
        if share_changed(tab, marker(number), box=edge) > 0:
            numbers.append(number)
    return numbers


def main_color(tab, selector):
    box = box_of(tab, selector)
    inside = dict(x=box["x"] + 3, y=box["y"] + 3, width=box["width"] - 6, height=box["height"] - 6)
    return Counter(pixels(tab, inside)).most_common(1)[0][0]


def marks_differ(tab, *camps):
    looks = []
    for camp in camps:
        box = box_of(tab, f".route li:nth-child({camp})")
        x, y = round(box["x"] + box["width"] / 2), round(box["y"] + box["height"] / 2)
        looks.append(pixels(tab, dict(x=x - 5, y=y - 5, width=10, height=10)))
    return sum(map(differ, *looks)) >= 20


def a_journey_can_be_followed(browser, address):
    for scheme in SCHEMES:
        tab = resume(browser, address, after_catches(0))
        force_colors(tab, scheme)
        press(tab, "1 a n 2")
        assert all(marks_differ(tab, 1, camp) for camp in range(3, 13)), "A catch looks like a camp to come"
        for fault in ["direction", "length", "outline"]:
            assert share_changed(tab, f".fault-{fault} .scale") > 0.2, f"There's no scale for {fault}"
        assert ringed(tab) == [2], ringed(tab)
        press(tab, "a")
        discs = [main_color(tab, f"{marker(number)} span") for number in [3, 1, 2, 4, 5, 6]]
        assert all(differ(discs[0], other) for other in discs[1:]), discs
        assert marks_differ(tab, 2, 1) and marks_differ(tab, 2, 3)
        tab.close()


def finish_watch(browser, address, place, caught, escaped):
    """Opens a watch on length that has had these sizes, gives up, and waits for its place in the book."""
    verdicts = [verdict(size, accused=0) for size in caught] + [verdict(size) for size in escaped]
    tab = resume(browser, address, watch_on_length(place, verdicts))
    give_up(tab, then="Watch book")
    tab.wait_until(f"document.querySelectorAll('.bar').length == {place}")
    return tab


def the_book_has_bars(browser, address):
    finish_watch(browser, address, 1, [60, 55, 50], [45, 50])
    tab = finish_watch(browser, address, 2, [60, 55, 50, 45, 40], [35, 40])
    assert tab.run("document.querySelector('ol.progress').innerText").split() == ["60%", "50%"]
    for scheme in SCHEMES:
        force_colors(tab, scheme)
        bars = [f"li:nth-child({place}) .bar" for place in [1, 2]]
        heights = [share_changed(tab, bar) * box_of(tab, bar)["height"] for bar in bars]
        assert 6 < heights[0] < heights[1] - 12, f"The bars that show are {heights} pixels tall"


# Gives an id to each element that has no words and nothing in it, and so can only be a mark.
FIND_MARKS = """scope => [...document.querySelectorAll(`${scope} :is(div, span, li):empty, ${scope} .scale`)]
  .filter(it => it.offsetWidth > 1 && it.offsetHeight > 1)
  .map((it, i) => [`#${it.id = `mark-${i}`}`, [...it.classList]])"""


def expect_every_mark_to_show(tab, scope):
    """Hiding a mark, or taking a class off it, has to show in forced colors if it does in ordinary ones."""
    trials = [
        (classes, selector, change)
        for selector, classes in tab.run(f"({FIND_MARKS})('{scope}')")
        for change in ["style.opacity = 0", *(f"classList.remove('{name}')" for name in classes[1:])]
    ]
    telling = [trial for trial in trials if share_changed(tab, *trial[1:]) > 0.15]
    assert telling
    for scheme in SCHEMES:
        force_colors(tab, scheme)
        lost = [(classes, change) for classes, it, change in telling if share_changed(tab, it, change) <= 0.15]
        assert not lost, f"In the {scheme} scheme, these don't show: {lost}"


def every_mark_shows(browser, address):
    """On two of the scales, a catch and an escape lie in the same place, each way up."""
    lies = [("length", 60, 0), ("length", 60, 1), ("direction", 34, 1), ("direction", 34, 0)]
    lies += [("outline", 70, 0), ("outline", 30, 1)]
    tab = resume(browser, address, journey([verdict(size, fault, accused) for fault, size, accused in lies]))
    settle(tab)
    expect_every_mark_to_show(tab, ".game")
    finish_watch(browser, address, 1, [], [60, 60])
    expect_every_mark_to_show(finish_watch(browser, address, 2, [60, 55, 50], [45, 50]), "dialog")


def expect_its_own_colors(tab, box):
    ordinary = pixels(tab, box)
    for scheme in SCHEMES:
        force_colors(tab, scheme)
        count = sum(map(differ, ordinary, pixels(tab, box)))
        assert count == 0, f"The {scheme} scheme changes {count} pixels"
    force_colors(tab, None)


def the_picture_keeps_its_colors(browser, address):
    """The panel's words name its colors. Number 2 has a false outline, whose green has a legend."""
    tab = resume(browser, address, after_catches(10))
    press(tab, "1")
    tab.run(f"document.querySelector('{marker(3)}').focus()")
    boxes = [box_of(tab, marker(number)) for number in [1, 2, 3, 4]]
    x, y = boxes[0]["left"] - 10, min(box["top"] for box in boxes) - 30
    figures = dict(x=x, y=y, width=boxes[3]["right"] + 10 - x, height=max(box["bottom"] for box in boxes) + 10 - y)
    expect_its_own_colors(tab, figures)
    press(tab, "a")
    tab.click("The lie")
    tab.wait_until("document.querySelector('.fill').getBBox().width > 0")
    expect_its_own_colors(tab, figures)
    expect_its_own_colors(tab, {**box_of(tab, ".legend"), "width": 8, "height": 8, "y": box_of(tab, ".legend")["y"] + 2})


run_checks([a_journey_can_be_followed, the_book_has_bars, every_mark_shows, the_picture_keeps_its_colors])
