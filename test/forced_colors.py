#!/usr/bin/env python3
"""Checks by its pixels that the page can be read with forced colors, light and dark."""

import itertools
import statistics
import sys

from support.chromium import Tab

# These are WCAG's least contrasts.
MARK_CONTRAST = 3.0
TEXT_CONTRAST = 4.5

SENDER_STATES = ["unsent", "waiting", "overdue", "resent", "acknowledged"]
RECEIVER_STATES = ["missing", "held", "delivered"]

faults = []


def expect(is_right, fault):
    if not is_right:
        faults.append(f"{scheme}: {fault}")


def contrast(a, b):
    return (max(a, b) + 0.05) / (min(a, b) + 0.05)


def on(element, body, *arguments):
    """Runs JavaScript on an element, `it`, which is given as a selector and a match's index."""
    function = f"(selector, index, ...given) => {{ const it = document.querySelectorAll(selector)[index]; {body} }}"
    return tab.run(function, *element, *arguments)


def matches(selector):
    count = tab.run("selector => document.querySelectorAll(selector).length", selector)
    return [(selector, index) for index in range(count)]


def picture(element, of_text=False):
    box = on(
        element,
        """it.scrollIntoView({ block: 'center' })
        const text = new Range()
        if (given[0]) text.selectNode([...it.childNodes].find(node => node.data?.trim()))
        const { x, y, width, height } = (given[0] ? text : it).getBoundingClientRect()
        return [x, y, Math.min(width, 40), Math.min(height, 40)]""",
        of_text,
    )
    return tab.picture(*box)


def mark_contrast(element):
    """How well what the element paints stands out from what's behind it."""
    shown = picture(element)
    on(element, "it.style.opacity = 0")
    behind = picture(element)
    on(element, "it.style.opacity = ''")
    backdrop = statistics.mode(behind)
    return max((contrast(a, backdrop) for a, b in zip(shown, behind) if a != b), default=1)


def text_contrast(element):
    pixels = picture(element, of_text=True)
    return contrast(min(pixels), max(pixels))


def looks(element, classes):
    """Pictures of one element with each class, as ink and paper, so that no hue can help."""
    paper = 1 if scheme == "light" else 0
    original = on(element, "return it.className")
    pictures = {}
    for name in classes:
        on(element, "it.classList.remove(...given[0]); it.classList.add(given[1])", classes, name)
        pictures[name] = [contrast(pixel, paper) >= MARK_CONTRAST for pixel in picture(element)]
    on(element, "it.className = given[0]", original)
    return pictures


def expect_unlike(element, pictures, names):
    for a, b in itertools.combinations(names, 2):
        share = statistics.mean(x != y for x, y in zip(pictures[a], pictures[b]))
        expect(share >= 0.1, f"{a} and {b} look alike in {element[0]}")


def expect_marks(selector, count):
    seen = sum(mark_contrast(mark) >= MARK_CONTRAST for mark in matches(selector))
    expect(seen == count, f"{seen} of {count} show, of {selector}")


def check_opening_page():
    tab.open()
    for cell in [(".ends .sender .cell", 8), (".sending .cell", 20)]:
        expect_unlike(cell, looks(cell, SENDER_STATES + RECEIVER_STATES), SENDER_STATES)
    for cell in [(".ends .receiver .cell", 0), (".receiving .cell", 0)]:
        expect_unlike(cell, looks(cell, SENDER_STATES + RECEIVER_STATES), RECEIVER_STATES)

    expect_marks(".timer span", 2)
    expect_marks(".selective_repeat .ack .head.moving", 1)
    expect_marks(".landmarks .loss", 2)
    expect_marks(".landmarks .alarm", 2)
    expect_marks(".timeout svg", 2)

    tab.click("Skip to the end")
    expect_marks(".ticks .bar i", 16)
    expect_marks(".resends .bar i", 16)
    methods = ["go_back_n", "selective_repeat"]
    for bar in [(".ticks .bar i", 0), (".ticks [aria-pressed=true] i", 0), (".charts header i", 0)]:
        expect_unlike(bar, looks(bar, methods), methods)
    for figure in matches(".ticks [aria-pressed=true] > span"):
        expect(text_contrast(figure) >= TEXT_CONTRAST, "a figure of window 4 can't be read")


with Tab() as tab:
    for scheme in ["light", "dark"]:
        tab.resize(1366, 680, pixel_ratio=2)
        tab.set_colors(scheme, is_forced=True)
        check_opening_page()

sys.exit("\n".join(faults) or None)
