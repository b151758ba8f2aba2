#!/usr/bin/env python3
"""Checks by its pixels that the page can be read with forced colors, light and dark."""

import itertools
import multiprocessing
import statistics

from support.chromium import Tab
from support.faults import Faults, exit_with, run_checks

# These are WCAG's least contrasts.
MARK_CONTRAST = 3.0
TEXT_CONTRAST = 4.5

SENDER_STATES = ["unsent", "waiting", "overdue", "resent", "acknowledged"]
RECEIVER_STATES = ["missing", "held", "delivered"]


def contrast(a, b):
    return (max(a, b) + 0.05) / (min(a, b) + 0.05)


def on(tab, element, body, *arguments):
    """Runs JavaScript on an element, `it`, which is given as a selector and a match's index."""
    function = f"(selector, index, ...given) => {{ const it = document.querySelectorAll(selector)[index]; {body} }}"
    return tab.run(function, *element, *arguments)


def matches(tab, selector):
    count = tab.run("selector => document.querySelectorAll(selector).length", selector)
    return [(selector, index) for index in range(count)]


def picture(tab, element, of_text=False):
    box = on(
        tab,
        element,
        """it.scrollIntoView({ block: 'center' })
        const text = new Range()
        if (given[0]) text.selectNode([...it.childNodes].find(node => node.data?.trim()))
        const { x, y, width, height } = (given[0] ? text : it).getBoundingClientRect()
        return [x, y, Math.min(width, 40), Math.min(height, 40)]""",
        of_text,
    )
    return tab.picture(*box)


def mark_contrast(tab, element):
    """How well what the element paints stands out from what's behind it."""
    shown = picture(tab, element)
    on(tab, element, "it.style.visibility = 'hidden'")
    behind = picture(tab, element)
    on(tab, element, "it.style.visibility = ''")
    backdrop = statistics.mode(behind)
    return max(min(contrast(a, b), contrast(a, backdrop)) for a, b in zip(shown, behind))


def text_contrast(tab, element):
    pixels = picture(tab, element, of_text=True)
    return contrast(min(pixels), max(pixels))


def stands_out(tab, element, has_text):
    if has_text:
        return text_contrast(tab, element) >= TEXT_CONTRAST
    return mark_contrast(tab, element) >= MARK_CONTRAST


def looks(tab, element, classes):
    """Pictures of one element with each class, as ink and paper, so that no hue can help."""
    paper = 1 if tab.scheme == "light" else 0
    original = on(tab, element, "return it.className")
    pictures = {}
    for name in classes:
        on(tab, element, "it.classList.remove(...given[0]); it.classList.add(given[1])", classes, name)
        pictures[name] = [contrast(pixel, paper) >= MARK_CONTRAST for pixel in picture(tab, element)]
    on(tab, element, "it.className = given[0]", original)
    return pictures


def expect_unlike(faults, element, pictures, names):
    for a, b in itertools.combinations(names, 2):
        share = statistics.mean(x != y for x, y in zip(pictures[a], pictures[b]))
        faults.expect(share >= 0.1, f"{a} and {b} look alike in {element[0]}")


def expect_marks(tab, faults, selector, count):
    seen = sum(mark_contrast(tab, mark) >= MARK_CONTRAST for mark in matches(tab, selector))
    faults.expect(seen == count, f"{seen} of {count} show, of {selector}")


def check_cells(tab, faults):
    tab.open()
    for cell in [(".ends .sender .cell", 8), (".sending .cell", 20)]:
        expect_unlike(faults, cell, looks(tab, cell, SENDER_STATES + RECEIVER_STATES), SENDER_STATES)
    for cell in [(".ends .receiver .cell", 0), (".receiving .cell", 0)]:
        expect_unlike(faults, cell, looks(tab, cell, SENDER_STATES + RECEIVER_STATES), RECEIVER_STATES)


def check_marks(tab, faults):
    tab.open()
    expect_marks(tab, faults, ".timer span", 2)
    expect_marks(tab, faults, ".selective_repeat .ack .head.moving", 1)
    expect_marks(tab, faults, ".landmarks .loss", 2)
    expect_marks(tab, faults, ".landmarks .alarm", 2)
    expect_marks(tab, faults, ".timeout svg", 2)
    expect_marks(tab, faults, ".timeout", 2)


def check_charts(tab, faults):
    tab.open()
    tab.click("Skip to the end")
    expect_marks(tab, faults, ".ticks .bar i", 16)
    expect_marks(tab, faults, ".resends .bar i", 16)
    methods = ["go_back_n", "selective_repeat"]
    for bar in [(".ticks .bar i", 0), (".ticks [aria-pressed=true] i", 0), (".charts header i", 0)]:
        expect_unlike(faults, bar, looks(tab, bar, methods), methods)
    for figure in matches(tab, ".ticks [aria-pressed=true] > span"):
        faults.expect(text_contrast(tab, figure) >= TEXT_CONTRAST, "a figure of window 4 can't be read")

    # Nothing is resent here, so each of these bars is a hairline.
    tab.open("?message=a")
    tab.click("Skip to the end")
    expect_marks(tab, faults, ".resends .bar i", 16)


STYLE = """const style = getComputedStyle(it)
    return ['color', 'background', 'border', 'box-shadow'].map(name => style.getPropertyValue(name))"""


def check_key(tab, faults):
    """The key tells each end's states apart, and every cell looks as the key shows it."""
    tab.open()
    tab.click("How it works")
    key = {on(tab, cell, "return it.classList[1]"): on(tab, cell, STYLE) for cell in matches(tab, ".key .cell")}
    faults.expect(list(key) == SENDER_STATES + RECEIVER_STATES, "the key has other states")
    pictures = looks(tab, (".key .cell", 0), list(key))
    for states in [SENDER_STATES, RECEIVER_STATES]:
        expect_unlike(faults, (".key .cell", 0), pictures, states)
    tab.click("Close")
    for tick in [13, 19]:
        tab.seek(tick)
        for state, style in key.items():
            styles = [on(tab, cell, STYLE) for cell in matches(tab, f".stage .cell.{state}")]
            faults.expect(all(it == style for it in styles), f"{state} isn't as the key shows it")


# Each is an address, and the buttons to press. Between them, they show each part of a laptop's page.
SCENES = [
    ("", []),
    ("", ["Go-back-N: Packet 5 at tick 9"]),
    ("", ["How it works"]),
    ("?message=abcdef&timeout=6&mishaps=packet-1-1-4.ack-0-1-lost&narrow=3-2", ["Narrow window"]),
    ("", ["Too few numbers", "Skip to the end"]),
]

# Elements are of a kind if they, their parents and any ACK that they're in have the same classes.
KINDS = """() => {
    const name = it => [it.localName, ...it.classList, it.ariaPressed].filter(Boolean).join('.')
    const kind = it => [it.closest('.ack'), it.parentElement, it].filter(Boolean).map(name).join(' ')
    const root = document.querySelector('dialog, [role=menu]') ?? document.body
    return [...document.querySelectorAll('*')].flatMap((it, index) => {
        const has_text = [...it.childNodes].some(node => node.nodeType == Node.TEXT_NODE && node.data.trim())
        const is_mark = it.localName == 'svg' || !it.closest('svg') && (!it.childElementCount || it.matches('.timeout'))
        const is_drawn = root.contains(it) && it.checkVisibility() && !it.closest('.sr-only, select, :disabled')
        return is_drawn && (has_text || is_mark) ? [[kind(it), index, has_text]] : []
    })
}"""


def check_everything(tab, faults):
    """Whatever stands out in the usual colors also does with forced ones."""
    seen = set()
    for query, labels in SCENES:
        tab.open(query)
        for label in labels:
            tab.click(label)
        kinds = {kind: (("*", index), has_text) for kind, index, has_text in tab.run(KINDS) if kind not in seen}
        seen.update(kinds)
        weak = [kind for kind, sample in kinds.items() if not stands_out(tab, *sample)]
        tab.set_colors(tab.scheme, is_forced=False)
        for kind in weak:
            faults.expect(not stands_out(tab, *kinds[kind]), f"forced colors hide {kind}")
        tab.set_colors(tab.scheme, is_forced=True)


def faults_in(scheme):
    checks = [check_cells, check_marks, check_charts, check_key, check_everything]
    with Tab() as tab:
        tab.resize(1366, 680, pixel_ratio=2)
        tab.set_colors(scheme, is_forced=True)
        return run_checks(tab, checks, Faults().within(scheme))


def main():
    # Each scheme has a process of its own, to halve the time.
    with multiprocessing.Pool(2) as pool:
        light, dark = pool.map(faults_in, ["light", "dark"])
    exit_with(light + dark)


if __name__ == "__main__":
    main()
