#!/usr/bin/env python3
"""Checks that numbers stand apart. A page test can measure an element, but not its text."""

import collections
import itertools
import sys

from support.chromium import Tab

# This is half a digit, in pixels.
LEAST_GAP = 3

Box = collections.namedtuple("Box", "x y width height")
Number = collections.namedtuple("Number", "text box font_size classes")

LONGEST = "?message=The%20quick%20brown%20fox%20jump"
LOSSES = "&timeout=20&mishaps=" + ".".join(f"packet-0-{n}-lost" for n in range(1, 61))

# The page's layout changes at 740 and 1120 pixels, and the report's near 930 and 1240.
WIDTHS = [360, 390, 430, 480, 600, 739, 740, 940, 1120, 1250, 1366, 1920]

SPILLS = """() => [...document.querySelectorAll('#ladders, .report, .chart, .chart button')]
    .some(it => it.scrollWidth > it.clientWidth)"""

faults = []


def expect(is_right, fault):
    if not is_right:
        faults.append(f"{scene}: {fault}")


def drawn_numbers():
    """Each text that's just a number, even if a style sheet wrote it, and the classes round it."""
    snapshot = tab.send("DOMSnapshot.captureSnapshot", computedStyles=["font-size"])
    strings, page = snapshot["strings"], snapshot["documents"][0]
    nodes, layout = page["nodes"], page["layout"]

    def classes(node):
        if node < 0:
            return []
        words = [strings[at] if at >= 0 else "" for at in nodes["attributes"][node]]
        own = dict(zip(words[::2], words[1::2])).get("class", "").split()
        return own + classes(nodes["parentIndex"][node])

    return [
        Number(strings[text], Box(*box), float(strings[style[0]].removesuffix("px")), classes(node))
        for node, text, box, style in zip(layout["nodeIndex"], layout["text"], layout["bounds"], layout["styles"])
        if text >= 0 and strings[text].isdigit()
    ]


def gap(a, b):
    """How far apart two boxes are across the page, if they're level."""
    if a.y >= b.y + b.height or b.y >= a.y + a.height:
        return float("inf")
    return max(a.x - b.x - b.width, b.x - a.x - a.width)


def expect_apart(numbers, least_font_size):
    touching = [
        (a.text, b.text) for a, b in itertools.combinations(numbers, 2) if gap(a.box, b.box) < LEAST_GAP
    ]
    expect(not touching, f"{len(touching)} pairs of numbers run together, such as {touching[:1]}")
    expect(all(it.font_size >= least_font_size for it in numbers), "the type is too small")


def check_charts(numbers):
    """Gives the figures in "Ticks to finish"."""
    figures = [it for it in numbers if "bar" in it.classes]
    expect(len(figures) == 32, f"the charts have {len(figures)} figures")
    expect_apart(figures, least_font_size=10)
    pairs = tab.run(
        """() => [...document.querySelectorAll('.chart button')].map(button =>
            [...button.querySelectorAll('i')].map(it => it.getBoundingClientRect())
                .map(it => [it.x, it.y, it.width, it.height]))"""
    )
    pairs = [[Box(*bar) for bar in pair] for pair in pairs]
    within = max(gap(*pair) for pair in pairs)
    between = min(gap(a[1], b[0]) for a, b in itertools.pairwise(pairs))
    expect(between >= within + LEAST_GAP, f"the pairs of bars are {between} pixels apart")
    return [it.text for it in figures if "ticks" in it.classes]


def check_buffer(numbers):
    """Gives the numbers over go-back-N's sender."""
    shown = [it for it in numbers if "strip" in it.classes]
    expect_apart(shown, least_font_size=9)
    return [int(it.text) for it in shown if "go_back_n" in it.classes]


def check_ruler(numbers):
    ticks = [it for it in numbers if "ruler" in it.classes]
    cells = [it for it in numbers if "sending" in it.classes]
    touching = [a.text for a in ticks if any(gap(a.box, b.box) < LEAST_GAP for b in cells)]
    expect(ticks and cells and not touching, f"ticks run into the margin, such as {touching[:1]}")


def open_at_end(query):
    tab.open(query)
    tab.click("Skip to the end")


def numbers_at(name, width, height):
    global scene
    scene = f"{name} at {width}×{height}"
    tab.resize(width, height)
    return drawn_numbers()


with Tab() as tab:
    open_at_end("")
    figures = check_charts(numbers_at("the opening page", 360, 740))
    expect(figures[:4] == ["106", "106", "60", "59"], f"the figures are {figures}")

    tab.open(LONGEST)
    check_buffer(numbers_at("24 letters", 360, 740))

    open_at_end(LONGEST + LOSSES)
    for size in [(360, 740), (1366, 680)]:
        numbers = numbers_at("60 losses", *size)
        check_ruler(numbers)
        figures = check_charts(numbers)
        expect(figures[:2] + figures[-2:] == ["1392", "1392", "1231", "1231"], f"the figures are {figures}")

    # The charts' figures have from one digit to four, and forced colors put a border round each pair.
    for query in ["?message=a", "", LONGEST, "?message=a" + LOSSES]:
        open_at_end(query)
        for width, is_forced in [(width, False) for width in WIDTHS] + [(1366, True), (360, True)]:
            tab.set_colors("light", is_forced)
            check_charts(numbers_at(f"{query[:50]!r}, forced colors {is_forced},", width, 740))
            expect(not tab.run(SPILLS), "something spills out of the charts")

    for count, bits in [(11, 0), (16, 0), (19, 0), (21, 0), (24, 0), (24, 1), (24, 3), (24, 4)]:
        tab.open(f"?message={'x' * count}&bits={bits}")
        carried = [number % 2**bits if bits else number for number in range(count)]
        for width in WIDTHS:
            shown = check_buffer(numbers_at(f"{count} letters and {bits} bits", width, 740))
            may_skip = max(carried) > 9 and count > 16 and width < 1366
            expect(shown == carried or (may_skip and shown == carried[::2]), f"the buffer has {shown}")

sys.exit("\n".join(faults) or None)
