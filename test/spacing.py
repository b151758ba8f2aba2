#!/usr/bin/env python3
"""Checks that numbers stand apart. A page test can measure an element, but not its text."""

import collections
import itertools

from support.chromium import Tab
from support.faults import Faults, exit_with, run_checks

# This is half a digit, in pixels.
LEAST_GAP = 3

Box = collections.namedtuple("Box", "x y width height")
Number = collections.namedtuple("Number", "text box font_size classes")

LONGEST = "?message=The%20quick%20brown%20fox%20jump"
LOSSES = "&timeout=20&mishaps=" + ".".join(f"packet-0-{n}-lost" for n in range(1, 61))

# The page's layout changes at 740 and 1120 pixels, and the report's near 930 and 1240.
WIDTHS = [360, 390, 430, 480, 600, 739, 740, 940, 1120, 1250, 1366, 1920]

SPILLS = """() => [...document.querySelectorAll('#ladders, .report, .chart, .chart button')]
    .some(it => it.scrollWidth > it.clientWidth)"""


def drawn_numbers(tab):
    """Each text that's just a number, even if a style sheet wrote it, and the classes round it."""
    snapshot = tab.send("DOMSnapshot.captureSnapshot", computedStyles=["font-size"])
    strings, page = snapshot["strings"], snapshot["documents"][0]
    nodes, layout = page["nodes"], page["layout"]

    def classes(node):
        if node < 0:
            return []
        words = [strings[at] if at >= 0 else "" for at in nodes["attributes"][node]]
        own = dict(zip(words[::2], words[1::2])).get("class", "").split()
        return own + classes(nodes["parentIndex"][node])

    return [
        Number(strings[text], Box(*box), float(strings[style[0]].removesuffix("px")), classes(node))
        for node, text, box, style in zip(layout["nodeIndex"], layout["text"], layout["bounds"], layout["styles"])
        if text >= 0 and strings[text].isdigit()
    ]


def gap(a, b):
    """How far apart two boxes are across the page, if they're level."""
    if a.y >= b.y + b.height or b.y >= a.y + a.height:
        return float("inf")
    return max(a.x - b.x - b.width, b.x - a.x - a.width)


def expect_apart(faults, numbers, least_font_size):
    touching = [
        (a.text, b.text) for a, b in itertools.combinations(numbers, 2) if gap(a.box, b.box) < LEAST_GAP
    ]
    faults.expect(not touching, f"{len(touching)} pairs of numbers run together, such as {touching[:1]}")
    faults.expect(all(it.font_size >= least_font_size for it in numbers), "the type is too small")


def expect_clear_charts(tab, faults, numbers):
    """Gives the figures in "Ticks to finish"."""
    figures = [it for it in numbers if "bar" in it.classes]
    faults.expect(len(figures) == 32, f"the charts have {len(figures)} figures")
    expect_apart(faults, figures, least_font_size=10)
    pairs = tab.run(
        """() => [...document.querySelectorAll('.chart button')].map(button =>
            [...button.querySelectorAll('i')].map(it => it.getBoundingClientRect())
                .map(it => [it.x, it.y, it.width, it.height]))"""
    )
    pairs = [[Box(*bar) for bar in pair] for pair in pairs]
    within = max(gap(*pair) for pair in pairs)
    between = min(gap(a[1], b[0]) for a, b in itertools.pairwise(pairs))
    faults.expect(between >= within + LEAST_GAP, f"the pairs of bars are {between} pixels apart")
    return [it.text for it in figures if "ticks" in it.classes]


def expect_clear_buffers(faults, numbers):
    """Gives the numbers over go-back-N's sender."""
    shown = [it for it in numbers if "strip" in it.classes]
    expect_apart(faults, shown, least_font_size=9)
    return [int(it.text) for it in shown if "go_back_n" in it.classes]


def expect_clear_ruler(faults, numbers):
    ticks = [it for it in numbers if "ruler" in it.classes]
    cells = [it for it in numbers if "sending" in it.classes]
    touching = [a.text for a in ticks if any(gap(a.box, b.box) < LEAST_GAP for b in cells)]
    faults.expect(ticks and cells and not touching, f"ticks run into the margin, such as {touching[:1]}")


def open_at_end(tab, query):
    tab.open(query)
    tab.click("Skip to the end")


def numbers_at(tab, width, height=740, is_forced=False):
    tab.set_colors("light", is_forced)
    tab.resize(width, height)
    return drawn_numbers(tab)


def check_opening_page_on_a_phone(tab, faults):
    open_at_end(tab, "")
    figures = expect_clear_charts(tab, faults, numbers_at(tab, 360))
    faults.expect(figures[:4] == ["106", "106", "60", "59"], f"the figures are {figures}")


def check_longest_message_on_a_phone(tab, faults):
    tab.open(LONGEST)
    expect_clear_buffers(faults, numbers_at(tab, 360))


def check_longest_run(tab, faults):
    open_at_end(tab, LONGEST + LOSSES)
    for width, height in [(360, 740), (1366, 680)]:
        here = faults.within(f"at {width}×{height}")
        numbers = numbers_at(tab, width, height)
        expect_clear_ruler(here, numbers)
        figures = expect_clear_charts(tab, here, numbers)
        here.expect(figures[:2] + figures[-2:] == ["1392", "1392", "1231", "1231"], f"the figures are {figures}")


def check_charts_at_every_width(tab, faults):
    """The figures have from one digit to four, and forced colors put a border round each pair."""
    for query in ["?message=a", "", LONGEST, "?message=a" + LOSSES]:
        open_at_end(tab, query)
        for width, is_forced in [(width, False) for width in WIDTHS] + [(1366, True), (360, True)]:
            here = faults.within(f"{query[:50]!r}, forced colors {is_forced}, {width} wide")
            expect_clear_charts(tab, here, numbers_at(tab, width, is_forced=is_forced))
            here.expect(not tab.run(SPILLS), "something spills out of the charts")


def check_buffers_at_every_width(tab, faults):
    """A crowded buffer may number just every other cell."""
    for count, bits in [(11, 0), (16, 0), (19, 0), (21, 0), (24, 0), (24, 1), (24, 3), (24, 4)]:
        tab.open(f"?message={'x' * count}&bits={bits}")
        carried = [number % 2**bits if bits else number for number in range(count)]
        for is_forced, width in itertools.product([False, True], WIDTHS):
            here = faults.within(f"{count} letters, {bits} bits, forced colors {is_forced}, {width} wide")
            shown = expect_clear_buffers(here, numbers_at(tab, width, is_forced=is_forced))
            may_skip = max(carried) > 9 and count > 16 and width < 1366
            here.expect(shown == carried or (may_skip and shown == carried[::2]), f"the buffer has {shown}")


def main():
    checks = [
        check_opening_page_on_a_phone,
        check_longest_message_on_a_phone,
        check_longest_run,
        check_charts_at_every_width,
        check_buffers_at_every_width,
    ]
    with Tab() as tab:
        exit_with(run_checks(tab, checks, Faults()))


if __name__ == "__main__":
    main()
