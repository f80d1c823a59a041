#!/usr/bin/env -S python3 -B
"""The signs on the first screen, as they're drawn in the browser's own letters."""
import math

from support.chromium import Box, open_tab
from support.drawing import drawn_in, watch_pen

GREAT_VENTS = {"/?mountain=215": (102, 289), "/?spring=77": (117, 406), "/?spring=298": (710, 242)}


def gap(one, other):
    return math.hypot(max(one.x - other.x - other.width, other.x - one.x - one.width, 0),
                      max(one.y - other.y - other.height, other.y - one.y - one.height, 0))


def line_of(box, tip):
    if tip is None:
        return []
    (x, y), (across, down) = tip, (box.x + box.width / 2 - tip[0], box.y + box.height / 2 - tip[1])
    return [Box(x + across * step / 100, y + down * step / 100, 0, 0) for step in range(101)]


def read_tags(tab):
    """The signs, each with any tip, and the name tags, in the units of the picture."""
    drawn, _ = drawn_in(tab, 0.5)
    tags = {tag.words: (tag.box, tag.dot) for tag in drawn}
    signs = {words: tags.pop(words) for words in ("Great vent", "Best seat")}
    signs["You"] = (tags.pop("You")[0], None)
    return signs, {words: box for words, (box, _) in tags.items()}


def expect_apart(where, signs, others):
    for words, (box, tip) in signs.items():
        rest = others | {name: it for name, (it, _) in signs.items() if name != words}
        for name, other in rest.items():
            assert all(gap(part, other) > 3 for part in [box] + line_of(box, tip)), \
                f"{where}: {words} or its line touches {name}"


with open_tab() as tab:
    watch_pen(tab)
    tab.send("Emulation.setScrollbarsHidden", hidden=True)
    tab.resize(390, 800)
    for address, vent in GREAT_VENTS.items():
        tab.visit(address)
        signs, names = read_tags(tab)
        expect_apart(address, signs, names)
        assert math.dist(signs["Great vent"][1], vent) < 18, f"{address}: the sign points elsewhere"
        assert all(gap(Box(*vent, 0, 0), name) > 15 for name in names.values()), \
            f"{address}: a name tag hides the great vent"

    # In a wide window, the start button lies over the picture.
    for kind in "spring", "mountain":
        for number in 1, 2, 3, 6, 9, 20, 23, 25, 77, 215:
            tab.visit(f"/?{kind}={number}")
            for window in (320, 256), (640, 256), (640, 360), (844, 390), (1280, 800):
                tab.resize(*window)
                signs, names = read_tags(tab)
                button = {"the start button": tab.to_picture(tab.box(".start"))}
                expect_apart(f"{kind} {number} at {window}", signs, names | button)
