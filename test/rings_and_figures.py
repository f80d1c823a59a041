#!/usr/bin/env -S python3 -B
"""The elders' dotted rings and the heat map's figures, as they're drawn in valley spring 1."""
import math

from support.chromium import open_tab
from support.drawing import drawn_in, watch_pen

KENTA, HANA = (138, 264, 104), (710, 226, 120)
POOL_MIDDLE = (432, 366)


def ring_opacities(tab):
    """Kenta's and Hana's, which have to be the only two in a frame."""
    _, rings = drawn_in(tab, 0.25)
    rings.sort()
    assert [tuple(map(round, ring[:3])) for ring in rings] == [KENTA, HANA], rings
    return [ring.opacity for ring in rings]


def clockwise_from(start, tags):
    def angle(x, y):
        return math.atan2(y - POOL_MIDDLE[1], x - POOL_MIDDLE[0])

    def turn(tag):
        x, y, width, height = tag.box
        return round(math.degrees(angle(x + width / 2, y + height / 2) - angle(*start))) % 360

    return sorted(tags, key=turn)


with open_tab() as tab:
    watch_pen(tab)
    tab.visit("/?spring=1")
    assert ring_opacities(tab) == [0, 0]
    tab.click(".start")
    tab.lead_to(290, 330)
    tab.skip(4)
    kenta, hana = ring_opacities(tab)
    assert kenta > 0.1 and hana == 0, (kenta, hana)

    # The mouse keeps off the pool, so that nobody steers. Kenta is in the best seat.
    tab.press("r")
    tab.click(".start")
    tab.point_at(0, 0)
    tab.skip(89)
    tags, _ = drawn_in(tab, 2)
    figures = clockwise_from(KENTA[:2], [tag for tag in tags if tag.words.endswith("°")])
    assert " ".join(tag.words for tag in figures) == \
        "40.0° 34.9° 34.8° 34.9° 35.7° 34.6° 35.0° 36.4° 35.2° 35.8° 37.1°", figures
