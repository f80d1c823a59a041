#!/usr/bin/env -S python3 -B
"""What keeps still: the round when the window loses the focus, and the picture with less motion."""
from support.chromium import POOL, open_tab


def clock(tab):
    [time] = tab.texts(".clock dd")
    return time


def lose_focus(tab):
    """A frame is a window of its own, so this takes the focus and leaves the tab in view."""
    tab.run("""document.body.appendChild(document.createElement("iframe")).contentWindow.focus()""")


def picture_moves(tab):
    before = tab.look(tab.box(POOL))
    tab.wait(2)
    return tab.look(tab.box(POOL)) != before


with open_tab() as tab:
    tab.visit("/?spring=1")
    tab.click(".start")
    tab.wait(1.75)
    assert clock(tab) == "1:29" and tab.texts(".start") == []
    lose_focus(tab)
    tab.wait(0.25)
    assert tab.run("document.visibilityState") == "visible" and tab.texts(".start") == ["Carry on"]
    tab.wait(3)
    assert clock(tab) == "1:29"

    for motion in "no-preference", "reduce":
        tab.send("Emulation.setEmulatedMedia",
                 features=[{"name": "prefers-reduced-motion", "value": motion}])
        tab.visit("/?mountain=2")
        tab.run("Promise.allSettled(document.getAnimations().map(it => it.finished))")
        assert picture_moves(tab) == (motion != "reduce"), motion
        tab.click(".start")
        tab.wait(3.75)
        assert clock(tab) == "1:27", motion
