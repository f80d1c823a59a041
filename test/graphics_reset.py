#!/usr/bin/env -S python3 -B
"""The pictures come back after the browser's graphics restart, as after a driver's crash."""
from support.chromium import Box, difference, open_tab

# These put the canvases on a GPU that's drawn in software, however often it crashes.
ON_GPU = ("--use-gl=angle", "--use-angle=swiftshader", "--enable-unsafe-swiftshader",
          "--ignore-gpu-blocklist", "--enable-gpu-rasterization",
          "--disable-gpu-process-crash-limit")


def reset_graphics(tab, meanwhile):
    tab.run("""window.isLost = window.isRestored = false
      addEventListener("contextlost", () => isLost = true, { capture: true })
      addEventListener("contextrestored", () => isRestored = true, { capture: true })""")
    tab.send("Browser.crashGpuProcess")
    tab.until("isLost")
    meanwhile()
    tab.until("""isRestored && [...document.querySelectorAll("canvas")]
      .every(it => !it.getContext("2d").isContextLost())""")


def pictures(tab):
    # The picture is a frame behind the clock, and no time passes in these.
    tab.run("runFrames(2, 0)")
    return [[color for row in tab.look(box) for color in row] for box in tab.boxes("canvas")]


def expect_same_after_reset(tab, screen, meanwhile=lambda: None):
    words, before = tab.texts("main"), pictures(tab)
    reset_graphics(tab, meanwhile)
    assert tab.texts("main") == words, f"{screen}: the words or figures have changed"
    for i, (old, new) in enumerate(zip(before, pictures(tab), strict=True)):
        assert len(set(old)) > 50, f"{screen}: canvas {i} was blank to begin with"
        changed = sum(a != b and difference(a, b) > 8 for a, b in zip(old, new)) / len(old)
        assert changed < 0.002, f"{screen}: {changed:.0%} of canvas {i} has changed"


def expect_her_under_the_mouse(tab, x, y):
    tab.lead_to(x, y)
    tab.skip(4)
    tab.wait(0.25)

    # This looks for the yellow fruit on her head.
    fruit = Box(*tab.to_window(x + 2, y - 26), 1, 1)
    assert difference(tab.look(fruit)[0][0], (255, 196, 31)) < 20, "she isn't under the mouse"


def press_twice(tab, letter):
    for _ in range(2):
        tab.press(letter)
        tab.run("runFrames(1, 0)")


def resize_and_back(tab):
    for width in 900, 1280:
        tab.resize(width, 800)
        tab.run("runFrames(2, 0)")


with open_tab(*ON_GPU) as tab:
    # This stills the snow and the steam.
    tab.send("Emulation.setEmulatedMedia",
             features=[{"name": "prefers-reduced-motion", "value": "reduce"}])
    tab.visit("/?spring=1")
    tab.click(".start")
    tab.skip(2)
    tab.press("p")
    tab.wait(0.25)
    expect_same_after_reset(tab, "paused")
    tab.click(".start")
    expect_her_under_the_mouse(tab, 560, 430)
    expect_same_after_reset(tab, "in play")

    # The mouse keeps off the pool, so that nobody steers.
    tab.press("r")
    tab.click(".start")
    tab.point_at(0, 0)
    tab.skip(89)
    tab.wait(2)
    expect_same_after_reset(tab, "the report")
    assert tab.texts(".timeline li") == ["Kenta90.0 s", "Hana0.0 s", "Mame0.0 s"]

    tab.resize(1280, 800, pixel_ratio=1.5)
    tab.visit("/?mountain=2")
    tab.click(".start")
    tab.wait(0.5)
    expect_same_after_reset(tab, "a mountain spring")

    # Every canvas of every other screen, and those that are set up while the graphics are away.
    # A change of pixel ratio alters the letters, so this loads the page again.
    tab.resize(1280, 800)
    tab.visit("/?mountain=2")
    expect_same_after_reset(tab, "the first screen")
    expect_same_after_reset(tab, "a new scene", meanwhile=lambda: resize_and_back(tab))
    tab.click(".start")
    tab.point_at(0, 0)
    expect_same_after_reset(tab, "new portraits", meanwhile=lambda: press_twice(tab, "p"))
    tab.click(".spring")
    tab.run("Promise.allSettled(document.getAnimations().map(it => it.finished))")
    expect_same_after_reset(tab, "behind the chooser")
