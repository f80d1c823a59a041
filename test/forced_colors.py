#!/usr/bin/env -S python3 -B
"""What the page shows in light and dark contrast themes, which replace its colors."""
import math

from support.chromium import Box, difference, open_tab

YUZU_YELLOW = (255, 196, 31)

# The heat map's colors, part of the way from 34 to 44 degrees (site/src/paint/ramp.stet).
RAMP = {0.05: (21, 84, 104), 0.16: (48, 122, 124), 0.45: (232, 124, 92), 0.7: (252, 178, 92)}


def themes(tab):
    for theme in "light", "dark":
        tab.send("Emulation.setEmulatedMedia", features=[
            {"name": "forced-colors", "value": "active"},
            {"name": "prefers-color-scheme", "value": theme}])
        tab.run("Promise.allSettled(document.getAnimations().map(it => it.finished))")
        yield theme


def lightness(color):
    return sum(weight * (part / 255) ** 2.2 for weight, part in zip((0.2126, 0.7152, 0.0722), color))


def contrast(one, other):
    """The ratio of WCAG, from 1 to 21."""
    dark, light = sorted([lightness(one), lightness(other)])
    return (light + 0.05) / (dark + 0.05)


def colors_in(tab, box):
    around = Box(box.x - 2, box.y - 2, box.width + 4, box.height + 4)
    return [color for row in tab.look(around) for color in row]


def stands_out(tab, box):
    colors = sorted(set(colors_in(tab, box)), key=lightness)
    return contrast(colors[0], colors[-1]) >= 3


def yuzu_in(tab, selector):
    """Whether each is yellow. All three have to be seen."""
    boxes = tab.boxes(f"{selector} .yuzu i")
    assert all(stands_out(tab, box) for box in boxes), f"a yuzu can't be seen in {selector}"
    return [any(difference(it, YUZU_YELLOW) < 20 for it in colors_in(tab, box)) for box in boxes]


def has_ramp(tab, selector):
    rows = tab.look(tab.box(selector))
    row = rows[len(rows) // 2]
    return all(difference(row[int(part * len(row))], color) < 20 for part, color in RAMP.items())


# Finds what the screen has to show: each run of words, and each element with none, which is a mark
# of some kind. A disabled button is meant to be faint.
FIND_PARTS = """(() => {
  const screen = document.querySelector("dialog") ?? document.querySelector("main")
  const describe = (element, box) => [element.outerHTML.slice(0, 80), box.x, box.y, box.width, box.height]
  const isInView = ([, , y, width, height]) => width > 1 && height > 1 && y + height < innerHeight
  const elements = [...screen.querySelectorAll("*")].filter(it => !it.closest(":disabled, .glyph"))
  const marks = elements.filter(it => !it.textContent)
  for (const it of marks) it.dataset.mark = it.parentElement.textContent ? "outer" : "inner"
  const words = elements.flatMap(it => [...it.childNodes])
    .filter(it => it instanceof Text && it.data.trim()).map(it => {
      const range = new Range()
      range.selectNode(it)
      return describe(it.parentElement, range.getBoundingClientRect())
    })
  const boxes = kind => marks.filter(it => it.dataset.mark == kind)
    .map(it => describe(it, it.getBoundingClientRect())).filter(isInView)
  return { words: words.filter(isInView), outer: boxes("outer"), inner: boxes("inner") }
})()"""


def crop(rows, x, y, width, height):
    return [color for row in rows[max(int(y) - 1, 0):int(y + height) + 2]
            for color in row[max(int(x) - 1, 0):int(x + width) + 2]]


def expect_all_to_show(tab, theme):
    """All words stand out from what's behind them, and hiding any mark makes a plain difference."""
    window = Box(0, 0, *tab.run("[innerWidth, innerHeight]"))
    parts, shown, faint = tab.run(FIND_PARTS), tab.look(window), []
    assert parts["words"] and parts["outer"]
    for name, *box in parts["words"]:
        colors = sorted(set(crop(shown, *box)), key=lightness)
        faint += [name] if contrast(colors[0], colors[-1]) < 4.5 else []

    for kind in "outer", "inner":
        marks = f"document.querySelectorAll('[data-mark={kind}]')"
        tab.run(f"{marks}.forEach(it => it.style.opacity = 0)")
        hidden = tab.look(window)
        tab.run(f"{marks}.forEach(it => it.style.opacity = '')")
        for name, *box in parts[kind]:
            changes = set(zip(crop(shown, *box), crop(hidden, *box)))
            faint += [] if any(contrast(*change) >= 3 for change in changes) else [name]

    assert not faint, f"in a {theme} theme, these are too faint:\n" + "\n".join(faint)


def earn_two_yuzu(tab):
    """From mountain spring 2's great vent, lures the elders off, and sits for 40 seconds."""
    route = [(455, 125), (513, 203), (490, 300), (640, 470)]
    for start, end in zip(route, route[1:]):
        steps = round(math.dist(start, end) / 10)
        for step in range(1, steps + 1):
            tab.lead_to(*(a + (b - a) * step / steps for a, b in zip(start, end)))
            tab.skip(0.25)

    tab.lead_to(540, 149)
    tab.skip(42)
    tab.lead_to(432, 366)
    while tab.texts(".clock dd") != ["0:01"]:
        tab.skip(1)
    tab.wait(2)


with open_tab() as tab:
    tab.visit("/?mountain=2")
    for theme in themes(tab):
        expect_all_to_show(tab, theme)

    tab.click(".start")
    tab.wait(0.5)
    tab.lead_to(455, 125)
    tab.skip(4)
    for theme in themes(tab):
        expect_all_to_show(tab, theme)
        assert has_ramp(tab, ".thermometer"), theme
        assert stands_out(tab, tab.box(".thermometer span")), theme

    earn_two_yuzu(tab)
    for theme in themes(tab):
        expect_all_to_show(tab, theme)
        assert yuzu_in(tab, ".report") == [True, True, False], theme
        assert has_ramp(tab, ".legend .ramp"), theme
        assert stands_out(tab, tab.box(".boulder-key")), theme
        assert stands_out(tab, tab.box(".snowmelt-key")), theme

    tab.run("""localStorage.records = '{"best_scores":[[1,471],[2,1500]]}'""")
    tab.visit("/?spring=1")
    tab.click(".spring")
    first, second = ".tiles > :nth-child(1)", ".tiles > :nth-child(2)"
    assert tab.texts(f"{first} :is(b, small)") == ["Valley 1", "2 elders, 15.7 s"]
    for theme in themes(tab):
        expect_all_to_show(tab, theme)
        assert all(stands_out(tab, box) for box in tab.boxes(f"{first} :is(b, small)")), theme
        assert yuzu_in(tab, first) == [True, False, False], theme
        assert yuzu_in(tab, second) == [True, True, True], theme

        # The current tile is filled with another color than the rest.
        current, other = (tab.look(tab.box(tile))[30][10] for tile in (first, second))
        assert contrast(current, other) >= 3, theme
