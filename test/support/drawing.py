"""Reads back what the page draws on its canvas. Places are in the units of the picture."""
from collections import namedtuple

from .chromium import Box

# `dot` is the last one that was drawn before the tag, which for a sign is the end of its line.
Tag = namedtuple("Tag", "words box dot")
Ring = namedtuple("Ring", "x y radius opacity")

WATCH_PEN = """{
  const pen = CanvasRenderingContext2D.prototype
  const watch = (name, note) => {
    const method = pen[name]
    pen[name] = function (...all) { note(all, this); method.apply(this, all) }
  }
  let box, dot, circle
  window.drawn = { tags: [], rings: [] }
  watch("beginPath", () => circle = null)
  watch("roundRect", all => box = all.slice(0, 4))
  watch("ellipse", all => dot = all.slice(0, 2))
  watch("arc", all => circle = all.slice(0, 3))
  watch("fillText", ([words]) => drawn.tags.push([words, box, dot]))
  watch("stroke", (_, it) => {
    const opacity = Number(it.strokeStyle.match?.(/^rgba.* (.*)\\)$/)?.[1] ?? 1)
    if (circle && it.getLineDash().length) drawn.rings.push([...circle, opacity])
  })
}"""


def watch_pen(tab):
    """Call this before visiting the page."""
    tab.send("Page.addScriptToEvaluateOnNewDocument", source=WATCH_PEN)


def drawn_in(tab, seconds):
    """Lets time pass, and gives the tags and the dotted rings that were drawn meanwhile."""
    tab.run("drawn = { tags: [], rings: [] }")
    tab.wait(seconds)
    drawn = tab.run("drawn")
    return ([Tag(words, Box(*box), dot) for words, box, dot in drawn["tags"]],
            [Ring(*ring) for ring in drawn["rings"]])
