#!/usr/bin/env -S python3 -B
"""Whatever is on the screen, a restart of the graphics changes nothing on it.

This looks at every canvas that it finds, so it covers any that's added to these screens. It takes
a minute or two, so the gate doesn't run it. README.md says how to.
"""
import pathlib
import sys

sys.path.append(str(pathlib.Path(__file__).parent.parent / "test"))
from support.chromium import open_page
from support.voyages import ANVIL_ORDERS

# Where each picture is, which has the chart's zoom in it, and all that's been picked.
STATE = """[
  canvases().map(canvas => canvas.getBoundingClientRect().toJSON()),
  [...document.querySelectorAll("input, button")].map(it => [it.value, it.checked, it.ariaPressed]),
  document.body.innerText,
]"""

PICK_WINTER_58 = """Object.assign(document.querySelector(".exhibit [type=range]"), {value: 58})
  .dispatchEvent(new Event("input", {bubbles: true}))"""

faults = []


def screens(page, during_a_passage):
    """Goes to each screen in turn, and yields its name and how many canvases it has."""
    yield "the first screen", 3

    # A restart in the middle of a passage has the voyage change while the canvases are away.
    page.press("Take command", ANVIL_ORDERS[0])
    during_a_passage()
    page.wait_for_button(ANVIL_ORDERS[1])
    arrived = page.pictures()
    page.press("The Board of Hindsight", "Return to convoy 7231")
    if arrived != page.pictures():
        faults.append("a passage")

    page.press(*ANVIL_ORDERS[1:])
    page.wait_for_button("Read the papers")
    yield "the bridge", 3
    page.press("Read the papers")
    yield "the papers", 3
    page.press("Face the Board")
    yield "a hearing", 6

    # The level comes first, since picking it changes the winter and the option that's on the chart.
    for picked in [".doubt button", "#trial-2 .ending", ".rivals label:last-of-type"]:
        page.run(f"document.querySelector('{picked}').click()")
    page.run(PICK_WINTER_58)
    page.wait_until("document.querySelector('#trial-2 [aria-pressed=true]')?.innerText.includes(' 58:')")
    page.run("document.querySelector('[aria-label=\"Zoom in\"]').click()")
    yield "the same hearing again, with a level, a winter, a rival and a zoom", 6

    page.resize(390)
    yield "a phone's hearing", 6
    page.press("Skip to the verdict")
    yield "the verdict", 0
    page.press("Keep full speed")
    yield "a hearing that's opened after a restart", 6


# What one restart loses for good is missing both before and after the next, so the right pictures
# come from a browser that's never restarted.
with open_page(7231) as page:
    right = {screen: page.pictures() for screen, _ in screens(page, during_a_passage=lambda: None)}

with open_page(7231) as page:
    for screen, canvases in screens(page, during_a_passage=page.restart_graphics):
        before, state = page.pictures(), page.run(STATE)
        assert len(before) == canvases, f"{screen} has {before}"
        page.restart_graphics()
        after = page.pictures()
        if "blank" in before or not before == after == right[screen] or page.run(STATE) != state:
            faults.append(screen)

assert not faults, f"a restart changed {faults}"
