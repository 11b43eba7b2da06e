#!/usr/bin/env -S python3 -B
"""Whatever is on the screen, a restart of the graphics changes nothing on it.

This looks at every canvas that it finds, so it covers any that's added to these screens. It takes
about two minutes, so the gate doesn't run it. README.md says how to.
"""
import pathlib
import sys

sys.path.append(str(pathlib.Path(__file__).parent.parent / "test"))
from support.chromium import open_page
from support.voyages import ANVIL_ORDERS

# Where each picture is, which has the chart's zoom in it, and all that's been picked.
STATE = """[
  canvases().map(canvas => canvas.getBoundingClientRect().toJSON()),
  [...document.querySelectorAll("input, button")].map(it => [it.value, it.checked, it.ariaPressed]),
  document.body.innerText,
]"""

faults = []


def restart(page, screen, canvases):
    before, state = page.pictures(), page.run(STATE)
    assert len(before) == canvases, f"{screen} has {before}"
    page.restart_graphics()
    if "blank" in before or page.pictures() != before or page.run(STATE) != state:
        faults.append(screen)


with open_page(7231) as page:
    restart(page, "the first screen", 3)

    # A restart in the middle of a passage, when the voyage changes while the canvases are away.
    page.press("Take command", ANVIL_ORDERS[0])
    page.restart_graphics()
    page.wait_for_button(ANVIL_ORDERS[1])
    arrived = page.pictures()
    page.press("The Board of Hindsight", "Return to convoy 7231")
    if arrived != page.pictures():
        faults.append("a passage")

    page.press(*ANVIL_ORDERS[1:])
    page.wait_for_button("Read the papers")
    restart(page, "the bridge", 3)
    page.press("Read the papers")
    restart(page, "the papers", 3)
    page.press("Face the Board")
    restart(page, "a hearing", 6)

    for picked in ["#trial-2 .ending", ".doubt button", ".rivals label:last-of-type"]:
        page.run(f"document.querySelector('{picked}').click()")
    page.run("document.querySelector('[aria-label=\"Zoom in\"]').click()")
    restart(page, "the same hearing again, with a level, a rival and a zoom", 6)

    page.resize(390)
    restart(page, "a phone's hearing", 6)
    page.press("Skip to the verdict")
    restart(page, "the verdict", 0)
    page.press("Keep full speed")
    restart(page, "a hearing that's opened after a restart", 6)

assert not faults, f"a restart changed {faults}"
