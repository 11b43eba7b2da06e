#!/usr/bin/env -S python3 -B
"""A hearing's fans and chart come back after the browser restarts its graphics, with the pick."""
import math
from support.chromium import check, open_page
from support.voyages import RECKLESS_ORDERS

RED_END = "Winter 99: lives lost, day 20, 50 points"


def pick_rib(page, slot):
    """Clicks the first fan's rim at this place from the left, and returns what the fan then says."""
    box = page.run("canvases()[0].getBoundingClientRect().toJSON()")
    angle = 0.1 + (math.pi - 0.2) * (slot + 0.5) / 100
    x, y = 200 - 192 * math.cos(angle), 212 - 192 * math.sin(angle)
    page.click_at(box["x"] + x * box["width"] / 400, box["y"] + y * box["width"] / 400)
    return page.text(".ending")


with open_page(11) as page:
    page.press("Take command", *RECKLESS_ORDERS, "Read the papers", "Face the Board", "Next hearing")
    next_hearing = page.pictures()
    page.press("1. Skerries")
    check("the red end", pick_rib(page, 98), RED_END)
    before = page.pictures()
    page.restart_graphics()
    check("the fans and the chart after a restart", page.pictures(), before)
    check("the pick after a restart", page.text(".ending"), RED_END)

    assert pick_rib(page, 10) != RED_END and page.pictures() != before
    check("the red end after a restart", pick_rib(page, 98), RED_END)
    check("the fans and the chart, picked again", page.pictures(), before)
    page.press("Next hearing")
    check("the next hearing", page.pictures(), next_hearing)
