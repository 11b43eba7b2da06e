#!/usr/bin/env -S python3 -B
"""The bridge's chart and a hearing's fans come back after the browser restarts its graphics."""
import math
from support.chromium import open_page


def check(what, found, expected):
    assert found == expected and "blank" not in found, f"{what}: {found}, and not {expected}"


def sail_through_a_restart(page):
    page.press("Take command", "Take Skerry Lead", "Let her work herself free", "Take the Needle")
    page.wait_for_button("Run before it")
    before = page.pictures()
    page.restart_graphics()
    check("the chart after a restart", page.pictures(), before)

    # Leaving the bridge and coming back gives new canvases to compare with.
    page.press("Run before it", "Take the Anvil")
    page.wait_for_button("Order him to keep station")
    later = page.pictures()
    page.press("The Board of Hindsight", "Return to convoy 11")
    check("the chart two orders later", later, page.pictures())


def pick_rib(page, slot):
    """Clicks the first fan's rim at this place from the left, and returns what the fan then says."""
    box = page.run("canvases()[0].getBoundingClientRect().toJSON()")
    angle = 0.1 + (math.pi - 0.2) * (slot + 0.5) / 100
    x, y = 200 - 192 * math.cos(angle), 212 - 192 * math.sin(angle)
    page.click_at(box["x"] + x * box["width"] / 400, box["y"] + y * box["width"] / 400)
    return page.text(".ending")


def hear_through_a_restart(page):
    page.press("Order him to keep station", "Take Hunger Strait", "Read the papers", "Face the Board")
    page.press("Next hearing")
    next_hearing = page.pictures()
    page.press("1. Skerries")
    red_end = "Winter 99: lives lost, day 20, 50 points"
    check("the red end", pick_rib(page, 99), red_end)
    before = page.pictures()
    page.restart_graphics()
    check("the fans and the chart after a restart", page.pictures(), before)
    check("the pick after a restart", page.text(".ending"), red_end)

    assert pick_rib(page, 10) != red_end and page.pictures() != before
    check("the red end after a restart", pick_rib(page, 99), red_end)
    check("the fans and the chart, picked again", page.pictures(), before)
    page.press("Next hearing")
    check("the next hearing", page.pictures(), next_hearing)


with open_page(11) as page:
    sail_through_a_restart(page)
    hear_through_a_restart(page)

with open_page(11, is_animated=True) as page:
    sail_through_a_restart(page)
