#!/usr/bin/env -S python3 -B
"""The bridge's chart comes back after the browser restarts its graphics, and stays whole."""
from support.chromium import check, open_page
from support.voyages import RECKLESS_ORDERS

for is_animated in [False, True]:
    with open_page(11, is_animated) as page:
        page.press("Take command", *RECKLESS_ORDERS[:3])
        page.wait_for_button(RECKLESS_ORDERS[3])
        before = page.pictures()
        page.restart_graphics()
        check("the chart after a restart", page.pictures(), before)

        # Leaving the bridge and coming back gives new canvases to compare with.
        page.press(*RECKLESS_ORDERS[3:5])
        page.wait_for_button(RECKLESS_ORDERS[5])
        later = page.pictures()
        page.press("The Board of Hindsight", "Return to convoy 11")
        check("the chart two orders later", later, page.pictures())
