#!/usr/bin/env -S python3 -B
"""The bridge's chart comes back after the browser restarts its graphics, and stays whole."""
from support.chromium import check, open_page

for is_animated in [False, True]:
    with open_page(11, is_animated) as page:
        page.press("Take command", "Take Skerry Lead", "Let her work herself free", "Take the Needle")
        page.wait_for_button("Run before it")
        before = page.pictures()
        page.restart_graphics()
        check("the chart after a restart", page.pictures(), before)

        # Leaving the bridge and coming back gives new canvases to compare with.
        page.press("Run before it", "Take the Anvil")
        page.wait_for_button("Order him to keep station")
        later = page.pictures()
        page.press("The Board of Hindsight", "Return to convoy 11")
        check("the chart two orders later", later, page.pictures())
