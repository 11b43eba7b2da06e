#!/usr/bin/env -S python3 -B
"""A hearing's buttons can be clicked all over, while its stamp waits unseen to come down.

A page test can't show this, since the style sheets' animations are over at once there.
"""
from support.chromium import check, open_page
from support.voyages import RECKLESS_ORDERS

COVERED = """(() => {
  const [fall] = document.querySelector(".stamp").getAnimations();
  fall.pause();
  fall.currentTime = 0;
  return [...document.querySelectorAll(".hearing > header button")].filter(button => {
    const box = button.getBoundingClientRect();
    return [box.left + 4, box.right - 4].some(x =>
      [box.top + 4, box.bottom - 4].some(y => document.elementFromPoint(x, y) !== button));
  }).map(button => button.innerText);
})()"""

with open_page(11) as page:
    page.press("Take command", *RECKLESS_ORDERS, "Read the papers", "Face the Board", "4. Gale")
    page.set_animated(True)
    for width in [320, 390, 760, 960, 1280]:
        page.resize(width)
        check(f"the buttons that are covered at {width} wide", page.run(COVERED), [])
