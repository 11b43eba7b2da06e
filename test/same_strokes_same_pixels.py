#!/usr/bin/env -S python3 -B
"""The scripts' Chromium draws the same strokes as the same pixels, whatever it drew just before.

The tests of a restart rely on that. If this fails, mend the flags in support/chromium.py, since the
page takes no part in it.
"""
from support.chromium import check, open_page

DRAW = """function draw(rubbed_out) {
  const canvas = Object.assign(document.createElement("canvas"), {width: 800, height: 600});
  document.body.replaceChildren(canvas);
  const pen = canvas.getContext("2d");
  pen.fillStyle = "white";
  let seed = 1;
  const random = () => (seed = seed * 16807 % 2147483647) / 2147483647;
  const shape = (x, y) => {
    pen.beginPath();
    for (let i = 0; i < 5; i++) pen.lineTo(x + 40 * random(), y + 40 * random());
    pen.fill();
  };

  for (let i = 0; i < rubbed_out; i++) shape(0, 0);
  pen.clearRect(0, 0, 50, 50);
  seed = 7;
  for (let i = 0; i < 600; i++) shape(50 + i % 30 * 24, 50 + Math.floor(i / 30) * 24);
}"""

with open_page(11) as page:
    page.run(DRAW)
    page.run("draw(0)")
    alone = page.pictures()
    page.run("draw(500)")
    check("the shapes after 500 others", page.pictures(), alone)
