#!/usr/bin/env -S python3 -B
"""The scripts' Chromium draws the same strokes as the same pixels, whatever it drew just before.

The tests of a restart rely on that. If this fails, mend the flags in support/chromium.py, since the
page takes no part in it.
"""
from support.chromium import open_page

# These are the kinds of mark that the page's pictures are made of.
KINDS = ["polygon", "line", "hairline", "dashes", "arc", "disc", "glow", "label"]

DRAW = """function draw(kind, rubbed_out) {
  const canvas = Object.assign(document.createElement("canvas"), {width: 800, height: 600});
  document.body.replaceChildren(canvas);
  const pen = canvas.getContext("2d");
  Object.assign(pen, {fillStyle: "white", strokeStyle: "white", lineCap: "round", lineJoin: "round"});

  // A mark stays within 30 pixels of its center.
  let seed = 1, x = 30, y = 30;
  const random = () => (seed = seed * 16807 % 2147483647) / 2147483647;
  const near = reach => [x + reach * (2 * random() - 1), y + reach * (2 * random() - 1)];
  const zigzag = () => { for (let i = 0; i < 5; i++) pen.lineTo(...near(20)); };
  const stroke = width => { pen.lineWidth = width; pen.stroke(); };
  const marks = {
    polygon() { zigzag(); pen.fill(); },
    line() { zigzag(); stroke(1 + 4 * random()); },
    hairline() { zigzag(); stroke(random()); },
    dashes() { pen.setLineDash([1, 8]); zigzag(); stroke(3); },
    arc() { pen.arc(...near(5), 15, 0, 6 * random()); stroke(7); },
    disc() { pen.arc(...near(5), 10 * random(), 0, 2 * Math.PI); pen.fill(); },
    glow() {
      const light = pen.createRadialGradient(...near(5), 0, x, y, 20);
      light.addColorStop(0, "white");
      light.addColorStop(1, "transparent");
      pen.fillStyle = light;
      pen.fillRect(x - 20, y - 20, 40, 40);
    },
    label() {
      const words = [Math.floor(100 * random()), ...near(5)];
      pen.font = "italic 16px serif";
      pen.strokeText(...words);
      pen.fillText(...words);
    },
  };
  const mark = () => { pen.beginPath(); marks[kind](); };

  for (let i = 0; i < rubbed_out; i++) mark();
  pen.clearRect(0, 0, 60, 60);
  seed = 7;
  for (let i = 0; i < 600; i++) {
    [x, y] = [70 + i % 30 * 24, 70 + Math.floor(i / 30) * 24];
    mark();
  }
}"""


def drawn(page, kind, rubbed_out):
    page.run(f"draw('{kind}', {rubbed_out})")
    [picture] = page.pictures()
    assert picture != "blank", f"no {kind} was drawn"
    return picture


with open_page(11) as page:
    page.run(DRAW)
    unsteady = [kind for kind in KINDS if drawn(page, kind, 0) != drawn(page, kind, 500)]

assert not unsteady, f"these came out differently after 500 others: {unsteady}"
