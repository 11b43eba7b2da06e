// The ice in the passages. It's drawn from a band of levels, so the chart can't show more than
// whoever is reading it knows.
import browser
import math { tau }
import random
import ../rules/reports { Band, any_level }
import ./geography { Passage, height, width }
import ./pen { Pen, line, polygon }
import ./terrain

// The share of a passage's floes that are drawn at each level, and their size.
const cover = [0.03, 0.35, 0.45, 0.8, 1.0]
const floe_radius = [2.2, 2.6, 5.0, 7.0, 9.0]
const floes_per_unit = 0.42

// There's one band for each passage, in the order of `Passage.all`.
pub fn paint(pen: Pen, bands: [Band]) {
  pen.clear_rect(0, 0, width, height)
  for i, passage in Passage.all { paint_floes(pen, passage, bands[i]) }
  for i, passage in Passage.all { paint_caption(pen, passage, bands[i]) }
}

fn paint_floes(pen: Pen, passage: Passage, band: Band) {
  pen.set_line_dash([1, 8])
  line(pen, passage.line(), "rgb(190 215 230 / 0.5)", 2.0)
  pen.set_line_dash(List<Int>())
  if band == any_level { return }

  var rng = random.new(Int(passage))
  count = ((240.0 + passage.bulge.abs()) * floes_per_unit).to_int_clamped(0, 500)
  for _ in 0..count {
    center =
      passage.point(0.09 + 0.82 * rng.float()).step(rng.float() * tau, 21.0 * rng.float().sqrt())
    level = rng.between(band.low, band.high)
    if not rng.chance(cover[level]) { continue }
    outline = terrain.floe(center, floe_radius[level] * (0.6 + 0.6 * rng.float()), edit rng)

    // Ice that has been seen is solid, and ice that's only reported is a sketch.
    polygon(pen, outline, if band.is_exact() { "#cfe3ef" } else { "rgb(190 220 240 / 0.22)" })
    line(pen, outline + [outline[0]], if band.is_exact() { "#5f87a3" } else { "#8fb4cc" }, 0.7)
  }
}

fn paint_caption(pen: Pen, passage: Passage, band: Band) {
  terrain.paint_name(pen, passage.heading(), "italic", "#eef5f9")
  if band != any_level {
    words = passage.course.hinges_on.describe(band.low, band.high)
    terrain.paint_name(pen, passage.remark(words), "normal", "#a9d0e8")
  }
}
