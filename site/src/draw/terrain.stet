// The part of the chart that never changes: the sea, the pack, the land and the two towns.
import browser
import math { tau }
import random { Rng }
import ./geography { Land, Name, Passage, height, width }
import ./pen { Pen, disc, glow, label, line, polygon }
import ./point { Point, at }

pub fn paint(pen: Pen) {
  // The seed is fixed, so that the coasts are the same on every chart.
  var rng = random.new(1929)
  paint_sea(pen)
  paint_pack(pen, edit rng)
  paint_lands(pen, edit rng)
  paint_graticule(pen)
  paint_town(pen, at(112.0, 432.0), edit rng)
  paint_town(pen, at(1146.0, 160.0), edit rng)
  for town in geography.towns { paint_name(pen, town, "bold", "#ffe2a8") }
}

pub fn paint_name(pen: Pen, name: Name, style: Str, color: Str) {
  label(pen, name.text, name.center, "{style} {name.size}px", color)
}

fn paint_sea(pen: Pen) {
  water = pen.create_linear_gradient(0, height, width, 0)
  water.add_color_stop(0, "#0d2a40")
  water.add_color_stop(1, "#0a1b31")
  pen.fill_style = water
  pen.fill_rect(0, 0, width, height)
}

// The pack fills the sea, and thins out toward the passages.
fn paint_pack(pen: Pen, edit rng: Rng) {
  fairway = Passage.all.flat_map(passage => passage.line())
    + List.filled_by(12, i => geography.position([], -F64(i) / 12.0))
  spacing = 21.0
  for row in 0..30 {
    for column in 0..59 {
      x = (F64(column) + F64(row % 2) / 2.0 + rng.float() * 0.5 - 0.5) * spacing
      center = at(x, (F64(row) + rng.float() * 0.5) * spacing * 0.86)
      clearance = fairway.map(point => point.distance(center)).min() else 0.0
      radius = min((clearance - 27.0) * 0.6, 8.0 + rng.float() * 6.0)
      if radius < 2.0 { continue }
      polygon(pen, floe(center, radius, edit rng), "rgb(120 165 200 / {0.13 + rng.float() * 0.14})")
    }
  }
}

pub fn floe(center: Point, radius: F64, edit rng: Rng) -> List<Point> {
  corners = 5 + rng.below(3)
  turn = rng.float()
  var outline = List<Point>()
  for i in 0..corners {
    angle = (turn + (F64(i) + rng.float() * 0.6) / F64(corners)) * tau
    outline.push(center.step(angle, radius * (0.75 + rng.float() * 0.35)))
  }

  outline
}

// All the shores are outlined before any is filled, so lands that overlap become one.
fn paint_lands(pen: Pen, edit rng: Rng) {
  var shores = List<List<Point>>()
  for land in geography.lands { shores.push(coastline(land, edit rng)) }
  for shore in shores { line(pen, shore, "rgb(130 185 215 / 0.12)", 16.0) }
  for shore in shores { line(pen, shore, "#9db6c6", 2.5) }
  for shore in shores { polygon(pen, shore, "#34485a") }
  for land in geography.lands { paint_peaks(pen, land, edit rng) }
}

// An ellipse with waves of several lengths added to its edge. It ends where it began.
fn coastline(land: Land, edit rng: Rng) -> List<Point> {
  var waves = List<(F64, F64)>()
  for count in [3.0, 4.0, 7.0, 11.0, 17.0, 29.0, 47.0] { waves.push((count, rng.float() * tau)) }
  List.filled_by(241, i => {
    angle = F64(i) / 240.0 * tau
    swell = waves.sum(((count, phase)) => 0.55 / (count + 5.0) * (count * angle + phase).sin())
    land.point(angle, 1.0 + swell)
  })
}

// The peaks are highest inland, and the far ones are painted first.
fn paint_peaks(pen: Pen, land: Land, edit rng: Rng) {
  var peaks = List<(Point, F64)>()
  for _ in 0..(land.long * land.short / 230.0).to_int_clamped(7, 90) {
    reach = 0.7 * rng.float().sqrt()
    size = (7.0 + 6.0 * rng.float()) * (1.7 - reach) * min(1.0, land.short / 60.0)
    peaks.push((land.point(rng.float() * tau, reach).shifted(0.0, 6.0), size))
  }

  for (foot, size) in peaks.sorted_by(peak => peak.0.y.to_int_clamped(-999, 999)) {
    top = foot.shifted(size * (rng.float() * 0.3 - 0.15), -size * 1.15)
    spur = [top, foot.shifted(-size * 0.12, -size * 0.5), foot.shifted(size * 0.2, size * 0.1)]
    polygon(pen, [top, foot.shifted(size, 0.0), spur[2], foot.shifted(-size, 0.0)], "#283a4c")
    polygon(pen, spur + [foot.shifted(-size, 0.0)], "#617b90")
  }
}

fn paint_graticule(pen: Pen) {
  ink = "rgb(200 225 240 / 0.08)"
  for i in 0..9 {
    x = F64(i) * 150.0
    line(pen, [at(x + (600.0 - x) * 0.12, 0.0), at(x, height)], ink, 1.0)
  }

  for i in 0..4 {
    y = 40.0 + F64(i) * 140.0
    parallel = List.filled_by(25, j => at(F64(j) * 50.0, y + F64(j * (24 - j)) * 0.2))
    line(pen, parallel, ink, 1.0)
  }
}

fn paint_town(pen: Pen, center: Point, edit rng: Rng) {
  glow(pen, center, 70.0, "255 190 100", 0.35)
  for _ in 0..22 {
    window = center.shifted(rng.normal() * 13.0, rng.normal() * 8.0)
    disc(pen, window, 1.0 + rng.float(), "#ffd98f")
  }
}
