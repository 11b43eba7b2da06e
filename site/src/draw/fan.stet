// A trial drawn as a fan. Each rib is one voyage, and its length is the days that it took.
import browser
import math { pi }
import ../rules/board { Hearing, Trial, winter_count }
import ../rules/voyage { Entry, Voyage }
import ./colors
import ./motion { ease }
import ./pen { Pen, cross, disc, label, line, polygon }
import ./point { Point, at }
import ./vessels
import ./scene

pub const width = 400.0
pub const height = 232.0
pub const pivot = at(200.0, 212.0)

const inner_radius = 30.0
const outer_radius = 180.0
pub const rim_radius = 192.0
const first_angle = -pi + 0.1
const spread = pi - 0.2

// The voyages sail in the order of their winters, and are then sorted by how they ended.
const sailing_seconds = 1.5
const sorting_seconds = 0.8
pub const opening_seconds = sailing_seconds + sorting_seconds

// How much shows of a rib that's dimmed.
const dimmed = 0.14

// All the fans of a hearing share one span of days, so that they can be compared by eye.
pub data Span { first_turn: Int, first_day: Int, last_day: Int }

pub fn span_of(hearing: Hearing, heard: Voyage) -> Span {
  days = hearing.trials.flat_map(trial => trial.voyages.map(voyage => voyage.convoy.day))
  last_day = days.max() else panic("a hearing has voyages")
  Span { first_turn: heard.log.size, first_day: heard.convoy.day, last_day }
}

fn Span.radius(self, day: F64) -> F64 {
  share = (day - F64(@first_day)) / F64(max(@last_day - @first_day, 1))
  inner_radius + share * (outer_radius - inner_radius)
}

// The winters from left to right: by outcome, and within one outcome by points.
pub fn ranking(trial: Trial) -> List<Int> {
  // Each of the hundred has one place in the fan.
  claim is_permutation(result, range_list(0, 100))

  List.filled_by(winter_count, i => i).sorted_by(i => {
    convoy = trial.voyages[i].convoy
    (Int(convoy.outcome()), -convoy.points())
  })
}

pub fn angle_of(slot: F64) -> F64 { first_angle + spread * (slot + 0.5) / F64(winter_count) }

data Rib { winter: Int, angle: F64 }

// Where each winter's rib lies, this long after the fan began to open.
fn ribs(trial: Trial, seconds: F64) -> List<Rib> {
  sorting = ease((seconds - sailing_seconds) / sorting_seconds)
  winters = ranking(trial)
  List.filled_by(winters.size, slot => {
    winter = winters[slot]
    Rib { winter, angle: angle_of(F64(winter) + F64(slot - winter) * sorting) }
  })
}

// The winter whose rib is nearest to this point, if it's on the fan.
pub fn winter_at(trial: Trial, seconds: F64, point: Point) -> Int? {
  if point.y > pivot.y or pivot.distance(point) > rim_radius + 10.0 { return none }
  angle = -pivot.bearing(point).abs()
  ribs(trial, seconds).min_by(rib => (rib.angle - angle).abs())?.winter
}

// If some winters are `lit`, the others are dimmed.
pub fn paint(pen: Pen, trial: Trial, span: Span, seconds: F64, chosen: Int, lit: List<Int>?) {
  pen.clear_rect(0, 0, width, height)
  paint_rings(pen, span)
  today =
    F64(span.first_day) + F64(span.last_day - span.first_day) * min(seconds / sailing_seconds, 1.0)
  drawn = ribs(trial, seconds)
  for rib in drawn {
    voyage = trial.voyages[rib.winter]
    pen.global_alpha = if lit?.has(rib.winter) == false { dimmed } else { 1.0 }
    paint_rib(pen, voyage, span, rib.angle, today)
    if F64(voyage.convoy.day) <= today {
      paint_rim(pen, rib.angle, colors.of(voyage.convoy.outcome()))
    }
  }

  pen.global_alpha = 1
  if seconds >= opening_seconds and drawn.first_where(it => it.winter == chosen) is some(rib) {
    paint_chosen(pen, trial.voyages[chosen], span, rib.angle)
  }

  vessels.steamer(pen, pivot.shifted(0.0, -2.0), 1.1, 0.0, "#d9503c", 0.0)
}

fn paint_rings(pen: Pen, span: Span) {
  step = if span.last_day - span.first_day > 9 { 5 } else { 2 }
  for day in span.first_day + 1..=span.last_day {
    if day % step != 0 { continue }
    radius = span.radius(F64(day))
    paint_arc(pen, radius, -pi, 0.0, "rgb(181 216 236 / 0.18)", 1.0)
    label(pen, "{day}", pivot.shifted(radius, 9.0), "12px", "#9fb5c6")
  }

  label(pen, "rings mark the day", pivot.shifted(-115.0, 9.0), "italic 12px", "#9fb5c6")
}

fn paint_arc(pen: Pen, radius: F64, from: F64, to: F64, ink: Str, thickness: F64) {
  pen.begin_path()
  pen.arc(pivot.x, pivot.y, radius, from, to)
  pen.stroke_style = ink
  pen.line_width = thickness
  pen.stroke()
}

// Each voyage that has ended takes one hundredth of the rim.
fn paint_rim(pen: Pen, angle: F64, ink: Str) {
  half = 0.4 * spread / F64(winter_count)
  pen.line_cap = :butt
  paint_arc(pen, rim_radius, angle - half, angle + half, ink, 7.0)
  pen.line_cap = :round
}

fn paint_rib(pen: Pen, voyage: Voyage, span: Span, angle: F64, today: F64) {
  ink = if F64(voyage.convoy.day) <= today { colors.of(voyage.convoy.outcome()) } else { "#b5d8ec" }
  track = track_of(voyage, span, angle, today)
  strength = pen.global_alpha
  pen.global_alpha = 0.55 * strength
  line(pen, track, ink, 0.8)
  pen.global_alpha = strength
  paint_losses(pen, voyage, span, angle, today)
  paint_boat(pen, track[track.size - 1], angle, 1.0, ink)
}

fn paint_chosen(pen: Pen, voyage: Voyage, span: Span, angle: F64) {
  last_day = F64(span.last_day)
  track = track_of(voyage, span, angle, last_day)
  line(pen, track, "#081523", 6.0)
  line(pen, track, "white", 1.8)
  paint_losses(pen, voyage, span, angle, last_day)
  disc(pen, track[track.size - 1].step(angle, 3.0), 9.0, "#081523")
  paint_boat(pen, track[track.size - 1], angle, 2.0, "white")
  disc(pen, pivot.step(angle, rim_radius - 7.0), 2.5, "white")
}

// The voyage up to `today`. It bends left for a northern passage, and right for a southern one.
fn track_of(voyage: Voyage, span: Span, angle: F64, today: F64) -> List<Point> {
  var track = [pivot.step(angle, inner_radius * 0.7)].list()
  for entry in voyage.log[span.first_turn..] {
    bend = bend_of(entry)
    for step in 1..=8 {
      share = F64(step) / 8.0
      day = F64(entry.before.day) + share * F64(entry.after.day - entry.before.day)
      place = pivot.step(angle, span.radius(min(day, today)))
      track.push(place.step(angle + pi / 2.0, bend * (share * pi).sin()))
      if day > today { return track }
    }
  }

  track
}

fn bend_of(entry: Entry) -> F64 {
  bulge = scene.passage_for(entry.order)?.bulge else 0.0
  bulge / 40.0
}

fn paint_losses(pen: Pen, voyage: Voyage, span: Span, angle: F64, today: F64) {
  for entry in voyage.log[span.first_turn..] {
    if F64(entry.after.day) > today or entry.cost().casualty?.state != :sunk { continue }
    day = F64(entry.before.day + entry.after.day) / 2.0
    cross(pen, pivot.step(angle, span.radius(day)), 1.5, "#fff1ec", 0.9)
  }
}

fn paint_boat(pen: Pen, stern: Point, angle: F64, size: F64, ink: Str) {
  outline = [(-2.0, 1.3), (2.0, 1.6), (5.5, 0.0), (2.0, -1.6), (-2.0, -1.3)].map(
    ((ahead, abeam)) => {
      stern.step(angle, ahead * size).step(angle + pi / 2.0, abeam * size)
    }
  )
  polygon(pen, outline, ink)
}
