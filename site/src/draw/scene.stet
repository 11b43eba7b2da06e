// The moving part of the chart: the track, the convoy, and whatever is happening to it.
import browser
import math { tau }
import random
import ../rules/convoy { Convoy, Ship }
import ../rules/voyage { Entry, Order, Voyage }
import ./colors
import ./geography { Name, Passage, height, passage_of, position, width }
import ./motion { ease, fraction }
import ./pen { Pen, cross, disc, glow, line, polygon }
import ./point { Point, at }
import ./terrain
import ./vessels

// `progress` runs from 0 to 1 while an order is under way.
pub data Frame { seconds: F64, pointed_at: Order?, under_way: Order?, progress: F64 }

// Distances along the route are in legs.
const ship_spacing = 0.108
const anchorage = 3.93

pub fn paint(pen: Pen, voyage: Voyage, frame: Frame) {
  pen.clear_rect(0, 0, width, height)
  var route = route_of(voyage.log), legs = F64(route.size)
  if passage_for(frame.under_way) is some(passage) {
    route.push(passage)
    legs += ease(frame.progress)
  } else if passage_for(frame.pointed_at) is some(passage) and passage.leg == route.size {
    line(pen, passage.line(), "rgb(255 205 120 / 0.3)", 16.0)
  }

  legs = min(legs, anchorage)
  if voyage.convoy.is_frozen_out { paint_frozen_harbor(pen) }
  paint_track(pen, route, legs)
  paint_wrecks(pen, voyage.log)
  paint_convoy(pen, voyage.convoy, route, legs, frame.seconds)
  paint_incident(pen, voyage, route, frame.seconds)
  if frame.under_way == :scout { paint_flight(pen, route.size, frame.progress) }
  paint_snow(pen, frame.seconds, if voyage.stage() == :gale { 14.0 } else { 1.0 })
}

pub fn passage_for(order: Order?) -> Passage? {
  some(:follow(course)) = order else return none
  passage_of(course)
}

pub fn route_of(log: [Entry]) -> List<Passage> { log.filter_map(entry => passage_for(entry.order)) }

// The channel that the icebreaker has broken, with her track down the middle.
fn paint_track(pen: Pen, route: [Passage], legs: F64) {
  var track = List<Point>()
  for leg, passage in route {
    track.append(passage.line(until: (legs - F64(leg)).clamp(0.0, 1.0)))
  }

  line(pen, track, "rgb(11 34 56 / 0.45)", 28.0)
  line(pen, track, "#0b2238", 16.0)
  line(pen, track, "#ffcd78", 2.0)
}

data Wreck { place: Point, name: Name }

// A ship that's lost on a leg lies halfway along it, and one that's lost between legs lies there.
fn wreck_of(ship: Ship, route: [Passage], is_on_leg: Bool) -> Wreck {
  back = if is_on_leg { 0.5 } else { 0.0 }
  place = position(route, F64(route.size) - back).shifted(0.0, 20.0)

  // A southern passage has its own name below it, so the wreck's goes to one side.
  is_southern = is_on_leg and route[route.size - 1].bulge > 0.0
  center = if is_southern { place.shifted(44.0, 0.0) } else { place.shifted(0.0, 18.0) }
  Wreck { place, name: Name { text: ship.title, center, size: 15.0 } }
}

fn paint_wrecks(pen: Pen, log: [Entry]) {
  for i, entry in log {
    hit = entry.cost().casualty else continue
    if hit.state != :sunk { continue }
    wreck = wreck_of(hit.ship, route_of(log[..i + 1]), passage_for(entry.order) is not none)
    cross(pen, wreck.place, 6.0, "#081523", 7.0)
    cross(pen, wreck.place, 6.0, colors.red, 3.0)
    terrain.paint_name(pen, wreck.name, "italic", "#ffa596")
  }
}

// Where a ship is when the icebreaker has sailed this many legs. The first leaves a quarter more
// room than the rest, since the icebreaker is drawn larger.
fn place_in_line(route: [Passage], legs: F64, ships_ahead: Int) -> Point {
  position(route, legs - ship_spacing * (F64(ships_ahead) + 1.25))
}

fn paint_convoy(pen: Pen, convoy: Convoy, route: [Passage], legs: F64, seconds: F64) {
  for i, ship in reverse convoy.sailing() {
    place = place_in_line(route, legs, i)
    roll = 0.05 * (seconds * 1.5 + F64(i) * 2.0).sin()
    is_holed = convoy.state(ship) == :holed
    color = if is_holed { colors.amber } else { colors.green }
    vessels.steamer(
      pen,
      place,
      1.0,
      if is_holed { roll + 0.3 } else { roll },
      color,
      seconds + F64(i),
    )
  }

  glow(pen, position(route, legs), 60.0, "255 215 150", 0.25)
  vessels.steamer(pen, position(route, legs), 1.45, 0.03 * seconds.sin(), "#d9503c", seconds)
}

fn paint_incident(pen: Pen, voyage: Voyage, route: [Passage], seconds: F64) {
  stage = voyage.stage() else return
  here = geography.waypoints[route_of(voyage.log).size]
  match stage {
    :captain | :beset => {
      ship = stage.victim(voyage.convoy) else return
      ships_ahead = voyage.convoy.sailing().find(ship) else return
      paint_signal(pen, place_in_line(route, F64(route.size), ships_ahead), seconds)
    }
    :distress => {
      sealer = here.shifted(-8.0, if route.size == 2 { 170.0 } else { -150.0 })
      vessels.steamer(pen, sealer, 0.8, -0.4, "#9fb5c6", 0.0)
      paint_signal(pen, sealer, seconds)
    }
    :fog => for bank in 0..6 {
      drift = seconds * 0.2 + F64(bank) * tau / 6.0
      glow(pen, here.shifted(130.0 * drift.cos(), 60.0 * drift.sin()), 190.0, "205 220 230", 0.3)
    }
    else => return
  }
}

fn paint_signal(pen: Pen, place: Point, seconds: F64) {
  age = fraction(seconds / 1.6 + 0.3)
  pen.begin_path()
  pen.arc(place.x, place.y - 3.0, 14.0 + 22.0 * age, 0, tau)
  pen.stroke_style = "rgb({colors.red_rgb} / {1.0 - age})"
  pen.line_width = 3
  pen.stroke()
}

// The aeroplane flies out along one passage and back along the other.
fn paint_flight(pen: Pen, leg: Int, progress: F64) {
  [out, back] = Passage.all.filter(passage => passage.leg == leg) else return
  (passage, share, ahead) = if progress < 0.5 {
    (out, 2.0 * progress, 0.01)
  } else {
    (back, 2.0 - 2.0 * progress, -0.01)
  }

  place = passage.point(share)
  vessels.aeroplane(pen, place, place.bearing(passage.point(share + ahead)))
}

fn paint_frozen_harbor(pen: Pen) {
  var rng = random.new(0)
  for _ in 0..110 {
    center = at(1092.0 + 16.0 * rng.normal(), 190.0 + 30.0 * rng.normal())
    polygon(pen, terrain.floe(center, 9.0, edit rng), "rgb(207 227 239 / 0.6)")
  }
}

// Multiples of irrational numbers scatter the flakes evenly, with nothing to store between frames.
fn paint_snow(pen: Pen, seconds: F64, wind: F64) {
  for flake in 0..90 {
    nearness = 0.4 + fraction(F64(flake) * 0.618)
    x = fraction(F64(flake) * 0.7549 - seconds * 0.012 * wind * nearness) * width
    y = fraction(F64(flake) * 0.5698 + seconds * 0.035 * wind.sqrt() * nearness) * height
    streak = [at(x, y), at(x + 2.0 * (wind - 0.9) * nearness, y - 0.6 * wind * nearness)]
    line(pen, streak, "rgb(235 245 255 / 0.4)", 1.7 * nearness)
  }
}
