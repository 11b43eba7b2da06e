// Where everything lies on the chart.
import math { pi }
import ../rules/courses { Course }
import ./point { Point, at }

pub const width = 1200.0
pub const height = 520.0

// Each leg runs from one of these to the next.
pub const waypoints = [
  at(175.0, 335.0), at(410.0, 285.0), at(645.0, 258.0), at(880.0, 240.0), at(1112.0, 190.0),
]

// The convoy waits along a line from here to the first waypoint.
const quay = at(-60.0, 395.0)

// `bulge` is how far a passage bends to the south of the straight line.
pub table Passage | course: Course | title: Str      | leg: Int | bulge: F64 | caption: Point {
  skerry_lead     | :skerry_lead   | "Skerry Lead"   | 0        | 42.0       | at(318.0, 402.0)
  outer_bank      | :outer_bank    | "Outer Bank"    | 0        | -140.0     | at(255.0, 116.0)
  needle          | :needle        | "The Needle"    | 1        | -38.0      | at(522.0, 178.0)
  widows_sound    | :widows_sound  | "Widow’s Sound" | 1        | 145.0      | at(545.0, 462.0)
  anvil           | :anvil         | "The Anvil"     | 2        | 38.0       | at(768.0, 336.0)
  gannet_reach    | :gannet_reach  | "Gannet Reach"  | 2        | -142.0     | at(750.0, 52.0)
  hunger_strait   | :hunger_strait | "Hunger Strait" | 3        | -36.0      | at(982.0, 124.0)
  lantern_road    | :lantern_road  | "Lantern Road"  | 3        | 148.0      | at(1030.0, 408.0)
}

// Words on the chart. `size` is the height of their type.
pub data Name { text: Text, center: Point, size: F64 }

pub const towns = [
  Name { text: "KETTLE HARBOUR", center: at(118.0, 468.0), size: 17.0 },
  Name { text: "VESPER", center: at(1150.0, 120.0), size: 17.0 },
]

pub fn Passage.heading(self) -> Name { Name { text: @title, center: @caption, size: 19.0 } }

pub fn Passage.remark(self, text: Str) -> Name {
  Name { text, center: @caption.shifted(0.0, 19.0), size: 15.0 }
}

pub fn passage_of(course: Course) -> Passage? {
  Passage.all.first_where(passage => passage.course == course)
}

// `share` runs from 0 at the passage's start to 1 at its end.
pub fn Passage.point(self, share: F64) -> Point {
  (start, end) = (waypoints[@leg], waypoints[@leg + 1])
  start.toward(end, share).step(start.bearing(end) + pi / 2.0, @bulge * (share * pi).sin())
}

pub fn Passage.line(self, until: F64 = 1.0) -> List<Point> {
  List.filled_by(33, i => @point(until * F64(i) / 32.0))
}

// Where a ship is once she has sailed this many legs of the route. Below zero, she's in harbor.
pub fn position(route: [Passage], legs: F64) -> Point {
  if legs <= 0.0 or route.is_empty() { return waypoints[0].toward(quay, -legs) }
  leg = legs.floor().to_int_clamped(0, route.size - 1)
  route[leg].point(legs - F64(leg))
}

// An island or a stretch of coast, before its edge is roughened.
pub data Land { center: Point, long: F64, short: F64, tilt: F64 = 0.0 }

// A `reach` of 0 is the middle of the land, and 1 is its edge.
pub fn Land.point(self, angle: F64, reach: F64) -> Point {
  @center
    .step(@tilt, @long * reach * angle.cos())
    .step(@tilt + pi / 2.0, @short * reach * angle.sin())
}

pub const lands = [
  Land { center: at(40.0, 505.0), long: 215.0, short: 95.0, tilt: -0.1 },
  Land { center: at(305.0, 480.0), long: 125.0, short: 88.0, tilt: -0.2 },
  Land { center: at(-15.0, 205.0), long: 115.0, short: 105.0 },
  Land { center: at(283.0, 268.0), long: 50.0, short: 42.0, tilt: -0.6 },
  Land { center: at(512.0, 70.0), long: 105.0, short: 122.0, tilt: 0.2 },
  Land { center: at(534.0, 318.0), long: 38.0, short: 48.0, tilt: 0.4 },
  Land { center: at(758.0, 203.0), long: 56.0, short: 38.0, tilt: 0.2 },
  Land { center: at(782.0, 455.0), long: 108.0, short: 122.0, tilt: -0.2 },
  Land { center: at(1007.0, 263.0), long: 47.0, short: 46.0 },
  Land { center: at(1010.0, 35.0), long: 135.0, short: 100.0, tilt: -0.3 },
  Land { center: at(1225.0, 95.0), long: 125.0, short: 150.0, tilt: 0.3 },
]
