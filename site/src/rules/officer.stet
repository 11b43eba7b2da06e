// The board's own officer, who finishes each rerun voyage after the order that's on trial. She has
// only the reports of that voyage to go on, as a real commander would.
import ./convoy { Convoy, Item }
import ./courses { Course }
import ./odds
import ./plan { legs_from, stop_count }
import ./voyage { Voyage }
import ./winter { last_open_day }

// Her rules of thumb for the part of the voyage that she has no reports on.
const days_per_leg = 3.0
const days_per_incident = 1.0
const doubt_in_days_per_leg = 1.5
const cost_of_a_hole_per_leg = 3.0

// She takes the course that promises the most points, looking one stage ahead.
pub fn choose(voyage: Voyage) -> Course {
  // She only ever gives an order that's open.
  claim voyage.stages.get(voyage.stop) == result.stage

  stage = voyage.stage() else panic("there's nothing to choose once a voyage is over")
  frost = odds.chances(voyage.dossier, :freeze_up)
  best = stage.courses().max_by(course => promise(voyage, course, frost))
  best else panic("every stage has a course")
}

fn promise(voyage: Voyage, course: Course, frost: [F64]) -> F64 {
  var total = 0.0
  for level, chance in odds.chances(voyage.dossier, course.hinges_on) {
    if chance > 0.0 {
      total += chance * worth(course.result(voyage.convoy, level), voyage.stop + 1, frost)
    }
  }

  total
}

fn worth(convoy: Convoy, next_stop: Int, frost: [F64]) -> F64 {
  legs = F64(legs_from(next_stop))
  incidents = F64(stop_count - next_stop) - legs
  arrival = F64(convoy.day) + legs * days_per_leg + incidents * days_per_incident
  lateness = chance_of_being_late(arrival, legs * doubt_in_days_per_leg, frost)
  holes = F64(convoy.count(:holed)) * legs * cost_of_a_hole_per_leg
  F64(convoy.points()) + lateness * F64(Item.frozen_out.points) - holes
}

// The day of arrival is taken to be anywhere within `doubt` days of her estimate.
fn chance_of_being_late(arrival: F64, doubt: F64, frost: [F64]) -> F64 {
  var total = 0.0
  for level, chance in frost {
    overrun = arrival + doubt - F64(last_open_day(level))
    total += chance * (overrun / (2.0 * doubt + 1.0)).clamp(0.0, 1.0)
  }

  total
}
