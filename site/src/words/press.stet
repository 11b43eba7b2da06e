// What the newspapers print. They know how it turned out, and never ask what the odds were.
import ../rules/convoy { Convoy, Ship, State }
import ../rules/verdict { is_cheered }
import ../rules/voyage { Entry, Voyage }
import ./log
import ./orders

pub fn headline(convoy: Convoy) -> Text {
  match convoy.outcome() {
    :all_through => "Every Ship Safe at Vesper!"
    :ships_short if is_cheered(convoy) => "Vesper Is Saved!"
    :ships_short => "Where Are the Other Ships?"
    :frozen_out => "Frozen In, a Mile from Port"
    :lives_lost => "{convoy.lives_lost} Dead in the Ice"
  }
}

pub fn standfirst(convoy: Convoy) -> Str {
  if is_cheered(convoy) {
    "Commander “never doubted” · Bells rung all night · A statue is proposed"
  } else {
    "Commander “should have known” · Questions in Parliament · Windows broken"
  }
}

pub fn story(convoy: Convoy) -> Text {
  through = "{convoy.sailing().size} of her {Ship.all.size} ships"
  var text = if convoy.is_frozen_out {
    "The icebreaker Fortitude found Vesper frozen shut on day {convoy.day}, and must winter outside it with {through}."
  } else {
    "The icebreaker Fortitude entered Vesper on day {convoy.day} with {through}."
  }

  for state in [State.sunk, State.gone_home, State.holed] {
    names = Ship.all.filter(ship => convoy.state(ship) == state).map(ship => ship.title)
    if not names.is_empty() { text += " {fate(state)}: {names.join(", ")}." }
  }

  if convoy.lives_lost == 0 { return "{text} Not a life was lost." }
  "{text} The voyage cost {convoy.lives_lost.with_noun("life", "lives")}."
}

table fate(state: State) -> Str {
  :sunk      => "At the bottom of the gulf"
  :gone_home => "Turned back"
  else       => "Holed, but afloat"
}

// The editor praises the order that happened to cost least, or blames the one that cost most.
pub fn editorial(voyage: Voyage) -> Text {
  courses = voyage.log.filter(entry => entry.order != :scout)
  if is_cheered(voyage.convoy) {
    best = courses.min_by(points_lost) else return ""
    "“{orders.words(best.order)},” said the commander on day {best.before.day}, and how right it proved! There are some who simply know the ice. The Board will now hold its usual inquiry, though we can’t think what there is to ask."
  } else {
    worst = courses.max_by(points_lost) else return ""
    "“{orders.words(worst.order)},” said the commander on day {worst.before.day}. The log gives the rest: “{log.entry_words(worst)}” Any child could have foreseen it, as we would have, had we been asked."
  }
}

// Being frozen out is left aside, since the last order is seldom the one that caused it.
fn points_lost(entry: Entry) -> Int {
  entry.before.points() - Convoy { ..entry.after, is_frozen_out: false }.points()
}
