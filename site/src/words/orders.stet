// How each choice is put to the commander.
import ../rules/convoy { Convoy, Cost, Ship, State }
import ../rules/courses { Course, Stage, sealers_crew }
import ../rules/prospects { Warning }
import ../rules/voyage { Order, Voyage }

pub table heading(stage: Stage) -> Str {
  :skerries   => "Out of Kettle Harbour"
  :widow      => "Round Widow Island"
  :gannets    => "Past the Gannets"
  :approaches => "The last leg"
  :captain    => "Captain Voss wants to turn back"
  :beset      => "A ship is caught"
  :distress   => "A call for help"
  :gale       => "The glass is falling"
  :fog        => "Fog"
}

// A word or two for the choice at hand.
pub fn topic(voyage: Voyage) -> Text {
  name = stage_name(voyage.stage() else return "Vesper")
  if voyage.log.last()?.order == :scout { "{name} again" } else { name }
}

table stage_name(stage: Stage) -> Str {
  :skerries   => "Skerries"
  :widow      => "Widow"
  :gannets    => "Gannets"
  :approaches => "Last leg"
  :captain    => "Voss"
  :beset      => "Beset"
  :distress   => "Sealer"
  :gale       => "Gale"
  :fog        => "Fog"
}

pub fn situation(stage: Stage, convoy: Convoy) -> Text {
  victim = stage.victim(convoy)?.title else "last ship"
  match stage {
    :skerries => "Six ships have steam up behind you. Inside the skerries, or out and round?"
    :widow => "The Needle is the quickest water in the gulf, and the narrowest."
    :gannets => "The Anvil is short, and earned its name. The Reach is safe, and can take a week."
    :approaches => "Vesper’s lamps are on the clouds. The harbour won’t stay open for long."
    :captain => "He says the Marten is making water. He has said so before, and once he was right."
    :beset => "The pack has closed on the {victim}, and she can’t move. The others are waiting."
    :distress => "A sealer with {sealers_crew} aboard is nipped, forty miles off your track."
    :gale => "The sky is yellow to the north. There’s a lee behind the point, if you want it."
    :fog => "You can’t see the {victim}’s lamp from the bridge, and there’s ice about."
  }
}

pub fn words(order: Order) -> Str {
  :follow(course) = order else return "Wait for the aeroplane"
  course_words(course)
}

table course_words(course: Course) -> Str {
  :skerry_lead   => "Take Skerry Lead"
  :outer_bank    => "Take the Outer Bank"
  :needle        => "Take the Needle"
  :widows_sound  => "Take Widow’s Sound"
  :anvil         => "Take the Anvil"
  :gannet_reach  => "Take Gannet Reach"
  :hunger_strait => "Take Hunger Strait"
  :lantern_road  => "Take Lantern Road"
  :keep_station  => "Order him to keep station"
  :shore_up      => "Stop and shore her up"
  :let_go        => "Let him go home"
  :cut_out       => "Go back and cut her out"
  :work_free     => "Let her work herself free"
  :abandon       => "Take off her crew"
  :divert        => "Turn the convoy to her"
  :sledge        => "Send a sledge party"
  :sail_on       => "Hold your course"
  :run_before    => "Run before it"
  :shelter       => "Shelter behind the point"
  :full_ahead    => "Keep full speed"
  :dead_slow     => "Go dead slow"
  :anchor        => "Anchor until it lifts"
}

pub fn delay(cost: Cost) -> Text {
  if cost.days == 0 { "no delay" } else { cost.days.with_noun("day", "days") }
}

// This is empty if no ship or life is lost, and there's no warning.
pub fn harms(cost: Cost, warning: Warning?) -> List<Text> {
  var parts = List<Text>()
  if cost.casualty is some(hit) { parts.push("{hit.ship.title} {state_word(hit.state)}") }
  if cost.lives > 0 { parts.push("{cost.lives} dead") }
  if warning is some(risk) { parts.push(warning_words(risk)) }
  parts
}

table warning_words(warning: Warning) -> Str {
  :may_be_frozen_out => "may be frozen out"
  :frozen_out        => "frozen out"
}

pub table state_word(state: State) -> Str {
  :sound     => "sound"
  :holed     => "holed"
  :sunk      => "sunk"
  :gone_home => "gone home"
}
