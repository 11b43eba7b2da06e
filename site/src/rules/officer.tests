import ./helpers { blind_plan, sail_blind, winter_of }
import ./winter { Winter }

fn choice_after_scouting(winter: Winter) -> Course {
  var voyage = sail_blind(winter, [])
  voyage.obey(:scout, blind_plan(), winter)
  choose(voyage)
}

test "she takes whichever passage the aeroplane found clear" {
  expect choice_after_scouting(winter_of(0, [(:outer_bank, 4)])) == :skerry_lead
  expect choice_after_scouting(winter_of(0, [(:skerry_lead, 4)])) == :outer_bank
}

test "with no doubt, she's late only after the last open day" {
  frost = [0.0, 0.0, 0.25, 0.75, 0.0]
  expect chance_of_being_late(F64(last_open_day(3)), 0.0, frost) == 0.0
  expect chance_of_being_late(F64(last_open_day(3) + 1), 0.0, frost) == 0.75
}
