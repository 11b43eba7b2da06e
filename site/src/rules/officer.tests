import ../support/voyages { blind_plan, sail_blind, winter_of }
import ./plan { Plan, Stop }
import ./reports { Survey }
import ./voyage { Order }
import ./winter { Winter }

fn choice_after_scouting(winter: Winter) -> Course {
  var voyage = sail_blind(winter, [])
  voyage.obey(:scout, blind_plan(), winter)
  choose(voyage)
}

test "she takes whichever passage the aeroplane found clear" {
  expect choice_after_scouting(winter_of(0, [(:outer_bank, 4)])) == :skerry_lead
  expect choice_after_scouting(winter_of(0, [(:skerry_lead, 4)])) == :outer_bank
}

test "with no doubt, she's late only after the last open day" {
  frost = [0.0, 0.0, 0.25, 0.75, 0.0]
  expect chance_of_being_late(F64(last_open_day(3)), 0.0, frost) == 0.0
  expect chance_of_being_late(F64(last_open_day(3) + 1), 0.0, frost) == 0.75
}

// In open water, this comes to the gale on day 11 with every ship sound.
const to_the_gale: List<Order> = [
  :follow(:outer_bank), :follow(:shore_up), :follow(:widows_sound), :follow(:cut_out),
  :follow(:gannet_reach),
]

// The only report is Vesper's, which tells its last day exactly.
fn sail_knowing_the_last_day(winter: Winter, orders: [Order]) -> Voyage {
  told =
    Plan(blind_plan().stops.map(stop => Stop { ..stop, surveys: [Survey { fact: :freeze_up }] }))
  var voyage = Voyage(told, winter)
  for order in orders { voyage.obey(order, told, winter) }
  voyage
}

test "she accepts a hole to get in before the harbour shuts, and not otherwise" {
  // On day 12, the strait takes 3 days and holes a ship, and the road takes 4.
  orders = to_the_gale + [:follow(:run_before), :scout]
  shuts_on_15 = winter_of(0, [(:hunger_strait, 3), (:freeze_up, 4)])
  shuts_on_17 = winter_of(0, [(:hunger_strait, 3), (:freeze_up, 3)])
  expect choose(sail_knowing_the_last_day(shuts_on_15, orders)) == :hunger_strait
  expect choose(sail_knowing_the_last_day(shuts_on_17, orders)) == :lantern_road
}

test "she weighs each level of a course by its chance" {
  // There are 109 points in hand. A storm costs a day and a hole, and 3 more for the leg that's
  // left. A hurricane costs a day, a ship and four lives.
  voyage = sail_knowing_the_last_day(winter_of(0), to_the_gale)
  promised = promise(voyage, :run_before, [1.0, 0.0, 0.0, 0.0, 0.0])
  expect (promised - (0.63 * 109.0 + 0.22 * 100.0 + 0.15 * 58.0)).abs() < 1e-9
}

test "she allows for the legs and the incidents that are left" {
  // Two legs and an incident from day 10 make it day 17, give or take 3. Vesper shuts after day 17.
  convoy = Convoy { states: [:sound, :sound, :sound, :sound, :sound, :holed], day: 10 }
  expect (worth(convoy, 4, [0.0, 0.0, 0.0, 1.0, 0.0]) - (105.0 - 50.0 * 3.0 / 7.0 - 6.0)).abs()
    < 1e-9
}
