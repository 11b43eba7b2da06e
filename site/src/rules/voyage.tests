import ../support/voyages { blind_plan, sail_blind, winter_of }

const careful: List<Course> = [
  :outer_bank, :shore_up, :widows_sound, :cut_out, :gannet_reach, :shelter, :lantern_road,
]

test "the days add up, and Vesper is still open on its last day" {
  // In open water these take 3, 1, 3, 1, 3, 1 and 4 days, and floes add two to Gannet Reach.
  in_time = sail_blind(winter_of(0, [(:freeze_up, 3), (:outer_bank, 1)]), careful)
  expect in_time.convoy.day == 17 and in_time.convoy.outcome() == :all_through
  late = sail_blind(winter_of(0, [(:freeze_up, 3), (:gannet_reach, 2)]), careful)
  expect late.convoy.day == 18 and late.convoy.outcome() == :frozen_out
  expect late.is_over() and late.options().is_empty()
}

test "a passage is learned by sailing it, and the other stays unknown" {
  voyage = sail_blind(winter_of(3), [:skerry_lead])
  expect voyage.dossier.reports.map(report => (report.fact, report.band.low))
    == [(winter.Fact.skerry_lead, 3)]
  expect voyage.convoy.day == 4 and voyage.convoy.state(:dagmar) == :holed
}

test "the aeroplane costs a day, sees both passages, and flies once" {
  winter = winter_of(1, [(:outer_bank, 4)])
  var voyage = sail_blind(winter, [])
  expect voyage.options() == [:follow(:skerry_lead), :follow(:outer_bank), :scout]
  voyage.obey(:scout, blind_plan(), winter)
  expect voyage.convoy.day == 1 and voyage.stop == 0
  expect voyage.dossier.band(:skerry_lead).high == 1 and voyage.dossier.band(:outer_bank).low == 4
  expect voyage.options() == [:follow(:skerry_lead), :follow(:outer_bank)]
}

expect List.filled_by(5, level => last_open_day(level)) == [23, 21, 19, 17, 15]
