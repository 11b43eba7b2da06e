import ./helpers { play }

test "a saved voyage comes back the same" (number: Number, picks: [u8; 11]) {
  command = play(number, picks)
  expect json.decode<Logged>(json.encode(logged(command))).replay() == command
}

test "a replay stops at an order that couldn't have been given" {
  edited = Logged { number: 7, orders: [:scout, :scout, :follow(:skerry_lead)] }
  expect logged(edited.replay()).orders == [:scout]
}

test "a second verdict on one convoy doesn't count" {
  var career = Career {}
  career.award(Honor { number: 7, title: :plain_fool })
  career.award(Honor { number: 7, title: :hero })
  career.award(Honor { number: 8, title: :plain_fool })
  expect Title.all.map(title => career.times_called(title)) == [0, 0, 0, 2]
}

test "a voyage only catches up with one that it was on the way to" {
  further = Logged { number: 7, orders: [:scout, :follow(:skerry_lead), :follow(:let_go)] }
  expect further.orders_since(Logged { number: 7, orders: [:scout] }) == further.orders[1..]
  expect further.orders_since(Logged { number: 8, orders: [:scout] }).is_empty()
  expect further.orders_since(Logged { number: 7, orders: [:follow(:outer_bank)] }).is_empty()
  expect Logged { number: 7, orders: [] }.orders_since(further).is_empty()
}

test "a career is read and written as browsers already hold it" {
  text = `{"latest":{"number":7,"orders":["scout",{"follow":"skerry_lead"}]},"honors":[{"number":11,"title":"lucky_fool"}]}`
  career = json.decode<Career>(text)
  expect career.latest == Logged { number: 7, orders: [:scout, :follow(:skerry_lead)] }
  expect career.honors == [Honor { number: 11, title: :lucky_fool }] and json.encode(career) == text
}
