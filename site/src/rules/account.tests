import ../support/voyages { anvil_voyage, play, reckless_voyage, ruinous_voyage, sheltered_voyage }
import ./command { Command, Number }
import ./session { Session }

fn account_of(command: Command) -> Account {
  var judged = Session(command)
  judged.show(:judgment)
  judged.account()
}

fn totals(command: Command) -> List<Int> {
  account = account_of(command)
  [account.opening, account.judgment(), account.luck(), account.closing]
}

test "an account goes from the first best average to the real points" {
  expect totals(anvil_voyage()) == [5949, -1275, 2326, 7000]
  expect totals(reckless_voyage()) == [9064, -1767, 3903, 11200]
  expect totals(sheltered_voyage()) == [9064, -543, 2479, 11000]
  expect totals(ruinous_voyage()) == [4644, -9789, -1855, -7000]
}

test "each order has its own luck, and the aeroplane is an order" {
  expect account_of(reckless_voyage()).steps.map(step => step.luck)
    == [868, 206, 327, 1631, 712, -6, 165]
  expect account_of(ruinous_voyage()).steps.size == 8
}

test "any account passes through each hearing's best average" (number: Number, picks: List<u8>) {
  command = play(number, picks)
  account = account_of(command)
  for turn, decision in command.decisions {
    trials = board.hear(decision.voyage).trials
    expect account.balance(turn) == trials.map(trial => trial.total_points()).max()
    expect account.balance(turn) + account.steps[turn].judgment
      == trials.first_where(trial => trial.order == decision.order)?.total_points()
  }

  expect account.balance(command.decisions.size) == 100 * command.voyage.convoy.points()
}
