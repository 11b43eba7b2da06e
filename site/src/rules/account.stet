// The account that takes a commander from the first hearing's best average to the real points, by
// judgment and by luck. All its figures are in hundredths of a point.
import ./board { winter_count }
import ./convoy { Convoy }
import ./verdict { Ruling }

// What one order added. Its judgment comes first, and then its luck.
pub data Step { judgment: Int, luck: Int }

pub type Account {
  pub readonly opening: Int,
  pub readonly steps: List<Step>,
  pub readonly closing: Int,
}
  claim @opening + @steps.sum(step => step.judgment) + @steps.sum(step => step.luck) == @closing

  // Judgment is never credited with a good winter, since it can only take points off.
  claim every step in @steps { step.judgment <= 0 }

pub fn of(rulings: [Ruling], real: Convoy) -> Account {
  require not rulings.is_empty()
  claim result.opening == rulings[0].best_trial().total_score()
  claim result.closing == 100 * real.score()
  claim result.steps.size == rulings.size
  claim every i, step in result.steps {
    next = if i + 1 < rulings.size {
      rulings[i + 1].best_trial().total_score()
    } else {
      100 * real.score()
    }

    step.judgment == -rulings[i].shortfall
      and step.luck == next - rulings[i].given_trial().total_score()
  }

  closing = winter_count * real.points()
  var steps = List<Step>()
  for i, ruling in rulings {
    invariant rulings[0].best_trial().total_score()
        + steps.sum(step => step.judgment)
        + steps.sum(step => step.luck)
      == if i < rulings.size { rulings[i].best_trial().total_score() } else { closing }

    next = if i + 1 < rulings.size { rulings[i + 1].best_trial().total_points() } else { closing }
    steps.push(Step {
      judgment: -ruling.shortfall,
      luck: next - ruling.given_trial().total_points(),
    })
  }

  Account { opening: rulings[0].best_trial().total_points(), steps, closing }
}

pub fn Account.judgment(self) -> Int {
  claim result <= 0 and @opening + result + @steps.sum(step => step.luck) == @closing

  @steps.sum(step => step.judgment)
}

pub fn Account.luck(self) -> Int {
  claim @opening + @steps.sum(step => step.judgment) + result == @closing

  @steps.sum(step => step.luck)
}

// Where the account stands after this many orders.
pub fn Account.balance(self, orders: Int) -> Int {
  require 0 <= orders <= @steps.size
  claim if orders == 0 { result == @opening }
  claim if orders == @steps.size { result == @closing }

  @opening + @steps[..orders].sum(step => step.judgment) + @steps[..orders].sum(step => step.luck)
}
