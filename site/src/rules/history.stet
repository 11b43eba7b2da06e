// What a run of orders does to a voyage. This is only for claims, and none of it is in the page.
import ./plan { Plan }
import ./voyage { Order, Voyage }
import ./winter { Winter }

// The voyage after these orders, each given in turn. It's none if there are too many.
pub spec fn sailed(start: Voyage, orders: [Order], plan: Plan, winter: Winter) -> Voyage? {
  require start.fits(plan, winter)
  claim if result is some(end) {
    end.fits(plan, winter) and end.orders() == start.orders() + orders
  }

  last = orders.last() else return start
  next(try sailed(start, orders[..orders.size - 1], plan, winter), last, plan, winter)
}

pub fn next(stood: Voyage, order: Order, plan: Plan, winter: Winter) -> Voyage? {
  proved require stood.fits(plan, winter)

  if stood.is_over() { return none }
  voyage.after(stood, order, plan, winter)
}

// You couldn't have told them apart, however long the voyage: if another winter agrees with its
// reports, and another plan with the stops that it has reached, the same orders sail the same
// voyage.
pub proof fn reads_the_same(
  orders: [Order],
  plan: Plan,
  real: Winter,
  other_plan: Plan,
  other: Winter,
  lived: Voyage,
) {
  require sailed(Voyage(plan, real), orders, plan, real) == lived
  require lived.dossier.fits(other)
  require other_plan.stops[..lived.stages.size] == plan.stops[..lived.stages.size]
  claim if sailed(Voyage(other_plan, other), orders, other_plan, other) is some(imagined) {
    imagined == lived
  }

  if orders.last() is some(last) {
    earlier = orders[..orders.size - 1]
    if sailed(Voyage(plan, real), earlier, plan, real) is some(stood) {
      prove stood.dossier.fits(other)
      prove stood.stages.size <= lived.stages.size
      reads_the_same(earlier, plan, real, other_plan, other, stood)
      if sailed(Voyage(other_plan, other), earlier, other_plan, other) is not none {
        voyage.nothing_tells_them_apart(stood, last, plan, real, other_plan, other)
      }
    }
  } else {
    voyage.opens_the_same(plan, real, other_plan, other)
  }
}
