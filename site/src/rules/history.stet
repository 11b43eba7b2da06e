// What a run of orders does to a voyage. This is only for claims, and none of it is in the page.
import ./plan { Plan }
import ./voyage { Order, Voyage }
import ./winter { Winter }

// The voyage after these orders, each given in turn. It's none if there are too many.
pub spec fn sailed(start: Voyage, orders: [Order], plan: Plan, winter: Winter) -> Voyage? {
  require start.fits(plan, winter)
  claim if result is some(end) {
    end.fits(plan, winter) and end.orders() == start.orders() + orders
  }

  // The new entries in the log account for all that has changed.
  claim if result is some(end) {
    end.log.starts_with(start.log)
      and end.log.size == start.log.size + orders.size
      and end.dossier.reports
        == start.dossier.reports + end.log[start.log.size..].flat_map(entry => entry.news)
      and end.opening_count == start.opening_count
      and end.stop == start.stop + orders.count(order => order != :scout)
      and (orders.is_empty() or end.log.last()?.after == end.convoy)
  }

  last = orders.last() else return start
  next(try sailed(start, orders[..orders.size - 1], plan, winter), last, plan, winter)
}

pub fn next(stood: Voyage, order: Order, plan: Plan, winter: Winter) -> Voyage? {
  proved require stood.fits(plan, winter)

  if stood.is_over() { return none }
  voyage.after(stood, order, plan, winter)
}

// A later order never rewrites the log.
pub proof fn log_is_kept(start: Voyage, orders: [Order], count: Int, plan: Plan, winter: Winter) {
  require start.fits(plan, winter) and 0 <= count < orders.size
  claim if sailed(start, orders, plan, winter) is some(end) {
    sailed(start, orders[..count], plan, winter) is some(stood)
      and end.log.starts_with(stood.log)
      and end.log[start.log.size + count].stop == stood.stop
  }

  if count < orders.size - 1 {
    log_is_kept(start, orders[..orders.size - 1], count, plan, winter)
  }
}

// You couldn't have told them apart, however long the voyage: if another winter agrees with its
// reports, and another plan with the stops that it has reached, the same orders sail the same
// voyage.
pub proof fn reads_the_same(
  orders: [Order],
  plan: Plan,
  real: Winter,
  other_plan: Plan,
  other: Winter,
  lived: Voyage,
) {
  require sailed(Voyage(plan, real), orders, plan, real) == lived
  require lived.dossier.fits(other)
  require other_plan.stops[..lived.stages.size] == plan.stops[..lived.stages.size]
  claim if sailed(Voyage(other_plan, other), orders, other_plan, other) is some(imagined) {
    imagined == lived
  }

  // It was the same before the last order, and that order can't tell them apart.
  if orders.last() is some(last) {
    earlier = orders[..orders.size - 1]
    if sailed(Voyage(plan, real), earlier, plan, real) is some(stood) {
      reads_the_same(earlier, plan, real, other_plan, other, stood)
      if sailed(Voyage(other_plan, other), earlier, other_plan, other) is not none {
        voyage.nothing_tells_them_apart(stood, last, plan, real, other_plan, other)
      }
    }
  } else {
    // Before any order, there are only the opening reports.
    voyage.opens_the_same(plan, real, other_plan, other)
  }
}
