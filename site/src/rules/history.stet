// What a run of orders does to a voyage. This is only for claims, and none of it is in the page.
import ./plan { Plan }
import ./voyage { Order, Voyage }
import ./winter { Winter }

// The voyage after these orders, each given in turn. It's none if there are too many.
pub spec fn sailed(start: Voyage, orders: [Order], plan: Plan, winter: Winter) -> Voyage? {
  require start.fits(plan, winter)
  claim if result is some(end) {
    end.fits(plan, winter) and end.orders() == start.orders() + orders
  }

  last = orders.last() else return start
  next(try sailed(start, orders[..orders.size - 1], plan, winter), last, plan, winter)
}

pub fn next(stood: Voyage, order: Order, plan: Plan, winter: Winter) -> Voyage? {
  proved require stood.fits(plan, winter)

  if stood.is_over() { return none }
  voyage.after(stood, order, plan, winter)
}
