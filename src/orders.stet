// The ways of putting a list in order.

// Returns each different order once, so items that are equal don't multiply the work.
pub fn all_of<T: Equal + Copy>(items: [T]) -> List<List<T>> {
  // Nothing but an order of the items is returned, and none is left out.
  claim every order in result { is_permutation(order, items) }
  claim every order: List<T> {
    if is_permutation(order, items) { result.has(order) }
  }

  if items.is_empty() { return [[]] }

  var orders = List<List<T>>()
  for at, first in items {
    invariant every order: List<T> {
      if is_permutation(order, items) and order.size > 0 and items[..at].has(order[0]) {
        orders.has(order)
      }
    }

    if items[..at].has(first) { continue }
    others = items[..at] + items[at + 1..]
    rests = all_of(others)
    longer = rests.map(rest => [first] + rest)
    prove every order: List<T> {
      if is_permutation(order, items) and order.size > 0 and order[0] == first { longer.has(order) }
    } by {
      rest_is_an_order_of_the_others(order, items, at)
      prove order == [first] + order[1..]
      prove rests.has(order[1..])
    }

    orders.append(longer)
  }

  orders
}

proof fn rest_is_an_order_of_the_others<T: Exact>(order: [T], items: [T], at: Int) {
  require 0 <= at < items.size,
    is_permutation(order, items),
    order.size > 0,
    identical(order[0], items[at])
  claim is_permutation(order[1..], items[..at] + items[at + 1..])
}
