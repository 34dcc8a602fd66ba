// The ways of putting a list in order.

// Returns each different order once, so items that are equal don't multiply the work.
pub fn all_of<T: Equal + Copy>(items: [T]) -> List<List<T>> {
  // Nothing but an order of the items is returned, and none is left out.
  claim every order in result { is_permutation(order, items) }
  claim every order: List<T> {
    if is_permutation(order, items) { result.has(order) }
  }

  if items.is_empty() { return [[]] }

  var orders = List<List<T>>()
  for at, first in items {
    invariant every order: List<T> {
      if is_permutation(order, items) and order.size > 0 and items[..at].has(order[0]) {
        orders.has(order)
      }
    }

    if items[..at].has(first) { continue }
    others = items[..at] + items[at + 1..]
    rests = all_of(others)
    longer = rests.map(rest => [first] + rest)
    prove every order: List<T> {
      if is_permutation(order, items) and order.size > 0 and order[0] == first { longer.has(order) }
    } by {
      prove order == [first] + order[1..]
      prove rests.has(order[1..])
    }

    orders.append(longer)
  }

  orders
}
