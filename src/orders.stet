// The ways of putting a list in order.

// Returns each different order once, so items that are equal don't multiply the work.
pub fn all_of<T: Equal + Copy>(items: [T]) -> List<List<T>> {
  if items.is_empty() { return [[]] }

  var orders = List<List<T>>()
  for at, first in items {
    if items[..at].has(first) { continue }
    for rest in all_of(items[..at] + items[at + 1..]) { orders.push([first] + rest) }
  }

  orders
}
