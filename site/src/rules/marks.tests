import ./arrangement { Row }

// Tries all 4,096 sets of pits. Moving a set can mend the order just when the rest are in order.
fn smallest_mends(order: [Pit], truth: [Pit]) -> List<List<Pit>> {
  sets = List.filled_by(4096, bits => order.filter(pit => (bits >> Int(pit)) % 2 == 1))
  mends = sets.filter(
    moved => order.filter(pit => not moved.has(pit)) == truth.filter(pit => not moved.has(pit))
  )
  fewest = mends.map(moved => moved.size).min()
  mends.filter(moved => moved.size == fewest)
}

test "the marks are every smallest set of pits that would mend the order" (
  number: village.VillageNumber,
  strays: List<(Row, Row)>,
  is_flipped: Bool,
) {
  set_time_limit(120s)
  truth = Village(number)
  var order = truth.true_order()
  for (from, to) in strays {
    stray = order.remove(from)
    order.insert(to, stray)
  }

  if is_flipped { order.reverse() }
  mends = smallest_mends(order, truth.true_order())
  expect misplaced(order, truth) == order.filter(pit => mends.any(moved => moved.has(pit)))
}
