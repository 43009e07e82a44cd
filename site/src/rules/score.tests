import ./arrangement { Row }
import ./season

test "a pit costs one pair for each row that it has strayed" (number: village.VillageNumber) {
  truth = Village(number)
  var order = truth.true_order()
  expect wrong_pairs(order, truth) == 0 and wrong_pairs(order.reversed(), truth) == 66

  stray = order.remove(2)
  order.insert(9, stray)
  expect wrong_pairs(order, truth) == 7 and wrong_pairs(order.reversed(), truth) == 59
}

test "an order is upside down just when it would be at least fair the other way up" {
  for wrong in 0..=66 {
    expect (grade(wrong) == :upside_down) == (grade(66 - wrong) is :flawless | :close | :fair)
  }
}

test grade {
  0  => :flawless
  1  => :close
  3  => :close
  4  => :fair
  12 => :fair
  13 => :muddled
}

// Tries all 4,096 sets of pits. Moving a set can mend the order just when the rest are in order.
fn smallest_mends(order: [Pit], truth: [Pit]) -> List<List<Pit>> {
  sets = List.filled_by(4096, bits => order.filter(pit => (bits >> Int(pit)) % 2 == 1))
  mends = sets.filter(
    moved => order.filter(pit => not moved.has(pit)) == truth.filter(pit => not moved.has(pit))
  )
  fewest = mends.map(moved => moved.size).min()
  mends.filter(moved => moved.size == fewest)
}

test "the marks are every smallest set of pits that would mend the order" (
  number: village.VillageNumber,
  strays: List<(Row, Row)>,
  is_flipped: Bool,
) {
  set_time_limit(120s)
  truth = Village(number)
  var order = truth.true_order()
  for (from, to) in strays {
    stray = order.remove(from)
    order.insert(to, stray)
  }

  if is_flipped { order.reverse() }
  mends = smallest_mends(order, truth.true_order())
  expect misplaced(order, truth) == order.filter(pit => mends.any(moved => moved.has(pit)))
}

// Village 100001 with its clean pits upside down, but for this many pairs.
fn nearly_upside_down(right: Int, aside: Pit?) -> Arrangement {
  village = Village(100_001)
  var arranged = Arrangement()
  if aside is some(pit) { arranged.set_aside(pit) }
  for pit in counted(village.true_order(), village).filter(pit => pit != aside) {
    arranged.place(pit, 0)
  }

  arranged.place(:kite, arranged.row_of(:kite) - 8)
  arranged.place(:alder, arranged.row_of(:alder) - (right - 8))
  expect right_pairs(arranged, village) == right
  arranged
}

test "twelve right pairs are upside down, and thirteen aren't, whichever pit is aside" {
  village = Village(100_001)
  for aside in [none, some(Pit.heron), some(Pit.elm)] {
    expect outcome(nearly_upside_down(12, aside), village) == :upside_down
    expect outcome(nearly_upside_down(13, aside), village)
      == if aside == :heron { Grade.muddled } else { Grade.slipped_past }
  }
}

test "the score is what the rule gives for each pair in turn" (
  number: village.VillageNumber,
  moves: List<season.Move>,
) {
  truth = Village(number)
  arranged = season.replay(truth, moves).notebook.arrangement
  mixed = truth.mixing?.pit
  var expected = if mixed is not none and mixed == arranged.aside { 11 } else { 0 }
  for young in Pit.all {
    for elder in Pit.all {
      if [young, elder].any(pit => pit == mixed or pit == arranged.aside) { continue }
      if truth.date(young) > truth.date(elder) and arranged.row_of(young) < arranged.row_of(elder) {
        expected += 1
      }
    }
  }

  expect points(arranged, truth) == expected
  var flipped = copy arranged
  flipped.flip()
  expect points_if_flipped(arranged, truth) == points(flipped, truth)
}
