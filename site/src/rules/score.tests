import ./season

test "a pit costs one pair for each row that it has strayed" (number: village.VillageNumber) {
  truth = Village(number)
  var order = truth.true_order()
  expect wrong_pairs(order, truth) == 0 and wrong_pairs(order.reversed(), truth) == 66

  stray = order.remove(2)
  order.insert(9, stray)
  expect wrong_pairs(order, truth) == 7 and wrong_pairs(order.reversed(), truth) == 59
}

test "the score is what the rule gives for each pair in turn" (
  number: village.VillageNumber,
  moves: List<season.Move>,
) {
  truth = Village(number)
  arranged = season.replay(truth, moves).notebook.arrangement
  mixed = truth.mixing?.pit
  var expected = if mixed is not none and mixed == arranged.aside { 11 } else { 0 }
  for young in Pit.all {
    for elder in Pit.all {
      if [young, elder].any(pit => pit == mixed or pit == arranged.aside) { continue }
      if truth.date(young) > truth.date(elder) and arranged.row_of(young) < arranged.row_of(elder) {
        expected += 1
      }
    }
  }

  expect points(arranged, truth) == expected
  var flipped = copy arranged
  flipped.flip()
  expect points_if_flipped(arranged, truth) == points(flipped, truth)
}
