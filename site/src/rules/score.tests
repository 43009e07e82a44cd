test "a pit costs one pair for each row that it has strayed" (number: village.VillageNumber) {
  truth = Village(number)
  var order = truth.true_order()
  expect wrong_pairs(order, truth) == 0 and wrong_pairs(order.reversed(), truth) == 66

  stray = order.remove(2)
  order.insert(9, stray)
  expect wrong_pairs(order, truth) == 7 and wrong_pairs(order.reversed(), truth) == 59
}

test "an order is upside down just when it would be at least fair the other way up" {
  for wrong in 0..=66 {
    expect (grade(wrong) == :upside_down) == (grade(66 - wrong) is :flawless | :close | :fair)
  }
}

test grade {
  0  => :flawless
  1  => :close
  3  => :close
  4  => :fair
  12 => :fair
  13 => :muddled
}
