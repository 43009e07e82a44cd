// Scores an order against the true dates. Counting pairs means that one stray pit costs only as
// much as it has strayed, though it shifts every pit that it passes.
import ./arrangement { Arrangement, all_but }
import ./pit { Pit, pit_count }
import ./village { Village }

// Catching the mixed pit is worth the pairs that it would have been in, so both kinds of village
// are scored out of the same number.
pub const top_score = pit_count * (pit_count - 1) / 2
pub const catch_points = pit_count - 1

// The order without the mixed pit, which is in no pair that scores.
pub fn clean_pits(order: [Pit], village: Village) -> List<Pit> {
  claim result == order.filter(pit => village.mixing?.pit != pit)

  order.filter(pit => not village.is_mixed(pit))
}

pub fn is_caught(arrangement: Arrangement, village: Village) -> Bool {
  claim result == (village.mixing is some(mixing) and arrangement.aside == mixing.pit)

  arrangement.aside is some(pit) and village.is_mixed(pit)
}

// How many pairs of pits have the younger one above the older.
spec fn in_order(order: [Pit], village: Village) -> Int {
  claim result >= 0

  bottom = order.last() else return 0
  above = order[..order.size - 1]
  in_order(above, village) + above.count(pit => village.date(pit) > village.date(bottom))
}

// How many have the older one above the younger.
spec fn out_of_order(order: [Pit], village: Village) -> Int {
  bottom = order.last() else return 0
  above = order[..order.size - 1]
  out_of_order(above, village) + above.count(pit => village.date(pit) < village.date(bottom))
}

pub fn wrong_pairs(order: [Pit], village: Village) -> Int {
  claim result == out_of_order(order, village)
  claim result >= 0
  claim (result == 0) == every row in 0..order.size {
    every above in 0..row { village.date(order[above]) >= village.date(order[row]) }
  }

  var wrong = 0
  for row, pit in order {
    wrong += order[..row].count(above => village.date(above) < village.date(pit))
  }

  wrong
}

pub fn clean_pairs(arrangement: Arrangement, village: Village) -> Int {
  spec aside = arrangement.aside
  claim result
    == if village.mixing is none and aside is none {
      66
    } else if village.mixing is none or aside is none or is_caught(arrangement, village) {
      55
    } else {
      45
    }

  proof cleaning_drops_the_mixed_pit(arrangement, village)
  pits = clean_pits(arrangement.order, village).size
  pits * (pits - 1) / 2
}

pub fn right_pairs(arrangement: Arrangement, village: Village) -> Int {
  spec pits = clean_pits(arrangement.order, village)
  claim result == in_order(pits, village)
  claim 0 <= result <= clean_pairs(arrangement, village)

  proof every_pair_is_right_or_wrong(pits, village)
  clean_pairs(arrangement, village) - wrong_pairs(clean_pits(arrangement.order, village), village)
}

spec fn points_for(order: [Pit], is_mixed_pit_aside: Bool, village: Village) -> Int {
  in_order(clean_pits(order, village), village) + (if is_mixed_pit_aside { 11 } else { 0 })
}

// The score, as the result and the menu of villages show it.
pub fn points(arrangement: Arrangement, village: Village) -> Int {
  claim result == points_for(arrangement.order, is_caught(arrangement, village), village)
  claim 0 <= result <= 66
  claim (result == 66) == (arrangement.order == clean_pits(village.true_order(), village))

  // An ordinary village is scored as it always was, and nothing makes up for missing a mixed pit.
  claim if village.mixing is none { result == in_order(arrangement.order, village) }
  claim if village.mixing is not none and not is_caught(arrangement, village) { result <= 55 }

  proof only_one_order_is_right(arrangement, village)
  right_pairs(arrangement, village) + bonus(arrangement, village)
}

// What the same order would have scored the other way up, with the same pit aside.
pub fn points_if_flipped(arrangement: Arrangement, village: Village) -> Int {
  claim result == points_for(arrangement.order.reversed(), is_caught(arrangement, village), village)

  proof cleaning_either_way_up(arrangement.order, village)
  proof flipping_rights_the_wrong_pairs(clean_pits(arrangement.order, village), village)
  wrong_pairs(clean_pits(arrangement.order, village), village) + bonus(arrangement, village)
}

pub fn bonus(arrangement: Arrangement, village: Village) -> Int {
  if is_caught(arrangement, village) { catch_points } else { 0 }
}

pub proof fn flipping_rights_the_wrong_pairs(order: [Pit], village: Village) {
  claim in_order(order.reversed(), village) == out_of_order(order, village)

  if order.last() is some(bottom) {
    above = order[..order.size - 1]
    flipping_rights_the_wrong_pairs(above, village)
    pairs_with_the_top(bottom, above.reversed(), village)
  }
}

proof fn cleaning_drops_the_mixed_pit(arrangement: Arrangement, village: Village) {
  spec is_in_order = village.mixing is some(mixing) and mixing.pit != arrangement.aside
  claim clean_pits(arrangement.order, village).size
    == arrangement.order.size - (if is_in_order { 1 } else { 0 })

  if village.mixing is some(mixing) {
    permutation_count_of(arrangement.order, all_but(arrangement.aside), mixing.pit)
    prove all_but(arrangement.aside).count_of(mixing.pit) == (if is_in_order { 1 } else { 0 })
    prove clean_pits(arrangement.order, village).size
      == arrangement.order.size - arrangement.order.count_of(mixing.pit)
  }
}

proof fn cleaning_either_way_up(order: [Pit], village: Village) {
  claim clean_pits(order.reversed(), village) == clean_pits(order, village).reversed()

  if order.last() is some(bottom) {
    above = order[..order.size - 1]
    cleaning_either_way_up(above, village)
    filter_join([bottom], above.reversed(), pit => village.mixing?.pit != pit)
  }
}

proof fn pairs_with_the_top(top: Pit, below: [Pit], village: Village) {
  claim in_order([top] + below, village)
    == in_order(below, village) + below.count(pit => village.date(pit) < village.date(top))

  if below.size > 0 { pairs_with_the_top(top, below[..below.size - 1], village) }
}

proof fn every_pair_is_right_or_wrong(order: [Pit], village: Village) {
  require order.all_distinct(pit => village.date(pit))
  claim 2 * (in_order(order, village) + out_of_order(order, village))
    == order.size * (order.size - 1)

  if order.last() is some(bottom) {
    above = order[..order.size - 1]
    every_pair_is_right_or_wrong(above, village)
  }
}

proof fn only_one_order_is_right(arrangement: Arrangement, village: Village) {
  spec order = arrangement.order
  spec truth = clean_pits(village.true_order(), village)
  spec has_the_right_pits = arrangement.aside == village.mixing?.pit
  claim if has_the_right_pits { clean_pits(order, village) == order }
  claim (order == truth) == (has_the_right_pits and is_youngest_first(order, village))

  prove every pit: Pit { order.has(pit) == (pit != arrangement.aside) }
  prove every pit: Pit { truth.has(pit) == (pit != village.mixing?.pit) }
  cleaning_keeps_the_order(village.true_order(), village)
  if has_the_right_pits {
    filter_all(order, pit => village.mixing?.pit != pit)
    permutation_filter(village.true_order(), Pit.all, pit => village.mixing?.pit != pit)
    filter_same(Pit.all, pit => village.mixing?.pit != pit, pit => pit != arrangement.aside)
    prove is_permutation(truth, all_but(arrangement.aside))
    prove is_permutation(order, truth)
    permutation_distinct(truth, all_but(arrangement.aside), pit => village.date(pit))
    if is_youngest_first(order, village) {
      permutation_sorted(order, truth, (upper, lower) => village.date(upper) > village.date(lower))
    }
  }
}

spec fn is_youngest_first(order: [Pit], village: Village) -> Bool {
  every row in 0..order.size {
    every above in 0..row { village.date(order[above]) >= village.date(order[row]) }
  }
}

proof fn cleaning_keeps_the_order(order: [Pit], village: Village) {
  require is_youngest_first(order, village)
  claim is_youngest_first(clean_pits(order, village), village)

  if order.size > 0 { cleaning_keeps_the_order(order[..order.size - 1], village) }
}
