// Marks an order against the true dates. Counting pairs means that one stray pit costs only as much
// as it has strayed, though it shifts every pit that it passes.
import ./pit { Pit, pit_count }
import ./village { Village }

pub const pair_count = pit_count * (pit_count - 1) / 2

// How many pairs of pits have the older one above the younger.
pub fn wrong_pairs(order: [Pit], village: Village) -> Int {
  claim result >= 0
  claim (result == 0) == every row in 0..order.size {
    every above in 0..row { village.date(order[above]) >= village.date(order[row]) }
  }

  var wrong = 0
  for row, pit in order {
    wrong += order[..row].count(above => village.date(above) < village.date(pit))
  }

  wrong
}

pub type Grade = flawless | close | fair | muddled | upside_down

pub table grade(wrong: Int) -> Grade {
  0       => :flawless
  1..=3   => :close
  4..=12  => :fair
  13..=53 => :muddled
  else    => :upside_down
}
