test "a number always gives the same village" (number: VillageNumber) {
  expect Village(number) == Village(number)
}

type OrdinaryNumber = Int where 1 <= it <= 99_999
type DisturbedNumber = Int where 100_001 <= it <= 199_999

test "an ordinary village's pits are thirty to seventy years apart" (number: OrdinaryNumber) {
  village = Village(number)
  years = village.true_order().map(pit => village.year_bc(village.date(pit)))
  for row in 1..12 { expect 30 <= years[row] - years[row - 1] <= 70 }
}

test "any pit may be the oldest" {
  oldest = List.filled_by(100, index => Village(index + 1).true_order()[11])
  expect Set.of(oldest).size == 12
}

fn mixing_of(village: Village) -> Mixing { village.mixing else panic("no pit is mixed") }

test "a disturbed village's clean pits are unevenly dated" (number: DisturbedNumber) {
  village = Village(number)
  clean = village.true_order().filter(pit => not village.is_mixed(pit))
  years = clean.map(pit => village.year_bc(village.date(pit)))
  gaps = List.filled_by(10, row => years[row + 1] - years[row])
  expect years.size == 11 and gaps.sum() >= 450
  expect gaps.all(gap => 20 <= gap <= 90) and gaps.count(gap => gap == 20) >= 2
}

test "the mixed pit has a date of its own, and fifty fragments from each of two" (
  number: DisturbedNumber,
) {
  village = Village(number)
  Mixing { pit, date, earlier } = mixing_of(village)
  expect Pit.all.filter(other => village.date(other) == date) == [pit]
  expect 200 <= village.year_bc(earlier) - village.year_bc(date) <= 300

  (late, early) = (fifty_from(village.history, date), fifty_from(village.history, earlier))
  expect late.sum() == 50 and early.sum() == 50
  for at, style in Style.all {
    expect (2 * late[at] - village.history.popularity(style, date)).abs() <= 1
    expect (2 * early[at] - village.history.popularity(style, earlier)).abs() <= 1
    expect village.inventory(pit)[at] == late[at] + early[at]
  }
}

// Any pattern would let a player name the mixed pit without digging.
test "every pit is about as likely to be mixed, whichever was in the village before" {
  set_time_limit(120s)
  mixed = List.filled_by(1201, index => Int(mixing_of(Village(100_001 + index)).pit))
  steps = List.filled_by(1200, index => (mixed[index + 1] - mixed[index]).floor_mod(12))
  for value in 0..12 {
    expect 70 <= mixed.count(it => it == value) <= 130
      and 70 <= steps.count(it => it == value) <= 130
  }
}

test "any clean pit may be the oldest, and each disturbed village has its own fashions" {
  villages = List.filled_by(100, index => Village(100_001 + index))
  expect Set.of(villages.map(village => village.true_order()[11])).size == 12
  expect Set.of(villages.map(village => village.history.mixes) + [Village(1).history.mixes]).size
    == 101
}

expect village_name(1) == "Marlmere" and village_name(2) == "Ochrestead"
