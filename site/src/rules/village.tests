test "a number always gives the same village" (number: VillageNumber) {
  expect Village(number) == Village(number)
}

test "pits are thirty to seventy years apart" (number: VillageNumber) {
  village = Village(number)
  years = village.true_order().map(pit => village.year_bc(village.date(pit)))
  for row in 1..12 { expect 30 <= years[row] - years[row - 1] <= 70 }
}

test "any pit may be the oldest" {
  oldest = List.filled_by(100, index => Village(index + 1).true_order()[11])
  expect Set.of(oldest).size == 12
}

expect village_name(1) == "Marlmere" and village_name(2) == "Ochrestead"
