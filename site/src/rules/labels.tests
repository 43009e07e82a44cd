import ./village { VillageNumber }

test spread {
  [40, 30, 20]     => [40, 30, 20]
  [50, 30, 29, 28] => [50, 32, 29, 26]
  [60, 59, 0, 0]   => [58, 55, 4, 1]
}

test "every date has its label, which only moves in a disturbed village" (number: VillageNumber) {
  village = Village(number)
  placed = labels(village)
  for pit in Pit.all {
    var dates: List<Decade> = [village.date(pit)]
    if village.mixing is some(mixing) and mixing.pit == pit { dates.push(mixing.earlier) }
    expect placed.filter(label => label.pit == pit).map(label => label.date) == dates
  }

  for at in 1..placed.size { expect placed[at - 1].date >= placed[at].date }

  expect village.mixing is not none or placed.all(label => label.level == label.date)
}
