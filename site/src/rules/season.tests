fn digs(pit: Pit, days: Size) -> List<Move> { List.filled(days, Move.dig(pit)) }

test "sixteen days empty a pit, and a seventeenth isn't spent" {
  season = replay(Village(1), digs(:crow, 17))
  expect season.days_left() == 8 and not season.can_dig(:crow) and season.can_dig(:dock)
  for style in Style.all {
    expect season.notebook.count(:crow, style) == Village(1).inventory(:crow)[Int(style)]
  }
}

test "digging stops when the days run out" {
  season = replay(Village(1), digs(:alder, 11) + digs(:badger, 11) + digs(:crow, 11))
  expect season.days_left() == 0 and season.notebook.sample_size(:crow) == 4 + 2 * 6
}

test "the test names the older pit, whichever is sent first" (number: village.VillageNumber) {
  order = Village(number).true_order()
  for move in [Move.date(order[3], order[4]), Move.date(order[4], order[3])] {
    season = replay(Village(number), [move])
    expect season.verdict == Verdict { older: order[4], younger: order[3] }
    expect season.days_left() == 20
  }
}

test "the test needs two pits and four days" {
  expect replay(Village(1), [:date(:elm, :elm)]).verdict is none
  early = digs(:alder, 12) + digs(:badger, 8)
  expect replay(Village(1), early + [:date(:elm, :fox)]).verdict is not none
  expect replay(Village(1), early + [:dig(:crow), :date(:elm, :fox)]).verdict is none
}

test "every fragment was paid for" (moves: List<Move>) {
  season = replay(Village(1), moves)
  expect season.notebook.finds.sum(found => found.size) == 48 + 6 * season.days_dug
}

test "what a pit gives doesn't depend on where else one has dug" {
  direct = replay(Village(1), digs(:jay, 2))
  roundabout = replay(Village(1), [:dig(:ivy), :dig(:jay), :dig(:kite), :dig(:jay)])
  expect direct.notebook.finds[Int(Pit.jay)] == roundabout.notebook.finds[Int(Pit.jay)]
}

test "a save can't add a second test, or anything after publishing" {
  fair: List<Move> = [:dig(:elm), :date(:elm, :fox), :flip]
  season = replay(Village(1), fair + [:date(:ivy, :jay), :publish, :dig(:fox), :place(:ivy, 11)])
  expect season.verdict == Verdict { older: :fox, younger: :elm } and season.days_left() == 19
  expect season.notebook.order == Pit.all.reversed() and season.notebook.sample_size(:fox) == 4
}
