test "each village keeps its own moves" {
  var journal = Journal {}
  journal.record(7, :flip)
  journal.record(8, :dig(:elm))
  journal.record(7, :publish)
  expect journal.entries.map(entry => entry.village) == [7, 8]
  expect journal.moves_at(7) == [:flip, :publish] and journal.moves_at(8) == [:dig(:elm)]
  expect journal.moves_at(9).is_empty()
}

test "the village that was left longest ago is the one that's forgotten" {
  var journal = Journal {}
  for village in 1..=50 { journal.record(village, :flip) }

  journal.record(1, :flip)
  journal.record(51, :flip)
  expect journal.entries.size == 50 and journal.moves_at(2).is_empty()
  expect journal.moves_at(1).size == 2
}

test "a published village is remembered through 49 others, and forgotten at the fiftieth" {
  var journal = Journal {}
  journal.record(1, :publish)
  for village in 2..=50 { journal.record(village, :flip) }

  expect journal.moves_at(1) == [:publish]
  journal.record(51, :flip)
  expect journal.moves_at(1).is_empty()
}
