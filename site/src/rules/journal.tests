test "each village keeps its own moves" {
  var journal = Journal {}
  journal.record(7, [:flip])
  journal.record(8, [:dig(:elm)])
  journal.record(7, [:publish])
  expect journal.entries.map(entry => entry.village) == [7, 8]
  expect journal.moves_at(7) == [:flip, :publish] and journal.moves_at(8) == [:dig(:elm)]
  expect journal.moves_at(9).is_empty()
}

test "the village that was left longest ago is the one that's forgotten" {
  var journal = Journal {}
  journal.record(1, [:flip])
  for village in 2..=50 { journal.record(village, [:publish]) }

  journal.record(1, [:publish])
  journal.record(51, [:publish])
  expect journal.entries.size == 50 and journal.moves_at(2).is_empty()
  expect journal.moves_at(1).size == 2
}

test "a published village is remembered through 49 others, and forgotten at the fiftieth" {
  var journal = Journal {}
  for village in 1..=50 { journal.record(village, [:publish]) }

  // Unfinished ones don't count.
  for village in 51..=150 { journal.record(village, [:flip]) }

  expect journal.moves_at(1) == [:publish] and journal.entries.size == 150
  journal.record(51, [:publish])
  expect journal.moves_at(1).is_empty() and journal.entries.size == 149
}

test "there's always another village to try, and it's undug if any is" {
  var journal = Journal {
    entries: List.filled_by(99_998, index => Entry { village: index + 1, moves: [:flip] }),
  }

  expect journal.villages_to_try(1, :ordinary) == [99_999]
  journal.record(99_999, [:flip])
  expect journal.entries.size == 99_999
  expect journal.villages_to_try(1, :ordinary).size == 99_998
    and not journal.villages_to_try(1, :ordinary).has(1)
}

test "a new disturbed village is any undug one from 100001 to 199999" {
  journal = Journal { entries: [Entry { village: 100_002, moves: [:flip] }] }
  choices = journal.villages_to_try(1, :disturbed)
  expect choices.size == 99_998 and choices[..2] == [100_001, 100_003] and choices.last() == 199_999
}
