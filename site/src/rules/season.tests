fn digs(pit: Pit, days: Size) -> List<Move> { List.filled(days, Move.dig(pit)) }

test "sixteen days empty a pit, and a seventeenth isn't spent" {
  season = replay(Village(1), digs(:crow, 17))
  expect season.days_left() == 8 and not season.can_dig(:crow) and season.can_dig(:dock)
  for style in Style.all {
    expect season.notebook.count(:crow, style) == Village(1).inventory(:crow)[Int(style)]
  }
}

test "digging stops when the days run out" {
  season = replay(Village(1), digs(:alder, 11) + digs(:badger, 11) + digs(:crow, 11))
  expect season.days_left() == 0 and season.notebook.sample_size(:crow) == 4 + 2 * 6
}

test "the test names the older pit, whichever is sent first" (number: village.VillageNumber) {
  order = Village(number).true_order()
  for move in [Move.date(order[3], order[4]), Move.date(order[4], order[3])] {
    season = replay(Village(number), [move])
    expect season.verdict == Verdict { older: order[4], younger: order[3] }
    expect season.days_left() == 20
  }
}

test "the test needs two pits and four days" {
  expect replay(Village(1), [:date(:elm, :elm)]).verdict is none
  early = digs(:alder, 12) + digs(:badger, 8)
  expect replay(Village(1), early + [:date(:elm, :fox)]).verdict is not none
  expect replay(Village(1), early + [:dig(:crow), :date(:elm, :fox)]).verdict is none
}

test "every fragment was paid for" (moves: List<Move>) {
  season = replay(Village(1), moves)
  expect season.notebook.finds.sum(found => found.size) == 48 + 6 * season.days_dug
}

test "what a pit gives doesn't depend on where else one has dug" {
  direct = replay(Village(1), digs(:jay, 2))
  roundabout = replay(Village(1), [:dig(:ivy), :dig(:jay), :dig(:kite), :dig(:jay)])
  expect direct.notebook.finds[Int(Pit.jay)] == roundabout.notebook.finds[Int(Pit.jay)]
}

test "a save can't add a second test, or anything after publishing" {
  fair: List<Move> = [:dig(:elm), :date(:elm, :fox), :flip]
  season = replay(Village(1), fair + [:date(:ivy, :jay), :publish, :dig(:fox), :place(:ivy, 11)])
  expect season.verdict == Verdict { older: :fox, younger: :elm } and season.days_left() == 19
  expect season.notebook.arrangement.order == Pit.all.reversed()
    and season.notebook.sample_size(:fox) == 4
}

test "a pit that comes back takes the bottom row, and it's all free" {
  moves: List<Move> = [:set_aside(:crow), :set_aside(:alder), :set_aside(:alder)]
  notebook = replay(Village(100_001), moves).notebook
  expect notebook.arrangement.aside == :alder
    and notebook.arrangement.order == [Pit.badger] + Pit.all[3..] + [Pit.crow]

  season = replay(Village(100_001), moves + [:flip, :bring_back, :bring_back])
  expect season.notebook.arrangement.aside is none and season.days_left() == 24
  expect season.notebook.arrangement.order == notebook.arrangement.order.reversed() + [Pit.alder]
}

test "a pit that's aside can be dug, but not tested or placed, and leaves no twelfth row" {
  refused: List<Move> = [:date(:elm, :fox), :date(:fox, :elm), :place(:elm, 0), :place(:fox, 11)]
  season = replay(Village(100_001), [Move.set_aside(:elm), Move.dig(:elm)] + refused)
  expect season.verdict is none and season.days_left() == 23
  expect season.notebook.sample_size(:elm) == 10
  expect season.notebook.arrangement.order == Pit.all.filter(pit => pit != :elm)
}

test "a swap moves just its two pits, for free, unless one of them is aside" {
  season = replay(Village(1), [:swap(:elm, :crow), :swap(:fox, :fox)])
  expect season.notebook.arrangement.order
    == [Pit.alder, Pit.badger, Pit.elm, Pit.dock, Pit.crow] + Pit.all[5..]
  expect season.days_left() == 24

  refused: List<Move> = [:set_aside(:elm), :swap(:elm, :crow), :swap(:fox, :elm)]
  expect replay(Village(100_001), refused).notebook.arrangement.order
    == Pit.all.filter(pit => pit != :elm)
}

test "the test goes by the mixed pit's own date" {
  // Heron is mixed. Its date is between Elm's and Crow's, and its earlier one is long before both.
  village = Village(100_001)
  expect replay(village, [:date(:heron, :elm)]).verdict == Verdict { older: :heron, younger: :elm }
  expect replay(village, [:date(:heron, :crow)]).verdict
    == Verdict { older: :crow, younger: :heron }
}

test "an ordinary village takes no notice of a save that sets pits aside" (moves: List<Move>) {
  usual = moves.filter(move => move is not :set_aside(_) | :bring_back)
  (edited, plain) = (replay(Village(99_999), moves), replay(Village(99_999), usual))
  expect edited.notebook == plain.notebook and edited.verdict == plain.verdict
}

test "undo goes past digs and the test, and gives back neither" {
  spent: List<Move> = [:dig(:elm), :date(:elm, :fox), :dig(:fox)]
  expect not replay(Village(1), spent).can_undo()

  season = replay(Village(1), [Move.flip] + spent + [Move.undo, Move.undo, Move.date(:ivy, :jay)])
  expect season.notebook == replay(Village(1), spent).notebook and not season.can_undo()
  expect season.verdict == Verdict { older: :fox, younger: :elm } and season.days_left() == 18
}

test "undo can put a tested pit aside again, and the verdict stays" {
  season = replay(Village(100_001), [:set_aside(:elm), :bring_back, :date(:heron, :elm), :undo])
  expect season.notebook.arrangement.aside == :elm and season.days_left() == 20
  expect season.verdict == Verdict { older: :heron, younger: :elm }
}

test "undo gives the columns that there were, though lining up would now give others" {
  lined_up = replay(Village(1), [:line_up_columns]).notebook.arrangement.columns
  moves = [Move.line_up_columns] + digs(:alder, 8) + digs(:lark, 8) + [Move.line_up_columns]
  expect replay(Village(1), moves).notebook.arrangement.columns != lined_up
  expect replay(Village(1), moves + [Move.undo]).notebook.arrangement.columns == lined_up
}

test "a move that changes nothing isn't a step" {
  idle: List<Move> = [:place(:fox, 5), :swap(:elm, :elm), :bring_back, :set_aside(:elm), :undo]
  expect not replay(Village(1), idle).can_undo()
  expect not replay(Village(1), idle[..4]).can_undo()
  expect not replay(Village(100_001), [:set_aside(:elm), :set_aside(:elm), :undo]).can_undo()
}

test "nothing is undone after publishing" {
  expect not replay(Village(1), [:flip, :publish]).can_undo()
  season = replay(Village(1), [:flip, :publish, :undo])
  expect season.is_published and season.notebook.arrangement.order == Pit.all.reversed()
}

test "after any moves, undo retraces each arrangement that was shown, back to the first" (
  moves: List<Move>,
) {
  var season = Season(Village(each(1, 100_001)))
  var shown = [arrangement_of(season)].list()
  for move in moves.filter(it => it != :publish) + List.filled(moves.size, Move.undo) {
    season.play(move)
    if move == :undo {
      if shown.size > 1 { _ = shown.pop() }
    } else if shown.last() != arrangement_of(season) {
      shown.push(arrangement_of(season))
    }

    expect shown.last() == arrangement_of(season) and season.can_undo() == (shown.size > 1)
  }

  expect arrangement_of(season) == (Pit.all.list(), Style.all.list(), none)
}

fn arrangement_of(season: Season) -> (List<Pit>, List<Style>, Pit?) {
  arranged = season.notebook.arrangement
  (arranged.order, arranged.columns, arranged.aside)
}
