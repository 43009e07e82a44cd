// One season at the dig. Everything that a player can do is a Move, and goes through `play`.
import random
import ./deposit { Deposit, fragments_in_a_pit }
import ./notebook { Notebook, Row }
import ./pit { Pit, pit_count }
import ./style { Style }
import ./village { Village }

pub const season_days = 24
pub const test_days = 4
pub const surface_finds = 4
pub const finds_a_day = 6

pub type Move = dig(Pit) | date(Pit, Pit) | place(Pit, Row) | flip | line_up_columns | publish

// What the laboratory reported.
pub data Verdict { older: Pit, younger: Pit }

// The village and its deposits are private, so a season only gives out what the player has earned.
pub type Season {
  village: Village,
  deposits: List<Deposit>,
  pub readonly notebook: Notebook,
  pub readonly days_dug: Size = 0,
  pub readonly last_dug: Pit? = none,
  pub readonly verdict: Verdict? = none,
  pub readonly is_published: Bool = false,
}
  claim @deposits.size == pit_count
  claim every pit: Pit { @deposits[Int(pit)].inventory == @village.inventory(pit) }
  // The notebook has just the fragments that have come out of the ground.
  claim every pit in 0..pit_count { @notebook.finds[pit] == @deposits[pit].found }
  claim @days_dug + (if @verdict is none { 0 } else { test_days }) <= season_days
  claim if @verdict is some(verdict) {
    @village.date(verdict.older) < @village.date(verdict.younger)
  }

// A season begins with a few fragments from the surface of each pit.
pub fn Season.new(take village: Village) -> Season {
  claim result.days_left() == season_days and result.verdict is none and not result.is_published
  claim every pit: Pit { result.notebook.sample_size(pit) == surface_finds }

  deposits = Pit.all.map(pit => surveyed(village, pit))
  var notebook = Notebook([List<Style>(); pit_count])
  for index, pit in Pit.all {
    invariant every done in 0..index { notebook.finds[done] == deposits[done].found }

    notebook.record(pit, deposits[index].found)
  }

  Season { village, deposits, notebook }
}

fn surveyed(village: Village, pit: Pit) -> Deposit {
  // The village itself was invented from stream 0.
  var deposit = Deposit(village.inventory(pit), random.stream(village.number, Int(pit) + 1))
  deposit.dig(surface_finds)
  deposit
}

pub fn Season.days_left(self) -> Int {
  season_days - @days_dug - (if @verdict is none { 0 } else { test_days })
}

pub fn Season.can_dig(self, pit: Pit) -> Bool {
  not @is_published and @days_left() >= 1 and @notebook.sample_size(pit) < fragments_in_a_pit
}

pub fn Season.can_date(self) -> Bool {
  not @is_published and @verdict is none and @days_left() >= test_days
}

// Whether one more day of digging would leave too few for the test.
pub fn Season.is_last_chance_to_date(self) -> Bool { @can_date() and @days_left() == test_days }

// What the latest day of digging turned up.
pub fn Season.latest_finds(self) -> List<Style> {
  pit = @last_dug else return []
  found = @notebook.finds[Int(pit)]
  found[found.size - finds_a_day..].list()
}

// The truth is only given out once the player's order can no longer change.
pub fn Season.revealed(self) -> read Village? {
  claim (result is none) == not @is_published

  if @is_published { @village } else { none }
}

// A move that isn't allowed does nothing.
pub fn Season.play(edit self, move: Move) {
  claim identical(@village, old @village)
  claim if old @is_published { identical(self, old self) }
  claim if old @verdict is not none { @verdict == old @verdict }
  claim if move is not :dig(_) { @notebook.finds == old @notebook.finds }
  claim if move is not (:dig(_) | :date(_, _)) { @days_left() == old @days_left() }

  if @is_published { return }
  match move {
    :dig(pit) => @dig(pit)
    :date(first, second) => @date(first, second)
    :place(pit, row) => @notebook.place(pit, row)
    :flip => @notebook.flip()
    :line_up_columns => @notebook.line_up_columns()
    :publish => @is_published = true
  }
}

fn Season.dig(edit self, pit: Pit) {
  spec had = old @notebook.finds[Int(pit)]
  spec is_allowed = old @days_left() > 0 and had.size < fragments_in_a_pit and not old @is_published
  claim if not is_allowed { identical(self, old self) }
  claim if is_allowed { @days_left() == old @days_left() - 1 }
  claim if is_allowed {
    @notebook.sample_size(pit) == min(had.size + finds_a_day, fragments_in_a_pit)
  }

  claim @notebook.finds[Int(pit)][..had.size] == had
  claim every other: Pit {
    other == pit or @notebook.finds[Int(other)] == old @notebook.finds[Int(other)]
  }

  if not @can_dig(pit) { return }
  @deposits[Int(pit)].dig(finds_a_day)
  @notebook.record(pit, @deposits[Int(pit)].found)
  @days_dug += 1
  @last_dug = pit
}

fn Season.date(edit self, first: Pit, second: Pit) {
  spec is_allowed = old @verdict is none
    and old @days_left() >= test_days
    and first != second
    and not old @is_published
  claim if not is_allowed { identical(self, old self) }
  claim if is_allowed { @days_left() == old @days_left() - test_days }
  claim if is_allowed {
    @verdict == Verdict { older: first, younger: second }
      or @verdict == Verdict { older: second, younger: first }
  }

  if not @can_date() or first == second { return }
  @verdict = if @village.date(first) < @village.date(second) {
    Verdict { older: first, younger: second }
  } else {
    Verdict { older: second, younger: first }
  }
}

pub fn replay(take village: Village, moves: [Move]) -> Season {
  var season = Season(village)
  for move in moves { season.play(move) }

  season
}

// Whether the order has the older pit below the younger one.
pub fn Verdict.agrees_with(self, notebook: Notebook) -> Bool {
  notebook.row_of(@older) > notebook.row_of(@younger)
}

// However a season goes, the notebook never lists more of a style than the pit held.
pub proof fn nothing_is_found_twice(season: Season, pit: Pit, style: Style) {
  claim season.notebook.count(pit, style) <= season.village.inventory(pit)[Int(style)]
}
