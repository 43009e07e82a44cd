// One season at the dig. Everything that a player can do is a Move, and goes through `play`.
import random
import ./arrangement { Arrangement, Row, is_placed, is_swapped, with_bottom_row }
import ./deposit { Deposit, fragments_in_a_pit }
import ./notebook { Notebook }
import ./pit { Pit, pit_count }
import ./style { Style }
import ./verdict { Verdict }
import ./village { Village, kind_of }

pub const season_days = 24
pub const test_days = 4
pub const surface_finds = 4
pub const finds_a_day = 6

pub type Move =
  | dig(Pit)
  | date(Pit, Pit)
  | place(Pit, Row)
  | flip
  | line_up_columns
  | publish
  | set_aside(Pit)
  | bring_back
  | swap(Pit, Pit)
  | undo

// The village and its deposits are private, so a season only gives out what the player has earned.
pub type Season {
  village: Village,
  deposits: List<Deposit>,
  pub readonly notebook: Notebook,
  // The arrangement as it was before each step that hasn't been taken back. The latest is last.
  before_steps: List<Arrangement> = [],
  pub readonly days_dug: Size = 0,
  pub readonly last_dug: Pit? = none,
  pub readonly verdict: Verdict? = none,
  pub readonly is_published: Bool = false,
}
  claim @deposits.size == pit_count
  claim every pit: Pit { @deposits[Int(pit)].inventory == @village.inventory(pit) }
  // The notebook has just the fragments that have come out of the ground.
  claim every pit in 0..pit_count { @notebook.finds[pit] == @deposits[pit].found }
  claim @days_dug + (if @verdict is none { 0 } else { test_days }) <= season_days
  // Every fragment but the 48 from the surface was paid for, at six to a day.
  claim every found in @notebook.finds { found.size % 6 == 4 }
  claim @notebook.finds.sum(found => found.size) == 48 + 6 * @days_dug
  claim if @last_dug is some(pit) { @notebook.sample_size(pit) >= 10 }
  claim if @verdict is some(verdict) {
    @village.date(verdict.older) < @village.date(verdict.younger)
  }
  // Nothing is ever aside in an ordinary village, whatever a save says.
  claim @notebook.arrangement.aside is none or @village.number >= 100_001
  claim every earlier in @before_steps { earlier.aside is none or @village.number >= 100_001 }
  // Taking back every step leads to the arrangement that the season began with.
  claim is_unarranged(@before_steps.first() else @notebook.arrangement)

spec fn is_unarranged(arrangement: Arrangement) -> Bool {
  arrangement.order == Pit.all and arrangement.columns == Style.all and arrangement.aside is none
}

// A season begins with a few fragments from the surface of each pit.
pub fn Season.new(take village: Village) -> Season {
  claim identical(result.village, village)
  claim result.days_left() == 24 and result.verdict is none and not result.is_published
  claim every pit: Pit { result.notebook.sample_size(pit) == 4 }

  // The arrangement starts the same at every village, so it gives nothing away.
  claim is_unarranged(result.notebook.arrangement) and result.before_steps.is_empty()

  deposits = Pit.all.map(pit => surveyed(village, pit))
  var notebook = Notebook([List<Style>(); pit_count])
  for index, pit in Pit.all {
    invariant every done in 0..index { notebook.finds[done] == deposits[done].found }

    notebook.record(pit, deposits[index].found)
  }

  Season { village, deposits, notebook }
}

fn surveyed(village: Village, pit: Pit) -> Deposit {
  // The village itself was invented from stream 0.
  var deposit = Deposit(village.inventory(pit), random.stream(village.number, Int(pit) + 1))
  deposit.dig(surface_finds)
  deposit
}

pub fn Season.days_left(self) -> Int {
  season_days - @days_dug - (if @verdict is none { 0 } else { test_days })
}

pub fn Season.can_dig(self, pit: Pit) -> Bool {
  claim result == allows(self, :dig(pit))

  not @is_published and @days_left() >= 1 and @notebook.sample_size(pit) < fragments_in_a_pit
}

pub fn Season.can_date(self) -> Bool {
  claim every first: Pit {
    every second: Pit {
      not are_two_in_order(@notebook.arrangement, first, second)
        or result == allows(self, :date(first, second))
    }
  }

  not @is_published and @verdict is none and @days_left() >= test_days
}

pub fn Season.can_undo(self) -> Bool {
  claim result == allows(self, :undo)

  not @is_published and not @before_steps.is_empty()
}

fn Season.can_play(self, move: Move) -> Bool {
  claim result == allows(self, move)

  if @is_published { return false }
  arranged = @notebook.arrangement
  match move {
    :dig(pit) => @can_dig(pit)
    :date(first, second) => @can_date() and first != second and arranged.has_rows_for(first, second)
    :place(pit, row) => arranged.aside != pit and row < arranged.order.size
    :set_aside(_) => @is_disturbed()
    :swap(first, second) => arranged.has_rows_for(first, second)
    :undo => @can_undo()
    :flip | :line_up_columns | :publish | :bring_back => true
  }
}

pub fn Season.is_disturbed(self) -> Bool { kind_of(@village.number) == :disturbed }

// Whether one more day of digging would leave too few for the test.
pub fn Season.is_last_chance_to_date(self) -> Bool { @can_date() and @days_left() == test_days }

// What the latest day of digging turned up.
pub fn Season.latest_finds(self) -> List<Style> {
  claim never panics

  pit = @last_dug else return []
  found = @notebook.finds[Int(pit)]
  found[found.size - finds_a_day..].list()
}

// The truth is only given out once the player's order can no longer change.
pub fn Season.revealed(self) -> read Village? {
  claim (result is none) == not @is_published
  claim if result is some(village) { identical(village, @village) }

  if @is_published { @village } else { none }
}

// The claims give their numbers as README.md does, so that a slip in a constant is refused too.
spec fn days_for(move: Move) -> Int {
  match move {
    :dig(_) => 1
    :date(_, _) => 4
    else => 0
  }
}

spec fn allows(season: Season, move: Move) -> Bool {
  if season.is_published or season.days_left() < days_for(move) { return false }
  arranged = season.notebook.arrangement
  match move {
    :dig(pit) => season.notebook.sample_size(pit) < 100
    :date(first, second) => are_two_in_order(arranged, first, second) and season.verdict is none
    :place(pit, row) => arranged.aside != pit and row < arranged.order.size
    :set_aside(_) => season.village.number >= 100_001
    :swap(first, second) => arranged.aside != first and arranged.aside != second
    :undo => season.before_steps.size > 0
    else => true
  }
}

spec fn are_two_in_order(arrangement: Arrangement, first: Pit, second: Pit) -> Bool {
  first != second and arrangement.aside != first and arrangement.aside != second
}

// Whether a move leaves the pits in the order that it should.
spec fn is_rearranged(before: Arrangement, move: Move, after: [Pit]) -> Bool {
  match move {
    :place(pit, row) => is_placed(before.order, pit, row, after)
    :flip => after == before.order.reversed()
    :set_aside(pit) =>
      after == with_bottom_row(before.order, before.aside).filter(other => other != pit)
    :bring_back => after == with_bottom_row(before.order, before.aside)
    :swap(first, second) => is_swapped(before.order, first, second, after)
    else => after == before.order
  }
}

spec fn aside_after(before: Pit?, move: Move) -> Pit? {
  match move {
    :set_aside(pit) => pit
    :bring_back => none
    else => before
  }
}

// A move that isn't allowed does nothing. Any other does what it names, and no more.
pub fn Season.play(edit self, move: Move) {
  spec is_allowed = allows(old self, move)
  spec was = old @notebook.arrangement
  claim if not is_allowed { identical(self, old self) }
  claim if is_allowed { @days_left() == old @days_left() - days_for(move) }
  claim if is_allowed and move != :undo {
    is_rearranged(was, move, @notebook.arrangement.order)
      and @notebook.arrangement.aside == aside_after(was.aside, move)
  }

  claim move is :line_up_columns | :undo or @notebook.arrangement.columns == was.columns

  // Any other move is one step if it changes the arrangement, and an undo takes back the latest.
  claim if is_allowed and move == :undo {
    old @before_steps == @before_steps + [@notebook.arrangement]
  } else if @notebook.arrangement == was {
    @before_steps == old @before_steps
  } else {
    @before_steps == old @before_steps + [was]
  }

  // A dig adds six fragments from its own pit. Nothing else touches a pit, or what it'll give next.
  claim every pit: Pit {
    if is_allowed and move == :dig(pit) {
      @notebook.sample_size(pit) == old @notebook.sample_size(pit) + 6
        and (old @notebook.finds[Int(pit)]).is_prefix_of(@notebook.finds[Int(pit)])
    } else {
      @notebook.finds[Int(pit)] == old @notebook.finds[Int(pit)]
        and identical(@deposits[Int(pit)], old @deposits[Int(pit)])
    }
  }

  claim if is_allowed and move is :dig(pit) { @last_dug == pit } else { @last_dug == old @last_dug }
  claim if is_allowed and move is :date(first, second) {
    @verdict == Verdict { older: first, younger: second }
      or @verdict == Verdict { older: second, younger: first }
  } else {
    @verdict == old @verdict
  }

  // Whatever is allowed, nobody gets a second verdict, sees the truth early, or acts on it after.
  claim identical(@village, old @village)
  claim if old @verdict is not none { @verdict == old @verdict }
  claim @is_published == (old @is_published or move == :publish)
  claim if old @is_published { identical(self, old self) }

  if not @can_play(move) { return }
  before = @notebook.arrangement
  match move {
    :dig(pit) => @dig(pit)
    :date(first, second) => @date(first, second)
    :place(pit, row) => @notebook.arrangement.place(pit, row)
    :flip => @notebook.arrangement.flip()
    :line_up_columns => @notebook.line_up_columns()
    :publish => @is_published = true
    :set_aside(pit) => @notebook.arrangement.set_aside(pit)
    :bring_back => @notebook.arrangement.bring_back()
    :swap(first, second) => @notebook.arrangement.swap(first, second)
    :undo => @undo()
  }

  if move != :undo and @notebook.arrangement != before { @before_steps.push(before) }
}

fn Season.dig(edit self, pit: Pit) {
  proved require @can_dig(pit)

  @deposits[Int(pit)].dig(finds_a_day)
  @notebook.record(pit, @deposits[Int(pit)].found)
  @days_dug += 1
  @last_dug = pit
}

fn Season.date(edit self, first: Pit, second: Pit) {
  proved require @can_date() and first != second

  @verdict = if @village.date(first) < @village.date(second) {
    Verdict { older: first, younger: second }
  } else {
    Verdict { older: second, younger: first }
  }
}

// Only the arrangement goes back, since the player can't unsee what a dig or the test showed.
fn Season.undo(edit self) {
  proved require @can_undo()

  @notebook.arrangement = @before_steps.pop() else panic("there's a step to take back")
}

// A claim can't call a method that edits, so claims play a move through this.
fn after(take season: Season, move: Move) -> Season {
  claim never panics

  season.play(move)
  season
}

spec fn after_all(start: Season, moves: [Move]) -> Season {
  last = moves.last() else return start
  after(after_all(start, moves[..moves.size - 1]), last)
}

// The moves may be any at all, since they come from a save.
pub fn replay(take village: Village, moves: [Move]) -> Season {
  claim identical(result, after_all(Season(village), moves))
  claim never panics

  // No list of moves changes the truth, or shows it without publishing.
  claim identical(result.village, village)
  claim (result.revealed() is not none) == moves.has(:publish)

  var season = Season(village)
  spec start = season
  for played, move in moves {
    invariant identical(season, after_all(start, moves[..played]))
    invariant season.is_published == moves[..played].has(:publish)

    season.play(move)
  }

  season
}

spec fn have_same_arrangement(first: Season, second: Season) -> Bool {
  (one, other) = (first.notebook.arrangement, second.notebook.arrangement)
  one.order == other.order and one.columns == other.columns and one.aside == other.aside
}

// One undo leaves no trace of a slip, however much later it comes, if no step stands after it.
pub proof fn undo_mends_a_slip(season: Season, slip: Move, later: Season) {
  require slip != :undo and not have_same_arrangement(after(season, slip), season)
  require later.before_steps == after(season, slip).before_steps and not later.is_published

  spec mended = after(later, :undo)
  claim have_same_arrangement(mended, season) and mended.before_steps == season.before_steps
}

pub proof fn only_arranging_is_a_step(season: Season, move: Move) {
  require move is :dig(_) | :date(_, _) | :publish
  claim after(season, move).before_steps == season.before_steps
}

// Nobody can look at fragments, a verdict or the truth, and then undo to get back what it cost.
pub proof fn undo_refunds_nothing(season: Season) {
  spec undone = after(season, :undo)
  claim undone.days_left() == season.days_left() and undone.verdict == season.verdict
  claim undone.notebook.finds == season.notebook.finds
  claim undone.is_published == season.is_published
}

// All that a page can read from a season before it's published, now or by undoing.
spec fn look_alike(first: Season, second: Season) -> Bool {
  identical(first.notebook, second.notebook)
    and first.before_steps == second.before_steps
    and (first.days_dug, first.last_dug, first.verdict)
      == (second.days_dug, second.last_dug, second.verdict)
    and (first.is_published, first.is_disturbed()) == (second.is_published, second.is_disturbed())
}

// Whichever pits are mixed, two disturbed villages look alike for as long as they give the same
// fragments and the same verdict. So nothing else can tell the player which pit it is.
pub proof fn nothing_else_tells(first: Season, second: Season, move: Move) {
  require look_alike(first, second)

  spec one = after(first, move)
  spec other = after(second, move)
  claim if identical(one.notebook.finds, other.notebook.finds) and one.verdict == other.verdict {
    look_alike(one, other)
  }
}

// However a season goes, the notebook never lists more of a style than the pit held.
pub proof fn nothing_is_found_twice(season: Season, pit: Pit, style: Style) {
  claim season.notebook.count(pit, style) <= season.village.inventory(pit)[Int(style)]
}

// However a season goes, it never runs over its days, and the test costs four days' fragments.
pub proof fn nothing_is_free(season: Season) {
  claim 0 <= season.days_left() <= 24
  claim season.notebook.finds.sum(found => found.size)
    <= 48 + 6 * (if season.verdict is none { 24 } else { 20 })
}
