// How the player has laid out the pits and the styles. It has no finds, so going back to an earlier
// arrangement loses none.
import ./pit { Pit, pit_count }
import ./style { Style }

// Row 0 is at the top of the chart, where the youngest pit belongs.
pub type Row = Int where 0 <= it < pit_count

pub type Arrangement {
  // Every pit but the one that's aside.
  pub readonly order: List<Pit>,
  pub readonly aside: Pit? = none,
  // The styles, from left to right.
  pub readonly columns: List<Style>,
}
  claim is_permutation(@order, all_but(@aside)) and is_permutation(@columns, Style.all)

// The pits from west to east, without the one that's aside.
pub fn all_but(aside: Pit?) -> List<Pit> {
  claim every pit: Pit { result.has(pit) == (pit != aside) }
  claim result.size == (if aside is none { 12 } else { 11 }) and result.all_distinct(pit => pit)

  Pit.all.filter(pit => pit != aside)
}

pub fn Arrangement.new() -> Arrangement {
  Arrangement { order: Pit.all.list(), columns: Style.all.list() }
}

pub fn Arrangement.row_of(self, pit: Pit) -> Row {
  require pit != @aside
  claim @order[result] == pit

  prove all_but(@aside).has(pit) and @order.has(pit)
  @order.find(pit) else panic("every other pit is in the order")
}

// Whether neither pit is aside.
pub fn Arrangement.has_rows_for(self, first: Pit, second: Pit) -> Bool {
  @aside != first and @aside != second
}

// Whether at most one row lies between two pits. A small slip is enough to reverse such a pair.
pub fn Arrangement.are_close(self, first: Pit, second: Pit) -> Bool {
  if not @has_rows_for(first, second) { return false }
  first != second and (@row_of(first) - @row_of(second)).abs() <= 2
}

// The pit has moved to the row, and the others have kept their order.
pub spec fn is_placed(before: [Pit], pit: Pit, row: Row, after: [Pit]) -> Bool {
  from = before.find(pit) else return false
  after.get(row) == pit and after.without(row) == before.without(from)
}

pub fn Arrangement.place(edit self, pit: Pit, row: Row) {
  require pit != @aside and row < @order.size
  claim is_placed(old @order, pit, row, @order)

  from = @row_of(pit)
  _ = @order.remove(from)
  @order.insert(row, pit)
}

// Each of the two pits is where the other was, and no other has moved.
pub spec fn is_swapped(before: [Pit], first: Pit, second: Pit, after: [Pit]) -> Bool {
  after
    == before.map(pit => if pit == first { second } else if pit == second { first } else { pit })
}

pub fn Arrangement.swap(edit self, first: Pit, second: Pit) {
  require @has_rows_for(first, second)
  claim is_swapped(old @order, first, second, @order)

  @order.swap(@row_of(first), @row_of(second))
}

pub fn Arrangement.flip(edit self) {
  claim @order == (old @order).reversed()

  @order.reverse()
}

// Brings back any pit that's aside, to the bottom row.
pub fn Arrangement.bring_back(edit self) {
  claim @order == with_bottom_row(old @order, old @aside) and @aside is none

  if @aside.take() is some(pit) { @order.push(pit) }
}

pub spec fn with_bottom_row(order: [Pit], pit: Pit?) -> [Pit] {
  if pit is some(bottom) { order + [bottom] } else { order }
}

pub fn Arrangement.set_aside(edit self, pit: Pit) {
  claim @order == with_bottom_row(old @order, old @aside).filter(other => other != pit)
  claim @aside == pit

  @bring_back()
  @order.retain(other => other != pit)
  @aside = pit
}

// Styles of equal rank keep the order of their table.
pub fn Arrangement.sort_columns(edit self, ranks: [Int]) {
  claim @order == old @order

  @columns = Style.all.sorted_by(style => ranks[Int(style)])
}
