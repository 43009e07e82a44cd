// What the player knows and thinks: the fragments collected, and the order that the pits are in.
// A notebook holds nothing about what's still buried, or about the true dates.
import ./pit { Pit, pit_count }
import ./style { Mix, Style, style_count }

// Row 0 is at the top of the chart, where the youngest pit belongs.
pub type Row = Int where 0 <= it < pit_count

pub type Notebook {
  // The fragments from each pit, in the order that they were found.
  pub readonly finds: [List<Style>; pit_count],
  // Every pit but the one that's aside.
  pub readonly order: List<Pit>,
  pub readonly aside: Pit? = none,
  // The styles, as the chart has them from left to right.
  pub readonly columns: List<Style>,
}
  claim is_permutation(@order, all_but(@aside)) and is_permutation(@columns, Style.all)

// How a notebook was laid out at some time. It has no finds, so going back to it loses none.
pub type Arrangement {
  pub readonly order: List<Pit>,
  pub readonly aside: Pit?,
  pub readonly columns: List<Style>,
}
  claim is_permutation(@order, all_but(@aside)) and is_permutation(@columns, Style.all)

// The pits from west to east, without the one that's aside.
pub fn all_but(aside: Pit?) -> List<Pit> {
  claim every pit: Pit { result.has(pit) == (pit != aside) }
  claim result.size == (if aside is none { 12 } else { 11 }) and result.all_distinct(pit => pit)

  Pit.all.filter(pit => pit != aside)
}

pub fn Notebook.new(take finds: [List<Style>; pit_count]) -> Notebook {
  claim result.finds == finds

  Notebook { finds, order: Pit.all.list(), columns: Style.all.list() }
}

pub fn Notebook.record(edit self, pit: Pit, found: [Style]) {
  claim @finds[Int(pit)] == found and @order == old @order
  claim every other in 0..pit_count { other == Int(pit) or @finds[other] == old @finds[other] }

  @finds[Int(pit)] = found
}

pub fn Notebook.arrangement(self) -> Arrangement {
  claim result.order == @order and result.aside == @aside and result.columns == @columns

  Arrangement { order: @order, aside: @aside, columns: @columns }
}

pub fn Notebook.restore(edit self, earlier: Arrangement) {
  claim @arrangement() == earlier and @finds == old @finds

  @order = earlier.order
  @aside = earlier.aside
  @columns = earlier.columns
}

pub fn Notebook.sample_size(self, pit: Pit) -> Size { @finds[Int(pit)].size }

pub fn Notebook.count(self, pit: Pit, style: Style) -> Size {
  @finds[Int(pit)].count(found => found == style)
}

pub spec fn thousandths(sample: [Style], style: Style) -> Int {
  claim 0 <= result <= 1000

  if sample.is_empty() { 0 } else { 1000 * sample.count_of(style) / sample.size }
}

// A style's part of a pit's sample, in thousandths.
pub fn Notebook.share(self, pit: Pit, style: Style) -> Int {
  claim result == thousandths(@finds[Int(pit)], style)

  1000 * @count(pit, style) / max(@sample_size(pit), 1)
}

pub fn Notebook.row_of(self, pit: Pit) -> Row {
  require pit != @aside
  claim @order[result] == pit

  prove all_but(@aside).has(pit) and @order.has(pit)
  @order.find(pit) else panic("every other pit is in the order")
}

// Whether at most one row lies between two pits. A small slip is enough to reverse such a pair.
pub fn Notebook.are_close(self, first: Pit, second: Pit) -> Bool {
  if @aside == first or @aside == second { return false }
  first != second and (@row_of(first) - @row_of(second)).abs() <= 2
}

// The pit has moved to the row, and the others have kept their order.
pub spec fn is_placed(before: [Pit], pit: Pit, row: Row, after: [Pit]) -> Bool {
  from = before.find(pit) else return false
  after.get(row) == pit and after.without(row) == before.without(from)
}

pub fn Notebook.place(edit self, pit: Pit, row: Row) {
  require pit != @aside and row < @order.size
  claim is_placed(old @order, pit, row, @order) and @finds == old @finds

  from = @row_of(pit)
  _ = @order.remove(from)
  @order.insert(row, pit)
}

// Each of the two pits is where the other was, and no other has moved.
pub spec fn is_swapped(before: [Pit], first: Pit, second: Pit, after: [Pit]) -> Bool {
  after
    == before.map(pit => if pit == first { second } else if pit == second { first } else { pit })
}

pub fn Notebook.swap(edit self, first: Pit, second: Pit) {
  require first != @aside and second != @aside
  claim is_swapped(old @order, first, second, @order) and @finds == old @finds

  @order.swap(@row_of(first), @row_of(second))
}

pub fn Notebook.flip(edit self) {
  claim @order == (old @order).reversed() and @finds == old @finds

  @order.reverse()
}

// Brings back any pit that's aside, to the bottom row.
pub fn Notebook.bring_back(edit self) {
  claim @order == with_bottom_row(old @order, old @aside) and @aside is none
  claim @finds == old @finds

  if @aside.take() is some(pit) { @order.push(pit) }
}

pub spec fn with_bottom_row(order: [Pit], pit: Pit?) -> [Pit] {
  if pit is some(bottom) { order + [bottom] } else { order }
}

pub fn Notebook.set_aside(edit self, pit: Pit) {
  claim @order == with_bottom_row(old @order, old @aside).filter(other => other != pit)
  claim @aside == pit and @finds == old @finds

  @bring_back()
  @order.retain(other => other != pit)
  @aside = pit
}

// Sorts the columns so that the swells climb from the bottom left to the top right.
pub fn Notebook.line_up_columns(edit self) {
  claim @order == old @order and @finds == old @finds

  @columns = Style.all.sorted_by(style => -@middle_row(style))
}

// The average row of a style's bars, in thousandths. A style that hasn't turned up goes at the top.
fn Notebook.middle_row(self, style: Style) -> Int {
  var moment = 0, total = 0
  for row, pit in @order {
    invariant 0 <= moment <= 12_000 * row and 0 <= total <= 1000 * row

    moment += row * @share(pit, style)
    total += @share(pit, style)
  }

  1000 * moment / max(total, 1)
}
