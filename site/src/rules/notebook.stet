// What the player knows and thinks: the fragments collected, and how the pits are arranged.
// A notebook holds nothing about what's still buried, or about the true dates.
import ./arrangement { Arrangement }
import ./pit { Pit, pit_count }
import ./style { Style }

pub type Notebook {
  // The fragments from each pit, in the order that they were found.
  pub readonly finds: [List<Style>; pit_count],
  pub arrangement: Arrangement,
}

pub fn Notebook.new(take finds: [List<Style>; pit_count]) -> Notebook {
  claim result.finds == finds

  Notebook { finds, arrangement: Arrangement() }
}

pub fn Notebook.record(edit self, pit: Pit, found: [Style]) {
  claim @finds[Int(pit)] == found and @arrangement == old @arrangement
  claim every other in 0..pit_count { other == Int(pit) or @finds[other] == old @finds[other] }

  @finds[Int(pit)] = found
}

pub fn Notebook.sample_size(self, pit: Pit) -> Size { @finds[Int(pit)].size }

pub fn Notebook.count(self, pit: Pit, style: Style) -> Size {
  @finds[Int(pit)].count(found => found == style)
}

pub spec fn thousandths(sample: [Style], style: Style) -> Int {
  claim 0 <= result <= 1000

  if sample.is_empty() { 0 } else { 1000 * sample.count_of(style) / sample.size }
}

// A style's part of a pit's sample, in thousandths.
pub fn Notebook.share(self, pit: Pit, style: Style) -> Int {
  claim result == thousandths(@finds[Int(pit)], style)

  1000 * @count(pit, style) / max(@sample_size(pit), 1)
}

// Sorts the columns so that the swells climb from the bottom left to the top right.
pub fn Notebook.line_up_columns(edit self) {
  claim @arrangement.order == old @arrangement.order and @finds == old @finds

  ranks = Style.all.map(style => -@middle_row(style))
  @arrangement.sort_columns(ranks)
}

// The average row of a style's bars, in thousandths. A style that hasn't turned up goes at the top.
fn Notebook.middle_row(self, style: Style) -> Int {
  var moment = 0, total = 0
  for row, pit in @arrangement.order {
    invariant 0 <= moment <= 12_000 * row and 0 <= total <= 1000 * row

    moment += row * @share(pit, style)
    total += @share(pit, style)
  }

  1000 * moment / max(total, 1)
}
