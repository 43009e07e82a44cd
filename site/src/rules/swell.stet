// How near a column of bars is to rising once and falling once.
import ./notebook { Notebook, thousandths }
import ./pit { Pit }
import ./style { Style }

// No bar has a longer one both above it and below it.
spec fn has_one_peak(bars: [Int]) -> Bool {
  every below in 0..bars.size {
    every row in 0..below {
      every above in 0..row { bars[row] >= min(bars[above], bars[below]) }
    }
  }
}

spec fn is_dent(bars: [Int], row: Int) -> Bool {
  (any above in 0..row { bars[above] > bars[row] })
    and (any below in row + 1..bars.size { bars[below] > bars[row] })
}

// The tightest swell that covers the bars. Wherever it's wider than a bar, the column has a dent.
pub fn outline(bars: [Int]) -> List<Int> {
  claim result.size == bars.size and every row in 0..bars.size { result[row] >= bars[row] }
  claim has_one_peak(result)
  claim if has_one_peak(bars) { result == bars }
  claim every row in 0..bars.size { (result[row] > bars[row]) == is_dent(bars, row) }

  List.filled_by(bars.size, row => min(longest(bars[..row + 1]), longest(bars[row..])))
}

fn longest(bars: [Int]) -> Int { bars.max() else panic("there are no bars") }

pub proof fn no_swell_is_tighter(bars: [Int], swell: [Int]) {
  require swell.size == bars.size and has_one_peak(swell)
  require every row in 0..bars.size { swell[row] >= bars[row] }
  claim every row in 0..bars.size { outline(bars)[row] <= swell[row] }
}

spec fn column(notebook: Notebook, order: [Pit], style: Style) -> [Int] {
  order.map(pit => thousandths(notebook.finds[Int(pit)], style))
}

pub fn bars_of(notebook: Notebook, order: [Pit], style: Style) -> List<Int> {
  claim result == column(notebook, order, style)

  order.map(pit => notebook.share(pit, style))
}

// How much of the outlines the bars would fill with the pits in this order, as a percentage. It's
// rounded down, so it's only 100 if there's no dent at all.
pub fn smoothness(notebook: Notebook, order: [Pit]) -> Int {
  claim 0 <= result <= 100
  claim (result == 100) == every style in Style.all { has_one_peak(column(notebook, order, style)) }

  var filled = 0, whole = 0
  for done, style in Style.all {
    invariant 0 <= filled <= whole
    invariant (filled == whole)
      == every earlier in Style.all[..done] { has_one_peak(column(notebook, order, earlier)) }

    bars = bars_of(notebook, order, style)
    filled += bars.sum()
    whole += outline(bars).sum()
  }

  if whole == 0 { 100 } else { 100 * filled / whole }
}
