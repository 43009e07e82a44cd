// How near a column of bars is to rising once and falling once.
import ./notebook { Notebook }
import ./pit { Pit }
import ./style { Style }

// No bar has a longer one both above it and below it.
spec fn has_one_peak(bars: [Int]) -> Bool {
  every below in 0..bars.size {
    every row in 0..below {
      every above in 0..row { bars[row] >= min(bars[above], bars[below]) }
    }
  }
}

// The tightest swell that covers the bars. Wherever it's wider than a bar, the column has a dent.
pub fn outline(bars: [Int]) -> List<Int> {
  claim result.size == bars.size and every row in 0..bars.size { result[row] >= bars[row] }
  claim has_one_peak(result)
  claim if has_one_peak(bars) { result == bars }

  List.filled_by(bars.size, row => min(longest(bars[..row + 1]), longest(bars[row..])))
}

fn longest(bars: [Int]) -> Int { bars.max() else panic("there are no bars") }

pub fn bars_of(notebook: Notebook, order: [Pit], style: Style) -> List<Int> {
  order.map(pit => notebook.share(pit, style))
}

// How much of the outlines the bars would fill with the pits in this order, as a percentage. It's
// rounded down, so it's only 100 if there's no dent at all.
pub fn smoothness(notebook: Notebook, order: [Pit]) -> Int {
  var filled = 0, whole = 0
  for style in Style.all {
    bars = bars_of(notebook, order, style)
    filled += bars.sum()
    whole += outline(bars).sum()
  }

  if whole == 0 { 100 } else { 100 * filled / whole }
}
