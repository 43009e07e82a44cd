// Advice on where to dig. It's worked out from a notebook, which has only collected fragments.
import ./arrangement { all_but }
import ./gradient { Estimate }
import ./notebook { Notebook }
import ./pit { Pit }
import ./style { Style }

// The pit in `row` and the one below it, and how certain their order is.
pub data Hint { row: Int, upper: Pit, lower: Pit, certainty: Int }

pub fn least_certain(notebook: Notebook) -> Hint {
  spec rows = notebook.arrangement.order
  spec estimates = estimates_by_row(notebook)
  claim 0 <= result.row < rows.size - 1
  claim result.upper == rows[result.row] and result.lower == rows[result.row + 1]
  claim result.certainty == certainty(estimates[result.row], estimates[result.row + 1])
  claim every row in 1..rows.size {
    result.certainty <= certainty(estimates[row - 1], estimates[row])
  }

  placed = estimates_by_row(notebook)
  order = notebook.arrangement.order
  neighbors = List.filled_by(order.size - 1, row => {
    (upper, lower) = (order[row], order[row + 1])
    Hint { row, upper, lower, certainty: certainty(placed[row], placed[row + 1]) }
  })

  neighbors.min_by(pair => pair.certainty) else panic("eleven pits have neighbors")
}

spec fn samples_of(notebook: Notebook) -> [List<Style>] {
  all_but(notebook.arrangement.aside).map(pit => notebook.finds[Int(pit)])
}

// The pit that's aside is left out of the analysis, since its finds would pull on all the others.
fn estimates_by_row(notebook: Notebook) -> List<Estimate> {
  claim result.size == notebook.arrangement.order.size
  claim every row, pit in notebook.arrangement.order {
    any at, same in all_but(notebook.arrangement.aside) {
      same == pit and identical(result[row], gradient.estimates(samples_of(notebook))[at])
    }
  }

  pits = all_but(notebook.arrangement.aside)
  placed = gradient.estimates(pits.map(pit => notebook.finds[Int(pit)]))
  notebook.arrangement.order.map(pit => placed[pits.find(pit) else panic("this pit isn't aside")])
}

// How far apart two pits seem to be, in hundredths of a standard error. At 0 their order is a coin
// toss, and from about 200 it's seldom wrong.
fn certainty(first: Estimate, second: Estimate) -> Int {
  claim result >= 0
  claim if identical(first, second) { result == 0 }

  // Nothing in the finds says which side of one chain another belongs on.
  if first.chain != second.chain { return 0 }

  // Two pits that are dug out have no error left, and this keeps the division defined.
  error = max((first.variance + second.variance).sqrt(), 1e-6)
  (100.0 * (first.position - second.position).abs() / error).to_int_clamped(0, 1_000_000)
}

pub type Confidence = coin_toss | shaky | likely | clear

pub table confidence(certainty: Int) -> Confidence {
  0..=29    => :coin_toss
  30..=99   => :shaky
  100..=199 => :likely
  else      => :clear
}

// A day teaches more at the pit that has the smaller sample.
pub fn Hint.pit_to_dig(self, notebook: Notebook) -> Pit {
  claim result == @upper or result == @lower
  claim notebook.sample_size(result)
    == min(notebook.sample_size(@upper), notebook.sample_size(@lower))

  if notebook.sample_size(@lower) < notebook.sample_size(@upper) { @lower } else { @upper }
}

// Two digs that have turned up the same fragments get the same advice, whatever is still buried,
// and whatever has come from a pit that's aside.
pub proof fn rests_on_the_finds(first: Notebook, second: Notebook) {
  require identical(first.arrangement.order, second.arrangement.order)
  require every pit in first.arrangement.order {
    identical(first.finds[Int(pit)], second.finds[Int(pit)])
  }

  claim least_certain(first) == least_certain(second)

  (one, other) = (first.arrangement, second.arrangement)
  prove every pit: Pit { one.order.has(pit) == (pit != one.aside) }
  prove every pit: Pit { other.order.has(pit) == (pit != other.aside) }
  prove one.aside == other.aside
  prove identical(samples_of(first), samples_of(second))
  prove identical(estimates_by_row(first), estimates_by_row(second))
}

// The hint never calls an order settled while two neighbors have given the very same fragments.
pub proof fn twins_are_a_coin_toss(notebook: Notebook, row: Int) {
  require 1 <= row < notebook.arrangement.order.size
  require notebook.finds[Int(notebook.arrangement.order[row - 1])]
    == notebook.finds[Int(notebook.arrangement.order[row])]
  claim confidence(least_certain(notebook).certainty) == :coin_toss
}
