// Estimates where each pit lies along the change in fashion, from its fragments alone.
//
// The method is the one that archaeologists use, reciprocal averaging. A style lies at the average
// of the pits that it was found in, and a pit lies at the average of its fragments' styles. Going
// back and forth settles on one line, though nothing says which end of it is the older.
//
// Pits are in one chain if shared styles lead from each to the others. Each chain gets a line of
// its own, since averaging several together would shrink each of them to a point.
import graph { UnionFind }
import math
import ./deposit { fragments_in_a_pit }
import ./style { Style, style_count }

// Most finds settle in about a hundred rounds. They only take thousands if another line fits them
// almost as well.
const most_rounds = 20_000

// A small sample may be all of one style by luck, so its spread is taken to be at least this much.
const least_spread = 1.0

// Where each style lies.
type Line = [F64; style_count]

// The variance says how far off the position may be, because only a part of the pit has been seen.
// A position can only be compared with others in the same chain.
pub data Estimate { chain: Size?, position: F64, variance: F64 }

// Every sample has to have a fragment in it.
pub fn estimates(finds: [List<Style>]) -> List<Estimate> {
  claim every a in 0..finds.size {
    every b in 0..finds.size {
      if finds[a] == finds[b] { identical(result[a], result[b]) }
    }
  }

  chains = chains_of_styles(finds)
  lines = List.filled_by(style_count, chain => {
    settled_line(finds.filter(found => chain_of(found, chains) == chain))
  })

  styles = List.filled_by(style_count, style => lines[chains[style]][style])
  finds.map(found => estimate(chain_of(found, chains), found.map(style => styles[Int(style)])))
}

fn chain_of(found: [Style], chains: [Size]) -> Size? { chains[Int(try found.first())] }

// Gives each style the number of its chain, which is that of the chain's first style.
fn chains_of_styles(finds: [List<Style>]) -> List<Size> {
  var linked = UnionFind()
  for found in finds {
    for style in found { _ = linked.union(Int(found[0]), Int(style)) }
  }

  linked.labels(style_count)
}

fn settled_line(chain: [List<Style>]) -> Line {
  // The start is curved, since symmetrical finds would cancel an even spacing out.
  var positions = standardized(List.filled_by(chain.size, pit => (F64(pit) / 10.0).exp()))
  for _ in 0..most_rounds {
    styles = style_positions(chain, positions)
    next = standardized(chain.map(found => mean(found.map(style => styles[Int(style)]))))
    if has_settled(positions, next) { break }
    positions = next
  }

  style_positions(chain, positions)
}

fn has_settled(before: [F64], after: [F64]) -> Bool {
  for pit, position in before {
    if not position.is_near(after[pit], 1e-9) { return false }
  }

  true
}

fn style_positions(finds: [List<Style>], positions: [F64]) -> Line {
  var totals = [0.0; style_count], counts = [0; style_count]
  for pit, found in finds {
    for style in found {
      totals[Int(style)] += positions[pit]
      counts[Int(style)] += 1
    }
  }

  for style, count in counts { totals[style] /= F64(max(count, 1)) }

  totals
}

fn estimate(chain: Size?, fragments: [F64]) -> Estimate {
  size = F64(fragments.size)
  spread = (squared_deviations(fragments) + least_spread) / size

  // Fragments aren't put back, so the doubt shrinks to nothing as a pit is emptied.
  unseen = F64(fragments_in_a_pit - fragments.size) / F64(fragments_in_a_pit - 1)
  Estimate { chain, position: mean(fragments), variance: spread / size * unseen }
}

// Averaging draws the positions together, so each round stretches them out again.
fn standardized(values: [F64]) -> List<F64> {
  middle = mean(values)
  deviation = (squared_deviations(values) / F64(values.size)).sqrt()
  values.map(value => if deviation > 1e-9 { (value - middle) / deviation } else { 0.0 })
}

fn mean(values: [F64]) -> F64 { math.sum(values) / F64(values.size) }

fn squared_deviations(values: [F64]) -> F64 {
  middle = mean(values)
  math.sum_of(values, value => (value - middle) * (value - middle))
}
