// What sets a disturbed village apart: the uneven dates of its clean pits, and its one mixed pit.
import random { Rng }
import ./history { Decade, History, is_whole, last_decade }
import ./pit { Pit, pit_count }
import ./style { Mix, Style, style_count }

// These are all in decades.
const shortest_gap = 2
const longest_gap = 9
const shortest_span = 45
const shortest_lag = 20
const longest_lag = 30

const gap_count = pit_count - 2

// The mixed pit was filled in `date`, and half of what's in it had been lying about since
// `earlier`.
pub data Mixing { pit: Pit, date: Decade, earlier: Decade } where 20 <= date - earlier <= 30

// Eleven dates, from the oldest, that span at least 450 years. Each is 20 to 90 years from the
// next, and at least two of those gaps are 20.
pub spec fn is_uneven(dates: [Decade]) -> Bool {
  dates.size == 11 and dates[10] - dates[0] >= 45 and are_uneven(gaps_between(dates))
}

spec fn gaps_between(dates: [Decade]) -> [Int] {
  range_list(0, dates.size - 1).map(at => dates[at + 1] - dates[at])
}

spec fn are_uneven(gaps: [Int]) -> Bool {
  gaps.count_of(2) >= 2 and every gap in gaps { 2 <= gap <= 9 }
}

pub fn invent_clean_dates(edit rng: Rng) -> List<Decade> {
  claim is_uneven(result)
  claim every later in 0..result.size {
    every at in 0..later { result[later] - result[at] >= 2 }
  }

  gaps = invent_gaps(edit rng)
  var dates: List<Decade> = [rng.between(0, last_decade - gaps.sum())]
  for done, gap in gaps {
    invariant dates.size == done + 1 and dates[done] == dates[0] + gaps[..done].sum()

    dates.push(dates[done] + gap)
  }

  prove gaps_between(dates) == gaps
  dates
}

fn invent_gaps(edit rng: Rng) -> List<Int> {
  claim result.size == 10 and 45 <= result.sum() <= 60 and are_uneven(result)

  var gaps: List<Int> = [shortest_gap, shortest_gap]
  while gaps.size < gap_count {
    invariant gaps.size <= gap_count and are_uneven(gaps)
    invariant gaps.sum() + longest_gap * (gap_count - gaps.size) >= shortest_span
    invariant gaps.sum() + shortest_gap * (gap_count - gaps.size) <= last_decade

    // Whatever this gap is, those to come can still bring the span within its limits.
    to_come = gap_count - gaps.size - 1
    least = max(shortest_gap, shortest_span - gaps.sum() - longest_gap * to_come)
    most = min(longest_gap, last_decade - gaps.sum() - shortest_gap * to_come)
    gaps.push(rng.between(least, most))
  }

  rng.shuffle(edit gaps)
  gaps
}

pub fn invent_mixing(clean_dates: [Decade], edit rng: Rng) -> Mixing {
  proved require every later in 0..clean_dates.size {
    every at in 0..later { clean_dates[later] - clean_dates[at] >= 2 }
  }

  claim not clean_dates.has(result.date)

  lag = rng.between(shortest_lag, longest_lag)
  wanted: Decade = rng.between(lag, last_decade - 1)

  // No two clean pits are in neighboring decades, so if this one is taken, the next is free.
  date = if clean_dates.has(wanted) { wanted + 1 } else { wanted }
  Mixing { pit: Pit.all[rng.below(pit_count)], date, earlier: date - lag }
}

// The fifty fragments that the mixed pit has from one of its two decades.
pub fn fifty_from(history: History, decade: Decade) -> Mix {
  claim result.sum() == 50
  claim every style: Style {
    (2 * result[Int(style)] - history.popularity(style, decade)).abs() <= 1
  }

  // The odd counts take turns at being rounded down and up, which keeps the total.
  var fifty: Mix = [0; style_count], left_over = 0
  for style, jars in history.mixes[decade] {
    fifty[style] = (jars + left_over) / 2
    left_over = (jars + left_over) % 2
  }

  fifty
}

pub fn Mixing.inventory(self, history: History) -> Mix {
  claim is_whole(result)
  claim every style in 0..style_count {
    result[style] == fifty_from(history, @date)[style] + fifty_from(history, @earlier)[style]
  }

  var both = fifty_from(history, @date)
  for style, count in fifty_from(history, @earlier) { both[style] += count }

  both
}
