// Where the reveal writes the pits' names on its time line, so that no two overlap.
import ./history { Decade }
import ./pit { Pit }
import ./village { Village }

// A name takes up this many decades of the time line, and would stick out beyond these two levels.
const name_height = 3
const lowest = 1
const highest = 58

// A name is written at its `level`, which is its date unless it needs more room.
pub data Label { pit: Pit, date: Decade, level: Decade }

// From the youngest date to the oldest. The mixed pit has a label for each of its two.
pub fn labels(village: Village) -> List<Label> {
  claim result.size == (if village.mixing is none { 12 } else { 13 })
  claim every at in 1..result.size { result[at - 1].level - result[at].level >= 3 }
  claim every label in result { 1 <= label.level <= 58 }

  var dated = village.true_order().map(pit => (pit, village.date(pit)))
  if village.mixing is some(mixing) { dated.push((mixing.pit, mixing.earlier)) }
  dated.sort_by(((_, date)) => -date)

  levels = spread(dated.map(((_, date)) => date))
  List.filled_by(dated.size, at => Label { pit: dated[at].0, date: dated[at].1, level: levels[at] })
}

// Each date would put the first name at some level, if those between were packed tight. A name goes
// halfway between what the dates above it and those below it ask for, so a crowd spreads both ways.
fn spread(dates: [Decade]) -> List<Decade> {
  require dates.size <= 13
  claim result.size == dates.size and every level in result { 1 <= level <= 58 }
  claim every at in 1..result.size { result[at - 1] - result[at] >= 3 }

  tops = List.filled_by(dates.size, at => dates[at] + name_height * at)
  List.filled_by(dates.size, at => {
    above = tops[..at + 1].min() else panic("a date is among those down to it")
    below = tops[at..].max() else panic("a date is among those from it on")
    top = ((above + below) / 2).clamp(lowest + name_height * (dates.size - 1), highest)
    Decade(top - name_height * at)
  })
}
