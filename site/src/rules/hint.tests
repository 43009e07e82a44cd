import random
import ./helpers { marlmere_finds, notebook_of, two_camps }
import ./season { Season }
import ./style { Mix, Style }
import ./village { Village, VillageNumber }

// Samples of two styles, in which each pit has this many Cord fragments out of `size`.
fn cord_counts(size: Int, cord: [Int]) -> Notebook {
  notebook_of(index => [size - cord[index], cord[index], 0, 0, 0, 0, 0])
}

test "the hint is for the neighbors that are most alike" {
  found = least_certain(cord_counts(60, [0, 5, 10, 15, 20, 25, 30, 31, 40, 45, 50, 55]))
  expect (found.row, found.upper, found.lower) == (6, :gorse, :heron)
}

test "pits that are alike don't count unless they're neighbors" {
  var notebook = cord_counts(60, [0, 5, 10, 13, 20, 25, 30, 31, 40, 45, 50, 55])
  notebook.arrangement.place(:heron, 11)
  expect (least_certain(notebook).upper, least_certain(notebook).lower) == (:crow, :dock)
}

test "with the same steps in the mixture, small samples are less certain than large ones" {
  notebook = notebook_of(index => {
    scale = if index == 8 { 1 } else if index == 7 { 2 } else { 7 }
    [(12 - index) * scale, (index + 1) * scale, 0, 0, 0, 0, 0]
  })

  expect (least_certain(notebook).upper, least_certain(notebook).lower) == (:heron, :ivy)
  expect least_certain(notebook).pit_to_dig(notebook) == :ivy
}

test "pits that are dug out leave no doubt, however alike they are" {
  notebook = notebook_of(index => {
    if index < 2 {
      [100 - index, index, 0, 0, 0, 0, 0]
    } else {
      [60 - 5 * index, 5 * index, 0, 0, 0, 0, 0]
    }
  })

  expect least_certain(notebook).row >= 2
}

test "identical samples are a coin toss" {
  expect least_certain(notebook_of(_ => [4, 0, 0, 0, 0, 0, 0])).certainty == 0
}

// Deals the pits into camps that have two styles each. Within a camp, the mixture changes plainly
// from each pit to the next.
test "where no style links two pits, their order is in more doubt than any other" (seed: u32) {
  var rng = random.new(seed)
  var camps = [0, 1] + List.filled_by(10, _ => rng.below(3))
  var styles = List.filled_by(7, style => style)
  rng.shuffle(edit camps)
  rng.shuffle(edit styles)
  notebook = notebook_of(index => {
    camp = camps[index]
    var mix: Mix = [0; 7]
    mix[styles[2 * camp]] = 4 * camps[..index + 1].count(other => other == camp)
    mix[styles[2 * camp + 1]] = 4 * camps[index..].count(other => other == camp)
    mix
  })

  placed = gradient.estimates(notebook.finds)
  for first in 0..12 {
    for second in 0..first {
      is_coin_toss = confidence(certainty(placed[first], placed[second])) == :coin_toss
      expect is_coin_toss == (camps[first] != camps[second])
    }
  }

  found = least_certain(notebook)
  expect camps[Int(found.upper)] != camps[Int(found.lower)]
}

test "certainty is the gap between two pits, in hundredths of its standard error" {
  // The error is the root of 0.09 + 0.16, which is 0.5, and the gap is 1.506 times that.
  first = Estimate { chain: 0, position: -0.253, variance: 0.09 }
  second = Estimate { chain: 0, position: 0.5, variance: 0.16 }
  expect certainty(first, second) == 150 and certainty(second, first) == 150
}

test "when all the neighbors are equally certain, the hint is for the top two" {
  // gradient.tests works out a gap of 0.72 and variances of 0.03004, and 0.72 / √0.06007 is 2.938.
  expect least_certain(notebook_of(two_camps))
    == Hint { row: 0, upper: :alder, lower: :badger, certainty: 293 }
}

test "a real season's certainties are those of an exact analysis" {
  var notebook = notebook_of(index => marlmere_finds[index])
  for row, pit in Village(1).true_order() { notebook.arrangement.place(pit, row) }

  // These come from the same eigenvector as the values in gradient.tests. They're given to two
  // places, and a certainty is rounded down.
  exact = [125.27, 73.55, 228.0, 14.07, 482.76, 44.9, 120.2, 181.03, 240.19, 117.47, 85.94]
  placed = gradient.estimates(notebook.finds)
  line = notebook.arrangement.order.map(pit => placed[Int(pit)])
  for row, value in exact {
    found = F64(certainty(line[row], line[row + 1]))
    expect (value - 0.005).floor() <= found <= (value + 0.005).floor()
  }

  expect least_certain(notebook) == Hint { row: 3, upper: :dock, lower: :jay, certainty: 14 }
}

test "the finds of a pit that's aside make no difference to the hint" (
  aside: Pit,
  finds: List<Style>,
) {
  var notebook = notebook_of(index => marlmere_finds[index])
  notebook.arrangement.set_aside(aside)
  before = least_certain(notebook)
  notebook.record(aside, finds)
  expect least_certain(notebook) == before and before.upper != aside and before.lower != aside
}

test "the pits on either side of one that's set aside become neighbors" {
  var notebook = cord_counts(60, [0, 5, 10, 15, 20, 25, 30, 60, 31, 40, 45, 50])
  notebook.arrangement.set_aside(:heron)
  found = least_certain(notebook)
  expect (found.row, found.upper, found.lower) == (6, :gorse, :ivy)
}

test confidence {
  0   => :coin_toss
  29  => :coin_toss
  30  => :shaky
  99  => :shaky
  100 => :likely
  199 => :likely
  200 => :clear
}

// Puts the pits in the order of their estimates, as a careful player would.
fn tidy(edit season: Season) {
  placed = gradient.estimates(season.notebook.finds)
  order = Pit.all.sorted_by(pit => (placed[Int(pit)].position * 1e6).to_int_clamped())
  for row, pit in order { season.play(:place(pit, row)) }
}

// Digs each pit once and then spends eight more days, and counts the pairs that end up wrong.
fn mistakes(number: VillageNumber, follows_hint: Bool) -> Int {
  village = Village(number)
  var season = Season(village)
  for pit in Pit.all { season.play(:dig(pit)) }

  for day in 0..8 {
    tidy(edit season)
    advised = least_certain(season.notebook).pit_to_dig(season.notebook)
    season.play(:dig(if follows_hint { advised } else { Pit.all[day] }))
  }

  tidy(edit season)
  dates = season.notebook.arrangement.order.map(pit => village.date(pit))
  var wrong = 0
  for row, date in dates { wrong += dates[..row].count(above => above < date) }

  min(wrong, 66 - wrong)
}

test "following the hint makes fewer mistakes than digging evenly" {
  set_time_limit(120s)
  var with_hint = 0, evenly = 0
  for number in 1..=200 {
    with_hint += mistakes(number, true)
    evenly += mistakes(number, false)
  }

  expect with_hint * 100 < evenly * 85
}

// How often, as a percentage, the estimates put true neighbors the wrong way round when they have
// this much confidence.
fn error_rate(wanted: Confidence) -> Int {
  var pairs = 0, wrong = 0
  for number in 1..=300 {
    village = Village(number)
    digs = Pit.all.map(pit => season.Move.dig(pit))
    placed = gradient.estimates(season.replay(village, digs).notebook.finds)
    line = village.true_order().map(pit => placed[Int(pit)])
    for row in 1..12 {
      if confidence(certainty(line[row - 1], line[row])) != wanted { continue }
      pairs += 1
      if (line[row - 1].position < line[row].position) != (line[0].position < line[11].position) {
        wrong += 1
      }
    }
  }

  100 * wrong / pairs
}

test "the hint's words match how often the fragments mislead" {
  set_time_limit(120s)
  expect error_rate(:coin_toss) >= 25
  expect 5 <= error_rate(:shaky) < 25
  expect error_rate(:likely) < 5
  expect error_rate(:clear) == 0
}
