import ./helpers { notebook_of }
import ./season { Season }
import ./village { Village, VillageNumber }

// Samples of two styles, in which each pit has this many Cord fragments out of `size`.
fn cord_counts(size: Int, cord: [Int]) -> Notebook {
  notebook_of(index => [size - cord[index], cord[index], 0, 0, 0, 0, 0])
}

test "the hint is for the neighbors that are most alike" {
  found = least_certain(cord_counts(60, [0, 5, 10, 15, 20, 25, 30, 31, 40, 45, 50, 55]))
  expect (found.row, found.upper, found.lower) == (6, :gorse, :heron)
}

test "pits that are alike don't count unless they're neighbors" {
  var notebook = cord_counts(60, [0, 5, 10, 13, 20, 25, 30, 31, 40, 45, 50, 55])
  notebook.place(:heron, 11)
  expect (least_certain(notebook).upper, least_certain(notebook).lower) == (:crow, :dock)
}

test "with the same steps in the mixture, small samples are less certain than large ones" {
  notebook = notebook_of(index => {
    scale = if index == 8 { 1 } else if index == 7 { 2 } else { 7 }
    [(12 - index) * scale, (index + 1) * scale, 0, 0, 0, 0, 0]
  })

  expect (least_certain(notebook).upper, least_certain(notebook).lower) == (:heron, :ivy)
  expect least_certain(notebook).pit_to_dig(notebook) == :ivy
}

test "pits that are dug out leave no doubt, however alike they are" {
  notebook = notebook_of(index => {
    if index < 2 {
      [100 - index, index, 0, 0, 0, 0, 0]
    } else {
      [60 - 5 * index, 5 * index, 0, 0, 0, 0, 0]
    }
  })

  expect least_certain(notebook).row >= 2
}

test "identical samples are a coin toss" {
  expect least_certain(notebook_of(_ => [4, 0, 0, 0, 0, 0, 0])).certainty == 0
}

// Puts the pits in the order of their estimates, as a careful player would.
fn tidy(edit season: Season) {
  placed = gradient.estimates(season.notebook.finds)
  order = Pit.all.sorted_by(pit => (placed[Int(pit)].position * 1e6).to_int_clamped())
  for row, pit in order { season.play(:place(pit, row)) }
}

// Digs each pit once and then spends eight more days, and counts the pairs that end up wrong.
fn mistakes(number: VillageNumber, follows_hint: Bool) -> Int {
  village = Village(number)
  var season = Season(village)
  for pit in Pit.all { season.play(:dig(pit)) }

  for day in 0..8 {
    tidy(edit season)
    advised = least_certain(season.notebook).pit_to_dig(season.notebook)
    season.play(:dig(if follows_hint { advised } else { Pit.all[day] }))
  }

  tidy(edit season)
  dates = season.notebook.order.map(pit => village.date(pit))
  var wrong = 0
  for row, date in dates { wrong += dates[..row].count(above => above < date) }

  min(wrong, 66 - wrong)
}

test "following the hint makes fewer mistakes than digging evenly" {
  set_time_limit(120s)
  var with_hint = 0, evenly = 0
  for number in 1..=200 {
    with_hint += mistakes(number, true)
    evenly += mistakes(number, false)
  }

  expect with_hint * 100 < evenly * 85
}

// How often, as a percentage, the estimates put true neighbors the wrong way round when they have
// this much confidence.
fn error_rate(wanted: Confidence) -> Int {
  var pairs = 0, wrong = 0
  for number in 1..=300 {
    village = Village(number)
    digs = Pit.all.map(pit => season.Move.dig(pit))
    placed = gradient.estimates(season.replay(village, digs).notebook.finds)
    line = village.true_order().map(pit => placed[Int(pit)])
    for row in 1..12 {
      if confidence(certainty(line[row - 1], line[row])) != wanted { continue }
      pairs += 1
      if (line[row - 1].position < line[row].position) != (line[0].position < line[11].position) {
        wrong += 1
      }
    }
  }

  100 * wrong / pairs
}

test "the hint's words match how often the fragments mislead" {
  set_time_limit(120s)
  expect error_rate(:coin_toss) >= 25
  expect 5 <= error_rate(:shaky) < 25
  expect error_rate(:likely) < 5
  expect error_rate(:clear) == 0
}
