import ./helpers { marlmere_finds, notebook_of, two_camps }
import ./pit { Pit }
import ./season { Move, replay }
import ./village { Village, VillageNumber }

test "two camps of pits lie where a calculation by hand puts them" {
  // With the camps at -1 and 1, Cord lies at (48 - 12) / 60 = 0.6 and Zigzag at -0.6. So a pit lies
  // at ±0.6 × (8 - 2) / 10, and its squared deviations come to 8 × 0.24² + 2 × 0.96² = 2.304.
  for index, placed in estimates(notebook_of(two_camps).finds) {
    expect placed.position.is_near(if index % 2 == 0 { -0.36 } else { 0.36 }, 1e-9)
    expect placed.variance.is_near((2.304 + 1.0) / 100.0 * 90.0 / 99.0, 1e-9)
  }
}

test "a real season's estimates are the first axis of a correspondence analysis" {
  // These were worked out in another way, with no averaging back and forth. The table's leading
  // eigenvector came from Jacobi's method, and was scaled to a mean of 0 and a deviation of 1.
  exact = [
    (0.1608, 0.00900), (0.9704, 0.00581), (0.2271, 0.01278), (-0.7289, 0.01522), (-1.1676, 0.00469),
    (-1.0822, 0.00879), (0.6988, 0.00698), (-1.2822, 0.00369), (1.2511, 0.01056),
    (-0.7014, 0.02290), (0.4285, 0.01530), (1.1240, 0.01129),
  ]
  placed = estimates(notebook_of(index => marlmere_finds[index]).finds)
  for index, (position, variance) in exact {
    expect placed[index].position.is_near(position, 0.0002)
    expect placed[index].variance.is_near(variance, 0.00001)
  }
}

test "a pit that's dug out has no variance, and a sample of one style still has some" {
  notebook = notebook_of(index => [if index == 0 { 100 } else { 4 }, 0, 0, 0, 0, 0, 0])
  placed = estimates(notebook.finds)
  expect placed[0].variance == 0.0
  expect placed[1].variance.is_near(1.0 / 16.0 * 96.0 / 99.0, 1e-9)
}

test "any season's pits lie where an exact analysis puts them" (
  number: VillageNumber,
  dug: List<Pit>,
) {
  expect_exact(replay(Village(number), dug.map(pit => Move.dig(pit))).notebook.finds)
}

// The smallest samples are the slowest to settle.
test "so do those of the first 300 villages, before any digging" {
  for number in 1..=300 { expect_exact(replay(Village(number), []).notebook.finds) }
}

test "a chain is placed even when its pits' names run up its line and back down" {
  expect_exact([[:cord, :cord], [:cord, :wave], [:cord, :cord]])
}

fn expect_exact(finds: [List<Style>]) {
  placed = estimates(finds)

  // There's an axis of strength 1 for each chain, which gives all of its pits the same position.
  chains = Set.of(placed.map(pit => pit.chain))
  expect chains.size == exact_axes(finds).count(axis => axis.strength > 1.0 - 1e-9)

  for chain in chains {
    pits = List.filled_by(finds.size, pit => pit).filter(pit => placed[pit].chain == chain)
    axes = exact_axes(pits.map(pit => finds[pit]))

    // Where the next two axes tie, either is as good an answer.
    if axes[1].strength - axes[2].strength < 0.001 { continue }
    exact = pits.map(pit => average(finds[pit].map(style => axes[1].styles[Int(style)])))
    expect correlation(pits.map(pit => placed[pit].position), exact).abs() > 1.0 - 1e-8
  }
}

data Axis { strength: F64, styles: List<F64> }

// The eigenvectors of the table, strongest first, by Jacobi's rotations and with no averaging.
fn exact_axes(finds: [List<Style>]) -> List<Axis> {
  counts = finds.map(found => Style.all.map(style => F64(found.count(it => it == style))))
  weights = List.filled_by(7, style => max(math.sum_of(counts, row => row[style]), 1.0).sqrt())
  var table = List.filled_by(7, a => List.filled_by(7, b => {
    math.sum_of(counts, row => row[a] * row[b] / math.sum(row)) / (weights[a] * weights[b])
  }))

  var vectors = List.filled_by(7, a => List.filled_by(7, b => if a == b { 1.0 } else { 0.0 }))
  for _ in 0..10 {
    for a in 0..7 {
      for b in 0..a {
        angle = (2.0 * table[a][b]).atan2(table[a][a] - table[b][b]) / 2.0
        rotate_rows(edit table, a, b, angle)
        table = List.filled_by(7, column => table.map(row => row[column]))
        rotate_rows(edit table, a, b, angle)
        rotate_rows(edit vectors, a, b, angle)
      }
    }
  }

  var axes = List.filled_by(7, at => Axis {
    strength: table[at][at],
    styles: List.filled_by(7, style => vectors[at][style] / weights[style]),
  })

  axes.sort_with((first, second) => first.strength > second.strength)
  axes
}

fn rotate_rows(edit rows: List<List<F64>>, a: Int, b: Int, angle: F64) {
  for column in 0..7 {
    (first, second) = (rows[a][column], rows[b][column])
    rows[a][column] = angle.cos() * first + angle.sin() * second
    rows[b][column] = angle.cos() * second - angle.sin() * first
  }
}

fn average(values: [F64]) -> F64 { math.sum(values) / F64(values.size) }

fn correlation(xs: [F64], ys: [F64]) -> F64 {
  covariance(xs, ys) / (covariance(xs, xs) * covariance(ys, ys)).sqrt()
}

fn covariance(xs: [F64], ys: [F64]) -> F64 {
  average(List.filled_by(xs.size, at => xs[at] * ys[at])) - average(xs) * average(ys)
}
