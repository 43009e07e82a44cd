import ./helpers { marlmere_finds, notebook_of, two_camps }

test "two camps of pits lie where a calculation by hand puts them" {
  // With the camps at -1 and 1, Cord lies at (48 - 12) / 60 = 0.6 and Zigzag at -0.6. So a pit lies
  // at ±0.6 × (8 - 2) / 10, and its squared deviations come to 8 × 0.24² + 2 × 0.96² = 2.304.
  for index, placed in estimates(notebook_of(two_camps).finds) {
    expect placed.position.is_near(if index % 2 == 0 { -0.36 } else { 0.36 }, 1e-9)
    expect placed.variance.is_near((2.304 + 1.0) / 100.0 * 90.0 / 99.0, 1e-9)
  }
}

test "a real season's estimates are the first axis of a correspondence analysis" {
  // These were worked out in another way, with no averaging back and forth. The table's leading
  // eigenvector came from Jacobi's method, and was scaled to a mean of 0 and a deviation of 1.
  exact = [
    (0.1608, 0.00900), (0.9704, 0.00581), (0.2271, 0.01278), (-0.7289, 0.01522), (-1.1676, 0.00469),
    (-1.0822, 0.00879), (0.6988, 0.00698), (-1.2822, 0.00369), (1.2511, 0.01056),
    (-0.7014, 0.02290), (0.4285, 0.01530), (1.1240, 0.01129),
  ]
  placed = estimates(notebook_of(index => marlmere_finds[index]).finds)
  for index, (position, variance) in exact {
    expect placed[index].position.is_near(position, 0.0002)
    expect placed[index].variance.is_near(variance, 0.00001)
  }
}

test "a pit that's dug out has no variance, and a sample of one style still has some" {
  notebook = notebook_of(index => [if index == 0 { 100 } else { 4 }, 0, 0, 0, 0, 0, 0])
  placed = estimates(notebook.finds)
  expect placed[0].variance == 0.0
  expect placed[1].variance.is_near(1.0 / 16.0 * 96.0 / 99.0, 1e-9)
}
