import ./helpers { notebook_of, steady_change }

expect outline([1, 5, 2, 0, 3, 1]) == [1, 5, 3, 3, 3, 1]
expect outline([4, 4, 2]) == [4, 4, 2]
expect outline([]).is_empty()

test "the right order is perfectly smooth, either way up" {
  notebook = notebook_of(steady_change)
  expect smoothness(notebook, Pit.all) == 100
  expect smoothness(notebook, Pit.all.reversed()) == 100
}

test "a pit that's out of place makes a dent" {
  // Every pit is all Zigzag but Crow, so twelve full bars have thirteen bars' worth of outline.
  notebook =
    notebook_of(index => if index == 2 { [0, 5, 0, 0, 0, 0, 0] } else { [9, 0, 0, 0, 0, 0, 0] })
  expect smoothness(notebook, Pit.all) == 92
}

test "a dent of one fragment in a hundred isn't rounded away" {
  notebook =
    notebook_of(index => if index == 2 { [99, 1, 0, 0, 0, 0, 0] } else { [9, 0, 0, 0, 0, 0, 0] })
  expect smoothness(notebook, Pit.all) == 99
}
