import ./helpers { notebook_of, steady_change }

test "a share is out of that pit's own sample" {
  notebook = notebook_of(index => [index, 1, 0, 0, 0, 0, 0])
  expect notebook.share(:alder, :cord) == 1000 and notebook.share(:dock, :cord) == 250
  expect notebook.share(:dock, :zigzag) == 750 and notebook.share(:dock, :comb) == 0
}

test "the style that's lowest in the chart lines up on the left" {
  var notebook = notebook_of(steady_change)
  notebook.line_up_columns()
  expect notebook.arrangement.columns[..2] == [:cord, :zigzag]
  notebook.arrangement.flip()
  notebook.line_up_columns()
  expect notebook.arrangement.columns[..2] == [:zigzag, :cord]
}

test "the styles line up without the pit that's aside" {
  // Only Lark has any Comb, so that's the lowest style for as long as Lark is in the order.
  var notebook =
    notebook_of(index => if index == 11 { [0, 0, 0, 0, 0, 0, 9] } else { steady_change(index) })
  notebook.line_up_columns()
  expect notebook.arrangement.columns[0] == :comb
  notebook.arrangement.set_aside(:lark)
  notebook.line_up_columns()
  expect notebook.arrangement.columns == [:cord, :zigzag, :dotted, :wave, :lattice, :ringed, :comb]
}
