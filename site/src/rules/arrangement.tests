test "a pit that's placed leaves the others in order" (pit: Pit, row: Row) {
  var arranged = Arrangement()
  arranged.place(pit, row)
  expect arranged.row_of(pit) == row
  expect arranged.order.filter(it => it != pit) == Pit.all.filter(it => it != pit)
}

test "a pit that's aside is close to no other, and doesn't lie between two" {
  var arranged = Arrangement()
  expect not arranged.are_close(:alder, :dock)
  arranged.set_aside(:badger)
  expect arranged.are_close(:alder, :dock)
  expect Pit.all.all(
    pit => not arranged.are_close(pit, :badger) and not arranged.are_close(:badger, pit)
  )
}
