import ./helpers { art, band, chem, tiny_board }

test "an empty board is filled" {
  expect fill(tiny_board([])).lanes.all(lane => lane is not none)
}

test "placed sections stay, and the others fit around them" {
  lanes = fill(tiny_board([none, 0, 1])).lanes
  expect lanes[band] == 0 and lanes[art] == 1 and lanes[chem] == 2
}
