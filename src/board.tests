import ./helpers { algebra_1, art, band, chem, tiny_board }

test "a teacher is booked for both halves of a double, and no longer" {
  var board = tiny_board([1])
  expect board.place(art, each(1, 2)) fails :booked(0)
  expect board.lanes[art] is none
  expect board.explain(art, :booked(chem)) == "Adams teaches CHEM in periods 2-3"
  board.place(art, each(0, 3))
}

test "a room can't be booked twice, until its section is unplaced" {
  var board = tiny_board([none, 2])
  expect board.place(art, 2) fails :booked(1)
  expect board.explain(art, :booked(band)) == "room Hall has BAND in period 3"
  board.place(algebra_1, 2)
  board.unplace(band)
  board.place(art, 2)
}

test "a double moves as one, even onto its own second half" {
  var board = tiny_board([0])
  board.place(chem, 1)
  expect board.span_of(chem) == Span { first: 1, length: 2 }
  board.place(art, 0)
}

test "a double is refused if its second half is booked, or is after the last period" {
  var board = tiny_board([none, none, 1])
  expect board.place(chem, 0) fails :booked(2)
  expect board.place(chem, 3) fails :past_end_of_day
}

test "a pinned section can't be moved or unplaced until it's unpinned" {
  var board = tiny_board([0])
  board.set_pinned(chem, true)
  expect board.place(chem, 1) fails :pinned(0)
  expect board.unplace(chem) fails :pinned(0)
  expect board.lanes[chem] == 0 and board.explain(chem, :pinned(chem)) == "CHEM is pinned"
  board.set_pinned(chem, false)
  board.place(chem, 1)
}
