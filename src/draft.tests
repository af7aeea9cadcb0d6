import ./helpers { art, band, chem, tiny_board }
import ./model { Class, draw_restricted_school, draw_school }

test "an empty board is filled" {
  expect fill(tiny_board([])).lanes.all(lane => lane is not none)
}

test "placed sections stay, and the others fit around them" {
  lanes = fill(tiny_board([none, 0, 1])).lanes
  expect lanes[band] == 0 and lanes[art] == 1 and lanes[chem] == 2
}

test "the sections with the fewest open places go first, and ties follow sections.csv" (seed: Int) {
  model = draw_restricted_school(seed)
  day: List<Size> = List.filled_by(model.periods, period => period)
  places =
    model.classes.map(class => day.count(first => model.is_open_to(Class { ..class, first })))
  board = model.board()
  expect fewest_open_places_first(board)
    == board.school.section_ids().sorted_by(id => (places[id], id))
}

test "where nothing is closed, the doubles go first" (seed: Int) {
  board = draw_school(seed).board()
  expect fewest_open_places_first(board)
    .map(id => (-board.school.sections[id].length, id))
    .is_sorted()
}
