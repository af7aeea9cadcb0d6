import ./model { draw_school }

test "every card in view has its whole name and its marks, whatever the room and the window" (
  seed: Int,
  seats: List<u32>,
  extra_columns: u8,
) {
  var model = draw_school(seed)
  for room, count in seats.first_items(model.seats_by_room.size) {
    model.seats_by_room[room] = Int(count) + 1
  }

  report = Report(model.board())
  grid = Grid(report.board)
  for id, class in model.classes {
    var frame = Frame.new((20 + Int(extra_columns), 3))
    paint(edit frame, report, grid.cell_of(id))
    course = report.board.school.sections[id].course
    clash_mark = if report.students_clashing_over(course) > 0 { "!" } else { "" }
    crowded_mark = if report.crowded.has(id) { "*" } else { "" }
    expect frame.text().contains("│{class.name}{clash_mark}{crowded_mark}")
  }
}
