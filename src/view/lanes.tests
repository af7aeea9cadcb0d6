import ../model { draw_restricted_school, draw_school }

test "every card in view has its whole name and its marks, whatever the room and the window" (
  seed: Int,
  seats: List<u32>,
  extra_columns: u8,
) {
  var model = draw_school(seed)
  for room, count in seats.first_items(model.seats_by_room.size) {
    model.seats_by_room[room] = Int(count) + 1
  }

  report = Report(model.board())
  grid = Grid(report.board)
  for id, class in model.classes {
    var frame = Frame.new((20 + Int(extra_columns), 3))
    paint(edit frame, report, grid.cell_of(id))
    course = report.board.school.sections[id].course
    clash_mark = if report.students_clashing_over(course) > 0 { "!" } else { "" }
    crowded_mark = if report.crowded.has(id) { "*" } else { "" }
    expect frame.text().contains("│{class.name}{clash_mark}{crowded_mark}")
  }
}

test "a pin adds its mark before a card's whole name and other marks, and moves no lane" (
  seed: Int,
  extra_columns: u8,
) {
  model = draw_restricted_school(seed)
  var unpinned = copy model
  for edit class in unpinned.classes { class.is_pinned = false }
  reports = [Report(model.board()), Report(unpinned.board())]
  for id, class in model.classes {
    [shown, plain] = reports.map(report => {
      var frame = Frame.new((20 + Int(extra_columns), 3))
      paint(edit frame, report, Grid(report.board).cell_of(id))
      frame.text()
    }) else panic("there are two reports")

    label = plain
      .replace("│", " ")
      .replace("═", " ")
      .words()
      .first_where(word => word.starts_with(class.name))
    expect shown.contains(
      "{if class.is_pinned { "•" } else { "│" }}{label else panic("it's in view")}"
    )
    expect shown.lines()[..2] == plain.lines()[..2]
  }
}
