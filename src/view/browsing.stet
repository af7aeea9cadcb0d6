// The board's page, while no section is in hand.
import extra/term_ui as ui
import extra/tui { Style }
import ../app { App }
import ../school { SectionId }
import ./lanes
import ./marks { Mark }
import ./status_line

const rows_per_page = 10

pub fn show(edit app: App) {
  ui.canvas((edit frame) => lanes.paint(edit frame, app.report, app.cursor))
  ui.separator()
  ui.column(height: :fixed(3), () => {
    if app.selected() is some(id) { section_details(app, id) }
  })

  status_line.show(
    app,
    "Enter move  b best  x pin  n clash  f fill  u undo  p print  Tab lists  q quit",
  )

  if ui.is_pressed(:up) or ui.is_pressed(:char('k')) { app.move_cursor(-1, 0) }
  if ui.is_pressed(:down) or ui.is_pressed(:char('j')) { app.move_cursor(1, 0) }
  if ui.is_pressed(:left) or ui.is_pressed(:char('h')) { app.move_cursor(0, -1) }
  if ui.is_pressed(:right) or ui.is_pressed(:char('l')) { app.move_cursor(0, 1) }
  if ui.is_pressed(:page_up) { app.move_cursor(-rows_per_page, 0) }
  if ui.is_pressed(:page_down) { app.move_cursor(rows_per_page, 0) }
  if ui.is_pressed(:enter) or ui.is_pressed(:char(' ')) { app.pick_up() }
  if ui.is_pressed(:char('b')) { app.send_to_best() }
  if ui.is_pressed(:char('x')) { app.toggle_pin() }
  if ui.is_pressed(:char('u')) { app.undo() }
  if ui.is_pressed(:char('f')) { app.fill() }
  if ui.is_pressed(:char('n')) { app.select_next_clashing() }
}

pub fn section_summary(app: App, id: SectionId) -> Text {
  school = app.school()
  section = school.sections[id]
  course = school.courses[section.course].name
  teacher = school.teachers[section.teacher]
  room = school.rooms[section.room].name
  "{section.name}: {course}, {teacher}, room {room}, {app.board().whereabouts(id)}"
}

fn section_details(app: App, id: SectionId) {
  report = app.report
  ui.label(section_summary(app, id), style: Style { bold: true })
  if app.board().lanes[id] is not none {
    size = "About {report.likely_sizes[id].with_noun("student")} for {app.school().seats(id).with_noun("seat")}"
    pin: Text = if Mark.pinned.is_on(report, id) { "  {Mark.pinned.caption("pinned")}" } else { "" }
    if Mark.crowded.is_on(report, id) {
      ui.label(Mark.crowded.caption(size) + pin, style: Mark.crowded.style())
    } else {
      ui.label(size + pin)
    }
  }

  if Mark.clash.is_on(report, id) {
    course = app.school().sections[id].course
    students = report.students_clashing_over(course).with_noun("student")
    sentence = "Clashes for {students}, as in {report.worst_clash_title(course)}"
    ui.label(Mark.clash.caption(sentence), style: Mark.clash.style())
  }
}
