// What the screen shows, and what each key does.
import extra/term_ui as ui
import extra/tui { Style }
import ./app { App }
import ./lanes
import ./school { SectionId }

const rows_per_page = 10
const muted = Style { dim: true }

// This runs again after every key, so the state changes only inside a handler.
pub fn show(edit app: App) {
  ui.label(app.report.headline(), style: Style { bold: true })
  board_page(edit app)
  if ui.is_pressed(:char('q')) { ui.quit() }
}

fn board_page(edit app: App) {
  ui.canvas((edit frame) => lanes.paint(edit frame, app))
  ui.separator()
  browsing(edit app)
}

fn browsing(edit app: App) {
  ui.column(height: :fixed(3), () => {
    if app.selected() is some(id) { section_details(app, id) }
  })

  ui.label("Arrows move  q quit", style: muted)

  if ui.is_pressed(:up) or ui.is_pressed(:char('k')) { app.move_cursor(-1, 0) }
  if ui.is_pressed(:down) or ui.is_pressed(:char('j')) { app.move_cursor(1, 0) }
  if ui.is_pressed(:left) or ui.is_pressed(:char('h')) { app.move_cursor(0, -1) }
  if ui.is_pressed(:right) or ui.is_pressed(:char('l')) { app.move_cursor(0, 1) }
  if ui.is_pressed(:page_up) { app.move_cursor(-rows_per_page, 0) }
  if ui.is_pressed(:page_down) { app.move_cursor(rows_per_page, 0) }
}

fn section_summary(app: App, id: SectionId) -> Text {
  school = app.school()
  section = school.sections[id]
  course = school.courses[section.course].name
  teacher = school.teachers[section.teacher]
  room = school.rooms[section.room].name
  "{section.name}: {course}, {teacher}, room {room}, {app.board().whereabouts(id)}"
}

fn section_details(app: App, id: SectionId) {
  report = app.report
  ui.label(section_summary(app, id), style: Style { bold: true })
  if app.board().lanes[id] is not none {
    size = "About {report.likely_sizes[id].with_noun("student")} for {app.school().seats(id).with_noun("seat")}"
    if report.crowded.has(id) {
      ui.label("* {size}", style: Style { color: :yellow })
    } else {
      ui.label(size)
    }
  }

  course = app.school().sections[id].course
  if report.clashes.first_where(clash => clash.courses.has(course)) is some(worst) {
    students = report.students_clashing_over(course).with_noun("student")
    ui.label("! Clashes for {students}, as in {report.clash_title(worst)}", style: Style {
      color: :red,
    })
  }
}
