// The list of clashes, with the students of the one that's selected.
import extra/term_ui as ui
import ../app { App }
import ./status_line { list_keys }

pub fn show(edit app: App) {
  report = app.report
  columns = [
    ui.TableColumn { title: "Students", width: :fit, align: :right },
    ui.TableColumn { title: "Courses that don't fit together, and their periods" },
  ]
  ui.separator()
  app.clash_row = ui.table_list(
    "clashes",
    columns,
    report.clashes.size,
    app.clash_row,
    (row, column) => {
      clash = report.clashes[row]
      if column == 0 {
        ui.label("{clash.students.size}", align: :right)
      } else {
        ui.text(report.clash_title(clash))
      }
    },
  )

  ui.separator()
  if report.clashes.get(app.clash_row) is some(clash) {
    ui.column(height: :fixed(3), () => ui.text(report.student_names(clash)))

    // The first course has the fewest sections, so it's the likeliest to need moving.
    if ui.is_pressed(:enter) { app.select_course(clash.courses[0]) }
  } else {
    ui.label("No student has a clash.")
  }

  status_line.show(app, list_keys)
}
