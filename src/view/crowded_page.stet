// The list of sections that are likely to be crowded.
import extra/term_ui as ui
import extra/tui
import ../app { App }
import ../report { CrowdedCells }
import ./status_line { list_keys }

// Four gaps, the scroll bar, and a few letters of the course and the room.
const min_spare_width = 13

pub fn show(edit app: App) {
  report = app.report
  ui.separator()
  ui.with_size((width, _) => crowded_table(edit app, width))
  ui.separator()
  if report.crowded.get(app.crowded_row) is some(id) {
    ui.label("These sizes are estimates, from a trial seating of every student.")
    if ui.is_pressed(:enter) { app.select(id) }
  } else {
    ui.label("No section is likely to be crowded.")
  }

  status_line.show(app, list_keys)
}

table CrowdedColumn | title: Str | gives_way: Bool {
  section           | "Section"  | false
  course            | "Course"   | true
  when              | "When"     | false
  room              | "Room"     | true
  students          | "Students" | false
}

fn CrowdedColumn.cell(self, row: CrowdedCells) -> Str {
  match self {
    :section => row.section
    :course => row.course
    :when => row.when
    :room => row.room
    :students => row.students
  }
}

// The course and the room are cut short to fit, and then left out. The other three columns lose
// their padding with them, and are cut only if they still don't fit.
fn crowded_table(edit app: App, width: Size) {
  rows = app.report.crowded.map(id => app.report.crowded_cells(id))
  needed = CrowdedColumn.all.filter(column => not column.gives_way)
  is_roomy = needed.sum(column => column.padded_width(rows)) + min_spare_width <= width
  can_be_whole = needed.sum(column => column.widest_cell(rows)) + needed.size - 1 <= width

  shown = CrowdedColumn.all.filter(column => is_roomy or not column.gives_way)
  columns = shown.map(column => ui.TableColumn {
    title: column.title,
    width: if column.gives_way or not can_be_whole {
      :fit
    } else {
      :fixed(if is_roomy { column.padded_width(rows) } else { column.widest_cell(rows) })
    },
  })

  // A table remembers its columns' widths, so each set of columns has its own name.
  app.crowded_row = ui.table_list(
    "crowded {shown.size}",
    columns,
    rows.size,
    app.crowded_row,
    (row, at) => {
      ui.label(shown[at].cell(rows[row]) + if is_roomy { " " } else { "" })
    },
  )
}

fn CrowdedColumn.widest_cell(self, rows: [CrowdedCells]) -> Size {
  rows.map(row => tui.display_width(@cell(row))).max() else 0
}

fn CrowdedColumn.padded_width(self, rows: [CrowdedCells]) -> Size {
  max(@widest_cell(rows) + 1, @title.size)
}
