// Lays a board out like the magnet board on an office wall, with a row for each teacher and a
// column for each lane. Column 0 is the Unplaced lane, and the periods follow it.
import ./board { Board, Lane }
import ./school { SectionId, TeacherId }

pub data Cell { row: Size, column: Size }

// A double is in two cells. A teacher has more rows only to hold more unplaced sections.
pub data Row { teacher: TeacherId, cells: List<SectionId?> }

pub type Grid { pub readonly rows: List<Row>, pub readonly columns: Size }

pub fn column_of(lane: Lane) -> Size {
  if lane is some(period) { period + 1 } else { 0 }
}

pub fn lane_at(column: Size) -> Lane {
  if column == 0 { none } else { column - 1 }
}

pub fn Grid.new(board: Board) -> Grid {
  columns = board.school.periods.size + 1
  blank = List<SectionId?>.filled(columns, none)
  var by_teacher: List<List<Row>> =
    List.filled_by(board.school.teachers.size, teacher => [Row { teacher, cells: blank }])
  for id, section in board.school.sections {
    edit rows = by_teacher[section.teacher]
    if board.span_of(id) is some(span) {
      for period in span.first..=span.last() { rows[0].cells[column_of(period)] = id }
    } else {
      if rows[0].cells[0] is not none { rows.push(Row { teacher: section.teacher, cells: blank }) }
      rows[rows.size - 1].cells[0] = id
    }
  }

  Grid { rows: by_teacher.flat_map(rows => rows), columns }
}

pub fn Grid.section_at(self, cell: Cell) -> SectionId? { @rows[cell.row].cells[cell.column] }

pub fn Grid.cell_of(self, id: SectionId) -> Cell {
  for row, content in @rows {
    if content.cells.find(id) is some(column) { return Cell { row, column } }
  }

  panic("every section is on the grid")
}

pub fn Grid.first_row_of(self, teacher: TeacherId) -> Size {
  @rows.partition_point(row => row.teacher < teacher)
}

// Moves a cursor, which stops at the edges and crosses a double in one step.
pub fn Grid.step(self, from: Cell, down: Int, right: Int) -> Cell {
  to = Cell {
    row: (from.row + down).clamp(0, @rows.size - 1),
    column: (from.column + right).clamp(0, @columns - 1),
  }

  is_same_card = to != from and @section_at(to) is some(id) and @section_at(from) == id
  if is_same_card { @step(to, down, right) } else { to }
}
