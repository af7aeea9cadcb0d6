// timetable.csv, which has the first period of each section that's placed, and the scheduler's
// notes.
import csv
import unicode
import ./board { Board }
import ./school { School, SectionId }
import ./sheet { Mistake, Name, read_cells, read_rows }

data PlacementRow { section: Name, period: Name? }
PlacementRow is csv.Csv { is_saved = true }

const byte_order_mark = "\u{feff}"

// What a save keeps of the file that was read. A note is any text in an extra column.
pub type Layout {
  headings: List<Text>,
  section_column: Size,
  period_column: Size,
  // The row of each section that has a note, as it was read.
  noted_rows: Map<SectionId, List<Text>> = Map(),
  // Without its mark, a spreadsheet would garble the accents in a note.
  has_byte_order_mark: Bool = false,
}

fn Layout.new(take headings: List<Text>) -> Layout {
  names = headings.map(heading => unicode.name_key(heading))
  Layout {
    headings,
    section_column: names.find("section") else panic("the columns have been checked"),
    period_column: names.find("period") else panic("the columns have been checked"),
  }
}

// The layout of a new file.
pub fn Layout.plain() -> Layout { Layout(csv.column_names<PlacementRow>()) }

fn Layout.has_note(self, cells: [Text]) -> Bool {
  for column, cell in cells {
    if column != @section_column and column != @period_column and not cell.is_empty() {
      return true
    }
  }

  false
}

fn Layout.row_for(self, board: Board, id: SectionId) -> List<Text>? {
  // Placed or not, a section keeps each of its notes, in the same column.
  claim if @noted_rows.get(id) is some(noted) {
    result is some(row) and row.size == noted.size and every column, cell in noted {
      column == @section_column or column == @period_column or row[column] == cell
    }
  }

  if board.lanes[id] is none and not @noted_rows.has(id) { return none }
  var cells = copy @noted_rows.get(id) else List<Text>.filled(@headings.size, "")
  cells[@section_column] = board.school.sections[id].name
  cells[@period_column] = if board.lanes[id] is some(first) {
    board.school.periods[first]
  } else {
    ""
  }

  cells
}

pub data Loaded {
  board: Board,
  layout: Layout,
  // The placements that the board refused. These don't stop the load, because giving a section
  // another teacher or room often causes one, and the board is the place to mend that.
  warnings: List<Mistake> = [],
}

pub fn parse(take school: School, text: Str) -> Loaded {
  rows = read_rows<PlacementRow>(:timetable, text)
  (headings, cells) = read_cells(text)
  var layout = Layout(headings)
  layout.has_byte_order_mark = headings.size > 2 and text.starts_with(byte_order_mark)

  var board = Board.new(school), warnings = List<Mistake>(), listed = Set<SectionId>()
  for at, (line, row) in rows {
    id = board.school.section_names.position(row.section, :timetable, line)
    if not listed.add(id) {
      fail Mistake { sheet: :timetable, line, message: "\"{row.section}\" is listed twice" }
    }

    if layout.has_note(cells[at]) { layout.noted_rows[id] = cells[at] }
    period = row.period else continue
    first = board.school.period_names.position(period, :timetable, line)
    board.place(id, first) catch refusal {
      message = "{row.section} is left unplaced, as {board.explain(id, refusal)}"
      warnings.push(Mistake { sheet: :timetable, line, message })
    }
  }

  Loaded { board, layout, warnings }
}

pub fn encode(board: Board, layout: Layout) -> Text {
  var writer = csv.Writer.for_programs(',')
  writer.write_row(layout.headings)
  for id in board.school.section_ids() {
    if layout.row_for(board, id) is some(row) { writer.write_row(row) }
  }

  text = writer.take_text()
  if layout.has_byte_order_mark { byte_order_mark + text } else { text }
}
