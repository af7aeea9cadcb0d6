// timetable.csv, which has the first period of each section that's placed, and the scheduler's
// pins and notes.
import csv
import unicode
import ./board { Board }
import ./school { School, SectionId }
import ./sheet { Mistake, Name, SheetReader, WrittenRow }
import ./span { Period }

type PinCell = Text where unicode.name_key(it) is "yes" | "", "must be yes, or blank"

data PlacementRow { section: Name, period: Name?, pinned: PinCell = "" }
PlacementRow is csv.Csv { is_saved = true }

const byte_order_mark = "\u{feff}"

// What a save keeps of the file that was read. A note is any text in an extra column.
pub type Layout {
  headings: List<Text>,
  section_column: Size,
  period_column: Size,
  pin_column: Size?,
  // The row of each section that has a note, as it was read.
  noted_rows: Map<SectionId, List<Text>> = Map(),
  // Without its mark, a spreadsheet would garble the accents in a note.
  has_byte_order_mark: Bool = false,
}
  // A column that's added at the right is clear of every note.
  claim every _, noted in @noted_rows { noted.size <= @headings.size }

// The layout of a new file.
pub fn Layout.plain() -> Layout {
  Layout { headings: ["section", "period"], section_column: 0, period_column: 1, pin_column: none }
}

// The first pin adds its column, which then stays.
pub fn Layout.after_saving(self, board: Board) -> Layout {
  claim identical(result, self)
    or (@pin_column is none and identical(result, Layout {
      ..self,
      headings: @headings + ["pinned"],
      pin_column: @headings.size,
    }))

  var saved = copy self
  if @pin_column is none and board.is_pinned.has(true) {
    saved.pin_column = @headings.size
    saved.headings.push("pinned")
  }

  saved
}

fn Layout.is_extra(self, column: Size) -> Bool {
  column != @section_column and column != @period_column and @pin_column != column
}

// Keeps a section's row, if it has a note.
fn Layout.keep_notes(edit self, id: SectionId, cells: [Text]) {
  require cells.size == @headings.size

  for column, cell in cells {
    if @is_extra(column) and not cell.is_empty() {
      @noted_rows[id] = copy cells
      return
    }
  }
}

fn Layout.row_for(self, board: Board, id: SectionId) -> List<Text>? {
  // Placed or not, a section keeps each of its notes, in the same column.
  claim if @noted_rows.get(id) is some(noted) {
    result is some(row) and row.size == @headings.size and every column, cell in noted {
      column == @section_column
        or column == @period_column
        or @pin_column == column
        or row[column] == cell
    }
  }

  // Where there's a column for pins, it says whether the section is pinned.
  claim if board.is_pinned[id] { result is not none }
  claim if result is some(row) and @pin_column is some(column) {
    (row[column] == "yes") == board.is_pinned[id]
  }

  if board.lanes[id] is none and not @noted_rows.has(id) { return none }
  var cells = copy @noted_rows.get(id) else List<Text>()
  cells.grow_to(@headings.size, "")
  cells[@section_column] = board.school.sections[id].name
  cells[@period_column] = if board.lanes[id] is some(first) {
    board.school.periods[first]
  } else {
    ""
  }

  if @pin_column is some(column) {
    cells[column] = if board.is_pinned[id] { "yes" } else { "" }
  }

  cells
}

pub data Loaded {
  board: Board,
  layout: Layout,
  // The placements that the board refused. These don't stop the load, because giving a section
  // another teacher or room often causes one, and the board is the place to mend that.
  warnings: List<Mistake> = [],
}

// A row that has a period.
data Placement { id: SectionId, first: Period, is_pinned: Bool, spelling: Name, line: Int }

pub fn parse(take school: School, text: Str) -> Loaded {
  var reader = SheetReader(:timetable, text)
  rows = reader.rows_as_written<PlacementRow>(optional: ["pinned"])
  var layout = Layout {
    headings: reader.headings,
    section_column: reader.column("section"),
    period_column: reader.column("period"),
    pin_column: reader.find_column("pinned"),
    has_byte_order_mark: reader.headings.size > 2 and text.starts_with(byte_order_mark),
  }

  var placements = List<Placement>(), listed = Set<SectionId>()
  for (WrittenRow { line, cells }, row) in rows {
    id = school.section_names.position(row.section, :timetable, line)
    if not listed.add(id) {
      fail Mistake(:timetable, line, "\"{row.section}\" is listed twice")
    }

    layout.keep_notes(id, cells)

    is_pinned = unicode.name_key(row.pinned) == "yes"
    if row.period is some(period) {
      first = school.period_names.position(period, :timetable, line)
      placements.push(Placement { id, first, is_pinned, spelling: row.section, line })
    } else if is_pinned {
      fail Mistake(:timetable, line, "{row.section} is pinned, but has no period")
    }
  }

  var board = Board.new(school)
  warnings = place_all(edit board, placements)
  Loaded { board, layout, warnings }
}

// The pinned rows go first, and have to fit. Returns a warning for each other row that doesn't.
fn place_all(edit board: Board, placements: [Placement]) -> List<Mistake> {
  var warnings = List<Mistake>()
  for row in placements.sorted_by(each => not each.is_pinned) {
    board.place(row.id, row.first) catch refusal {
      reason = board.explain(row.id, refusal)
      if row.is_pinned {
        fail Mistake(
          :timetable,
          row.line,
          "{row.spelling} is pinned, but can't be placed, as {reason}",
        )
      }

      warnings.push(Mistake(:timetable, row.line, "{row.spelling} is left unplaced, as {reason}"))
    }

    if row.is_pinned { board.set_pinned(row.id, true) }
  }

  warnings
}

pub fn encode(board: Board, earlier: Layout) -> Text {
  layout = earlier.after_saving(board)
  var writer = csv.Writer.for_programs(',')
  writer.write_row(layout.headings)
  for id in board.school.section_ids() {
    if layout.row_for(board, id) is some(row) { writer.write_row(row) }
  }

  text = writer.take_text()
  if layout.has_byte_order_mark { byte_order_mark + text } else { text }
}
