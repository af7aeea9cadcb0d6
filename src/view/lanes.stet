// Paints the lanes and their cards, scrolled so that the cursor is in view.
import unicode
import extra/tui { Frame, Style }
import ../carry { Carry, Outcome }
import ../closure { is_closed_to_teacher }
import ../grid { Cell, Grid, lane_at }
import ../moves { signed }
import ../report { Report }
import ../school { School, Section, SectionId }
import ./marks { Marking, muted }

const unplaced_title = "Unplaced"
const header_rows = 2

// A longer name is cut short on the board, and shown whole below it.
const max_name_width = 20

// A lane also holds its border and the two marks after a name, and if there's room a size such as
// " 28/30".
const card_trim_width = 3

// Which part of the grid is on the screen, and how large its cells are.
data Viewport {
  teacher_width: Int,
  lane_width: Int,
  shows_sizes: Bool,
  rows: Window,
  columns: Window,
}

data Window { start: Size, end: Size }

fn window_around(focus: Size, room: Int, total: Size) -> Window {
  count = room.clamp(1, total)
  start = (focus - (count - 1) / 2).clamp(0, total - count)
  Window { start, end: start + count }
}

fn name_width(name: Str) -> Int { min(tui.display_width(name), max_name_width) }

fn widest(names: [Text]) -> Int { names.map(name => name_width(name)).max() else 0 }

fn Viewport.new(frame: Frame, report: Report, grid: Grid, focus: Cell) -> Viewport {
  school = report.board.school
  teacher_width = widest(school.teachers) + 1
  room = frame.columns - teacher_width
  card_width =
    (school.sections.map(section => name_width(section.name)).max() else 0) + card_trim_width
  size_width = school.section_ids().map(id => size_label(report, id).size).max() else 0
  title_width = max(widest(school.periods), unplaced_title.size) + 1
  lane_width = max(max(card_width, title_width), room / grid.columns)
  Viewport {
    teacher_width,
    lane_width,
    shows_sizes: lane_width >= card_width + size_width,
    rows: window_around(focus.row, frame.rows - header_rows, grid.rows.size),
    columns: window_around(focus.column, room / lane_width, grid.columns),
  }
}

// Where a lane's content starts, just after its border.
fn Viewport.x(self, column: Size) -> Int {
  @teacher_width + (column - @columns.start) * @lane_width + 1
}

fn Viewport.y(self, row: Size) -> Int { header_rows + row - @rows.start }

fn fitted(text: Str, width: Size) -> Text { unicode.pad_end(tui.truncate(text, width), width) }

pub fn paint(edit frame: Frame, report: Report, cursor: Cell) {
  grid = Grid(report.board)
  viewport = Viewport(frame, report, grid, cursor)
  selected = grid.section_at(cursor)
  paint_grid(edit frame, viewport, report, grid, selected)
  if selected is none {
    blank = empty_cell_text(viewport, report.board.school, grid, cursor)
    frame.put(viewport.x(cursor.column), viewport.y(cursor.row), blank, Style { reverse: true })
  }
}

// Paints the cards where they would be after the drop, and each lane's gain or loss above it.
pub fn paint_carrying(edit frame: Frame, report: Report, held: Carry) {
  school = report.board.school
  section = school.sections[held.section]
  grid = if held.outcome() is :allowed(previewed) {
    Grid(previewed.after)
  } else {
    Grid(report.board)
  }

  row = if held.column == 0 {
    grid.cell_of(held.section).row
  } else {
    grid.first_row_of(section.teacher)
  }

  // The sizes are those from before the move, so they're left out.
  var viewport = Viewport(frame, report, grid, Cell { row, column: held.column })
  viewport.shows_sizes = false
  paint_grid(edit frame, viewport, report, grid, none)
  for column in viewport.columns.start..viewport.columns.end {
    outcome = held.outcomes.value[column]
    style = Style { ..outcome_style(outcome), reverse: column == held.column }
    frame.put(viewport.x(column), 1, " {outcome_label(outcome)} ", style)
  }

  lanes = if held.column == 0 { 1 } else { min(section.length, viewport.columns.end - held.column) }
  card = card_face(section, "", lanes * viewport.lane_width - 1)
  frame.put(viewport.x(held.column), viewport.y(row), card, Style {
    ..outcome_style(held.outcome()),
    reverse: true,
  })
}

fn outcome_label(outcome: Outcome) -> Text {
  match outcome {
    :stays => "now"
    :allowed(previewed) if previewed.swapped.is_empty() => signed(previewed.gain)
    :allowed(previewed) => "{signed(previewed.gain)} ↔"
    :refused(_) => "no"
  }
}

pub fn outcome_style(outcome: Outcome) -> Style {
  color: tui.Color = match outcome {
    :allowed(previewed) if previewed.gain > 0 => :green
    :allowed(previewed) if previewed.gain < 0 => :red
    :stays | :allowed(_) => :cyan
    :refused(_) => :magenta
  }

  Style { color, bold: true }
}

fn paint_grid(
  edit frame: Frame,
  viewport: Viewport,
  report: Report,
  grid: Grid,
  selected: SectionId?,
) {
  paint_header(edit frame, viewport, report.board.school, grid)
  for row in viewport.rows.start..viewport.rows.end {
    paint_row(edit frame, viewport, report, grid, row, selected)
  }
}

fn paint_header(edit frame: Frame, viewport: Viewport, school: School, grid: Grid) {
  frame.put(0, 1, "─".repeat(frame.columns), muted)
  for column in viewport.columns.start..viewport.columns.end {
    x = viewport.x(column)
    frame.put(x - 1, 0, "│", muted)
    frame.put(x - 1, 1, "┼", muted)
    frame.put(x, 0, lane_title(school, column, viewport.lane_width - 1), Style { bold: true })
  }

  // Arrows point to the parts of the board that are off the screen.
  var arrows = ""
  if viewport.columns.start > 0 { arrows.add("←") }
  if viewport.rows.start > 0 { arrows.add("↑") }
  if viewport.rows.end < grid.rows.size { arrows.add("↓") }
  if viewport.columns.end < grid.columns { arrows.add("→") }
  frame.put(0, 0, tui.truncate(arrows, viewport.teacher_width), muted)
}

fn lane_title(school: School, column: Size, width: Size) -> Text {
  period = lane_at(column) else return "{unplaced_title}"
  in_full = school.period_heading(period)
  if tui.display_width(in_full) <= width { in_full } else { fitted(school.periods[period], width) }
}

fn paint_row(
  edit frame: Frame,
  viewport: Viewport,
  report: Report,
  grid: Grid,
  row: Size,
  selected: SectionId?,
) {
  school = report.board.school
  y = viewport.y(row)
  content = grid.rows[row]
  if row == grid.first_row_of(content.teacher) {
    name = school.teachers[content.teacher]
    frame.put(0, y, fitted(name, viewport.teacher_width - 1), Style { color: :cyan })
  }

  var column = viewport.columns.start
  while column < viewport.columns.end {
    x = viewport.x(column)
    frame.put(x - 1, y, "│", muted)
    id = content.cells[column] else {
      frame.put(x, y, empty_cell_text(viewport, school, grid, Cell { row, column }), muted)
      column += 1
      continue
    }

    // At the edge of the screen, only half of a double may be in view.
    lanes = content.cells[column..viewport.columns.end].count(cell => cell == id)
    card = card_of(viewport, report, id, lanes)
    style = Style { ..selection_style(school, id, selected), color: card.color }
    frame.put(x - Int(card.covers_border), y, card.text, style)
    column += lanes
  }
}

fn empty_cell_text(viewport: Viewport, school: School, grid: Grid, cell: Cell) -> Text {
  is_closed = lane_at(cell.column) is some(period)
    and is_closed_to_teacher(school, grid.rows[cell.row].teacher, period)
  (if is_closed { "░" } else { " " }).repeat(viewport.lane_width - 1)
}

data Card { text: Text, color: tui.Color, covers_border: Bool }

fn card_of(viewport: Viewport, report: Report, id: SectionId, lanes: Int) -> Card {
  section = report.board.school.sections[id]
  has_size = viewport.shows_sizes and report.board.lanes[id] is not none
  size = if has_size { size_label(report, id) } else { "" }
  width = max(lanes * viewport.lane_width - 1 - size.size, 0)
  Marking { before, after, color } = take Marking(report, id)

  // A lane keeps no room for a mark before the name, so on a full card that covers the border.
  lead = before.char_count()
  covers_border = lead > 0 and lead + tui.display_width(section.name) + after.size > width
  face = card_face(section, after, width + Int(covers_border) - lead)
  Card { text: before + face + size, color, covers_border }
}

fn size_label(report: Report, id: SectionId) -> Text {
  " {report.likely_sizes[id]}/{report.board.school.seats(id)}"
}

fn card_face(section: Section, symbols: Str, width: Size) -> Text {
  label = tui.truncate(section.name, max(width - symbols.size, 0)) + symbols
  unicode.pad_end(label, width, if section.length == 2 { '═' } else { ' ' })
}

fn selection_style(school: School, id: SectionId, selected: SectionId?) -> Style {
  sections = school.sections
  course = sections[id].course
  is_same_course = selected is some(other) and sections[other].course == course
  Style {
    reverse: selected == id,
    bold: is_same_course,
    underline: is_same_course and selected != id,
  }
}
