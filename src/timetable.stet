// timetable.csv, which has the first period of each section that's placed.
import csv
import ./board { Board }
import ./school { School, SectionId }
import ./sheet { Mistake, Name, read_rows }

data PlacementRow { section: Name, period: Name? }
PlacementRow is csv.Csv { is_saved = true }

pub data Loaded {
  board: Board,
  // The placements that the board refused. These don't stop the load, because giving a section
  // another teacher or room often causes one, and the board is the place to mend that.
  warnings: List<Mistake> = [],
}

pub fn parse(take school: School, text: Str) -> Loaded {
  var board = Board.new(school), warnings = List<Mistake>(), listed = Set<SectionId>()
  for (line, row) in read_rows<PlacementRow>(:timetable, text) {
    id = board.school.section_names.position(row.section, :timetable, line)
    if not listed.add(id) {
      fail Mistake { sheet: :timetable, line, message: "\"{row.section}\" is listed twice" }
    }

    period = row.period else continue
    first = board.school.period_names.position(period, :timetable, line)
    board.place(id, first) catch refusal {
      message = "{row.section} is left unplaced, as {board.explain(id, refusal)}"
      warnings.push(Mistake { sheet: :timetable, line, message })
    }
  }

  Loaded { board, warnings }
}

pub fn encode(board: Board) -> Text {
  var writer = csv.Writer.for_programs(',')
  writer.write_header<PlacementRow>()
  for id, section in board.school.sections {
    first = board.lanes[id] else continue
    writer.write_row([section.name, board.school.periods[first]])
  }

  writer.take_text()
}
