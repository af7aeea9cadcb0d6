import ./helpers { TinyPeriod, TinySection, board_of, tiny_board_after, tiny_files }
import ./model { draw_restricted_school, draw_school }
import ./school { Files }

fn load(rows: Str) -> Loaded { parse(school.parse(tiny_files()), "section,period\n{rows}") }

fn reads_back(board: Board) -> Bool {
  loaded = parse(board.school.value, encode(board, Layout.plain()))
  loaded.board.lanes == board.lanes
    and loaded.board.is_pinned == board.is_pinned
    and loaded.warnings == []
}

test "any board reads back as it was saved" (attempts: List<(TinySection, TinyPeriod)>) {
  expect reads_back(tiny_board_after(attempts))
}

test "a drawn school's board reads back as it was saved" (seed: Int) {
  expect reads_back(draw_school(seed).board())
  expect reads_back(draw_restricted_school(seed).board())
}

test "any name reads back, even with quotes, commas or spaces" (name: Name) {
  cell = "\"{name.replace("\"", "\"\"")}\""
  periods = "period\n{cell}"
  sections = "section,course,teacher,room\n{cell},Art,Chen,Lab"
  expect reads_back(board_of(Files { ..tiny_files(), periods, sections }, [0]))
}

test "a section with no row or no period is unplaced" {
  expect load("band,4\nART,\n").board.lanes == [none, 3, none, none, none]
}

test "a file can't book a room twice, or split a double" {
  loaded = load("ART,2\nBAND,2\nCHEM,4")
  expect loaded.board.lanes == [none, none, 1, none, none]
  expect loaded.warnings.map(warning => "{warning}") == [
    "timetable.csv, line 3: BAND is left unplaced, as room Hall has ART in period 2",
    "timetable.csv, line 4: CHEM is left unplaced, as a double period can't start in the last period",
  ]
}

test "an unknown or repeated name stops the load, so that a renaming can't wipe the timetable" {
  expect load("BAND,1\n{each("JAZZ,1", "ART,9", "band,2")}") fails Mistake { line: 3, .. }
}

fn saved_again(text: Str) -> Text {
  loaded = parse(school.parse(tiny_files()), text)
  encode(loaded.board, loaded.layout)
}

test "notes keep to their sections past blank rows, line breaks and other spellings" {
  expect saved_again(",\nperiod,,section\n \n4,\"a\n\nb\", art\n,,\n,,ALG-1\n4, ,chem\n,c,BAND")
    == "period,,section\r\n, ,CHEM\r\n,c,BAND\r\n4,\"a\n\nb\",ART\r\n"
}

test "a file with extra columns keeps its byte-order mark" {
  marked = "\u{feff}note,section,period\r\nFrançais,ART,1\r\n"
  expect saved_again(marked) == marked
  expect saved_again("\u{feff}section,period\nART,1") == "section,period\r\nART,1\r\n"
}

test "the pinned column keeps its place and its heading, and isn't a note" {
  expect saved_again("section, PINNED ,period,note\nART, Yes ,1,\nBAND, ,,\nCHEM,\u{a0},3,yes")
    == "section, PINNED ,period,note\r\nCHEM,,3,yes\r\nART,yes,1,\r\n"
}

fn mistake_in(text: Str) -> Text {
  _ = saved_again(text) catch e { return "{e}" }
  "none"
}

test "a second pinned column is a mistake" {
  expect mistake_in("\npinned,section,period, Pinned")
    == "timetable.csv, line 2: two columns have the same name"
}

test "pinned rows are placed in the file's order, and a pinned double has to fit in the day" {
  expect mistake_in("section,period,pinned\nART,2,yes\nCHEM,1,yes")
    .ends_with("line 3: CHEM is pinned, but can't be placed, as Adams teaches ART in period 2")
  expect mistake_in("section,period,pinned\nCHEM,4,yes").ends_with("can't start in the last period")
}
