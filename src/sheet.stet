// Reads the CSV files in a school's folder, which people keep in a spreadsheet.
import csv
import system
import unicode

pub table Sheet | file: Str {
  periods       | "periods.csv"
  teachers      | "teachers.csv"
  rooms         | "rooms.csv"
  sections      | "sections.csv"
  requests      | "requests.csv"
  unavailable   | "unavailable.csv"
  timetable     | "timetable.csv"
}

const optional_columns: [Str] = ["length", "pinned"]

// Something that's wrong in a file, in words that the scheduler can act on.
pub data Mistake { sheet: Sheet, line: Int, message: Text }

pub fn Mistake.new(sheet: Sheet, line: Int, take message: Text) -> Mistake {
  Mistake { sheet, line, message }
}

pub Mistake is Shown {
  fn text(self) -> LogLine {
    system.unquoted_line("{@sheet.file}, line {@line}: {@message}")
  }
}

pub type Name = Text
  where is_name(it), "can't be blank, or have a line break or a control character"

fn is_name(text: Str) -> Bool {
  not text.is_blank() and not text.chars.any(char => char.is_unsafe_to_print())
}

pub fn text_of(sheet: Sheet, contents: [u8]) -> Text {
  if contents.find_invalid_utf8() is some(at) {
    line = contents[..at].count(byte => byte == '\n') + 1
    fail Mistake(sheet, line, "this isn't UTF-8, so save the file as CSV UTF-8")
  }

  contents.utf8() else panic("it has no invalid byte")
}

// Returns each row that isn't blank, with its line number. Other columns than T's are ignored.
pub fn read_rows<T: csv.Csv + Owned>(sheet: Sheet, text: Str) -> List<(Int, T)> {
  decode_rows<T>(sheet, text) catch e {
    fail match e {
      csv.ParseError(error) => Mistake(sheet, error.line, "{error.kind.message()}")
      Mistake(mistake) => mistake
    }
  }
}

// Returns the headings, and the cells of each row that `read_rows` gives, just as they're written.
pub fn read_cells(text: Str) -> (List<Text>, List<List<Text>>) {
  var reader = csv.reader(text, ','), rows = List<List<Text>>()
  headings = if next_filled_row(edit reader) { copy reader.row } else { [] }
  while next_filled_row(edit reader) { rows.push(reader.row) }
  (headings, rows)
}

fn decode_rows<T: csv.Csv + Owned>(sheet: Sheet, text: Str) -> List<(Int, T)> {
  (tidied, lines) = tidy(sheet, text, csv.column_names<T>())
  var reader = csv.named_reader(tidied, ',')
  options = csv.RecordOptions { allow_missing: optional_columns, trim_cells: true }
  var rows = List<(Int, T)>()
  while reader.next() {
    line = lines[rows.size]
    row = reader.decode<T>(options) catch e { fail Mistake(sheet, line, "{e.column}: {e.message}") }

    rows.push((line, row))
  }

  rows
}

// Returns the file without its blank rows or its other columns, since a reader of records would
// refuse some of those. It also returns the line that each row below the column names came from.
fn tidy(sheet: Sheet, text: Str, wanted: [Text]) -> (Text, List<Int>) {
  var reader = csv.reader(text, ',')
  has_header = next_filled_row(edit reader)
  names = if has_header { reader.row.map(name => unicode.name_key(name)) } else { [] }
  check_columns(sheet, if has_header { reader.line } else { 1 }, names, wanted)

  kept = wanted.filter_map(name => names.find(name))
  var writer = csv.Writer.for_programs(','), lines = List<Int>()
  writer.write_row(kept.map(column => names[column]))
  while next_filled_row(edit reader) {
    if reader.row.size != names.size {
      fail csv.ParseError { line: reader.line, kind: :wrong_cell_count }
    }

    writer.write_row(kept.map(column => reader.row[column]))
    lines.push(reader.line)
  }

  (writer.take_text(), lines)
}

fn next_filled_row(edit reader: csv.Reader) -> Bool {
  while reader.next() {
    if not reader.row.all(cell => cell.is_blank()) { return true }
  }

  false
}

fn check_columns(sheet: Sheet, line: Size, names: [Text], wanted: [Text]) {
  if wanted.any(column => names.count(name => name == column) > 1) {
    fail csv.ParseError { line, kind: :duplicate_column }
  }

  // Where the length is left out, an extra column may be the length under another name.
  has_extra_column = names.any(name => not wanted.has(name))
  for column in wanted {
    is_optional = optional_columns.has(column) and not (column == "length" and has_extra_column)
    if not names.has(column) and not is_optional {
      fail Mistake(sheet, line, "there's no column called \"{column}\"")
    }
  }
}

// The names that one sheet defines, with their positions. Case doesn't count, so that a teacher
// can't be booked twice under two spellings.
pub type Names { home: Sheet, positions: Map<Text, Size> }

pub fn Names.new(home: Sheet) -> Names { Names { home, positions: Map() } }

pub fn Names.define(edit self, name: Str, line: Int) {
  key = unicode.name_key(name)
  if @positions.has(key) { fail Mistake(@home, line, "\"{name}\" is listed twice") }

  @positions[key] = @positions.size
}

// Looks up a name that's used on this line of another sheet.
pub fn Names.position(self, name: Str, sheet: Sheet, line: Int) -> Size {
  @positions.get(unicode.name_key(name))
    else fail Mistake(sheet, line, "\"{name}\" isn't in {@home.file}")
}
