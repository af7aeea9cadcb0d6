// Reads the CSV files in a school's folder, which people keep in a spreadsheet.
import csv
import system
import unicode

pub table Sheet | file: Str {
  periods       | "periods.csv"
  teachers      | "teachers.csv"
  rooms         | "rooms.csv"
  sections      | "sections.csv"
  requests      | "requests.csv"
  unavailable   | "unavailable.csv"
  timetable     | "timetable.csv"
}

// Something that's wrong in a file, in words that the scheduler can act on.
pub data Mistake { sheet: Sheet, line: Int, message: Text }

pub fn Mistake.new(sheet: Sheet, line: Int, take message: Text) -> Mistake {
  Mistake { sheet, line, message }
}

pub Mistake is Shown {
  fn text(self) -> LogLine {
    system.unquoted_line("{@sheet.file}, line {@line}: {@message}")
  }
}

pub type Name = Text
  where is_name(it), "can't be blank, or have a line break or a control character"

fn is_name(text: Str) -> Bool {
  not text.is_blank() and not text.chars.any(char => char.is_unsafe_to_print())
}

pub fn text_of(sheet: Sheet, contents: [u8]) -> Text {
  if contents.find_invalid_utf8() is some(at) {
    line = contents[..at].count(byte => byte == '\n') + 1
    fail Mistake(sheet, line, "this isn't UTF-8, so save the file as CSV UTF-8")
  }

  contents.utf8() else panic("it has no invalid byte")
}

// Returns each row that isn't blank, with its line number. Other columns than T's are ignored.
pub fn read_rows<T: csv.Csv + Owned>(sheet: Sheet, text: Str) -> List<(Int, T)> {
  var reader = SheetReader(sheet, text)
  reader.rows<T>(optional: [])
}

// A file whose headings have been read, for a caller that needs them as well as the rows.
pub type SheetReader {
  sheet: Sheet,
  source: csv.Reader,
  pub readonly headings: List<Text>,
  // The headings, without regard to case or spaces.
  column_names: List<Text>,
  heading_line: Int,
}

pub fn SheetReader.new(sheet: Sheet, text: Str) -> SheetReader {
  var source = csv.reader(text, ',')
  has_headings = next_filled_row(sheet, edit source)
  headings = if has_headings { copy source.row } else { [] }
  column_names = headings.map(heading => unicode.name_key(heading))
  heading_line = if has_headings { source.line } else { 1 }
  SheetReader { sheet, source, headings, column_names, heading_line }
}

pub fn SheetReader.find_column(self, name: Str) -> Size? {
  @column_names.find_where(found => found == name)
}

pub fn SheetReader.column(self, name: Str) -> Size {
  @find_column(name) else fail Mistake(@sheet, @heading_line, "there's no column called \"{name}\"")
}

pub fn SheetReader.has_extra_column<T: csv.Csv>(self) -> Bool {
  wanted = csv.column_names<T>()
  @column_names.any(name => not wanted.has(name))
}

// Like `read_rows`, but the file may lack the columns in `optional`.
pub fn SheetReader.rows<T: csv.Csv + Owned>(edit self, optional: [Str]) -> List<(Int, T)> {
  @decode<T, Int>(optional, source => source.line)
}

// A row as it's written, with a cell for each heading.
pub data WrittenRow { line: Int, cells: List<Text> }

// Like `rows`, for a file that has to be written back with its extra columns.
pub fn SheetReader.rows_as_written<T: csv.Csv + Owned>(
  edit self,
  optional: [Str],
) -> List<(WrittenRow, T)> {
  @decode<T, WrittenRow>(optional, source => WrittenRow { line: source.line, cells: source.row })
}

// Returns each row's record, beside what `keep` took from that row of the file.
fn SheetReader.decode<T: csv.Csv + Owned, Kept: Owned>(
  edit self,
  optional: [Str],
  keep: fn(csv.Reader) -> Kept,
) -> List<(Kept, T)> {
  columns = @columns_for(csv.column_names<T>(), optional)

  // A reader of records would refuse some blank rows and extra columns, so it gets a copy without.
  var tidied = csv.Writer.for_programs(','), origins = List<(Int, Kept)>()
  tidied.write_row(columns.map(column => @column_names[column]))
  while next_filled_row(@sheet, edit @source) {
    if @source.row.size != @headings.size {
      fail csv_mistake(@sheet, @source.line, :wrong_cell_count)
    }

    for column in columns { tidied.write_cell(@source.row[column]) }
    tidied.end_row()
    origins.push((@source.line, keep(@source)))
  }

  text = tidied.take_text()
  options = csv.RecordOptions { allow_missing: optional, trim_cells: true }
  var records = csv.named_reader(text, ',') catch e { fail csv_mistake(@sheet, e.line, e.kind) }
  var rows = List<(Kept, T)>()
  for (line, kept) in take origins {
    _ = records.next() catch e { fail csv_mistake(@sheet, line, e.kind) }
    record = records.decode<T>(options) catch e {
      fail Mistake(@sheet, line, "{e.column}: {e.message}")
    }

    rows.push((kept, record))
  }

  rows
}

fn SheetReader.columns_for(self, wanted: [Text], optional: [Str]) -> List<Size> {
  if wanted.any(name => @column_names.count(found => found == name) > 1) {
    fail csv_mistake(@sheet, @heading_line, :duplicate_column)
  }

  wanted.filter_map(name => if optional.has(name) { @find_column(name) } else { @column(name) })
}

fn next_filled_row(sheet: Sheet, edit source: csv.Reader) -> Bool {
  while (source.next() catch e { fail csv_mistake(sheet, e.line, e.kind) }) {
    if not source.row.all(cell => cell.is_blank()) { return true }
  }

  false
}

fn csv_mistake(sheet: Sheet, line: Int, kind: csv.ErrorKind) -> Mistake {
  Mistake(sheet, line, "{kind.message()}")
}

// The names that one sheet defines, with their positions. Case doesn't count, so that a teacher
// can't be booked twice under two spellings.
pub type Names { home: Sheet, positions: Map<Text, Size> }

pub fn Names.new(home: Sheet) -> Names { Names { home, positions: Map() } }

pub fn Names.define(edit self, name: Str, line: Int) {
  key = unicode.name_key(name)
  if @positions.has(key) { fail Mistake(@home, line, "\"{name}\" is listed twice") }

  @positions[key] = @positions.size
}

// Looks up a name that's used on this line of another sheet.
pub fn Names.position(self, name: Str, sheet: Sheet, line: Int) -> Size {
  @positions.get(unicode.name_key(name))
    else fail Mistake(sheet, line, "\"{name}\" isn't in {@home.file}")
}
