// Reads the CSV files in a school's folder, which people keep in a spreadsheet.
import csv
import system
import unicode

pub table Sheet | file: Str       | required_columns: Str {
  periods       | "periods.csv"   | "period"
  teachers      | "teachers.csv"  | "teacher"
  rooms         | "rooms.csv"     | "room,seats"
  sections      | "sections.csv"  | "section,course,teacher,room"
  requests      | "requests.csv"  | "student,course"
  timetable     | "timetable.csv" | "section,period"
}

// Something that's wrong in a file, in words that the scheduler can act on.
pub data Mistake { sheet: Sheet, line: Int, message: Text }

pub Mistake is Shown {
  fn text(self) -> LogLine {
    system.unquoted_line("{@sheet.file}, line {@line}: {@message}")
  }
}

pub type Name = Text
  where is_name(it), "can't be blank, or have a line break or a control character"

fn is_name(text: Str) -> Bool {
  not text.is_blank() and not text.chars.any(char => char.is_unsafe_to_print())
}

// Returns each row that isn't blank, with its line number. Other columns than T's are ignored.
pub fn read_rows<T: csv.Csv + Owned>(sheet: Sheet, text: Str) -> List<(Int, T)> {
  decode_rows<T>(sheet, text) catch e {
    fail match e {
      csv.ParseError(error) => Mistake {
        sheet,
        line: error.line,
        message: "{error.kind.message()}",
      }
      csv.RecordError(error) => {
        Mistake { sheet, line: error.line, message: "{error.column}: {error.message}" }
      }
      Mistake(mistake) => mistake
    }
  }
}

fn decode_rows<T: csv.Csv + Owned>(sheet: Sheet, text: Str) -> List<(Int, T)> {
  var reader = csv.named_reader(text, ',')
  reader.rename_columns(name => unicode.name_key(name))
  for column in sheet.required_columns.split(',') {
    if not reader.names.has(column) {
      fail Mistake { sheet, line: 1, message: "there's no column called \"{column}\"" }
    }
  }

  options = csv.RecordOptions { allow_missing: ["length"], trim_cells: true }
  var rows = List<(Int, T)>()
  while reader.next() {
    if reader.row.all(cell => cell.is_blank()) { continue }
    rows.push((reader.line, reader.decode<T>(options)))
  }

  rows
}

// The names that one sheet defines, with their positions. Case doesn't count, so that a teacher
// can't be booked twice under two spellings.
pub type Names { home: Sheet, positions: Map<Text, Size> }

pub fn Names.new(home: Sheet) -> Names { Names { home, positions: Map() } }

pub fn Names.define(edit self, name: Str, line: Int) {
  key = unicode.name_key(name)
  if @positions.has(key) {
    fail Mistake { sheet: @home, line, message: "\"{name}\" is listed twice" }
  }

  @positions[key] = @positions.size
}

// Looks up a name that's used on this line of another sheet.
pub fn Names.position(self, name: Str, sheet: Sheet, line: Int) -> Size {
  @positions.get(unicode.name_key(name))
    else fail Mistake { sheet, line, message: "\"{name}\" isn't in {@home.file}" }
}
