import random { Rng }
import ./helpers { lunch_files, tiny_files }
import ./model { draw_school }

fn mistake_in(files: Files) -> Text {
  _ = parse(files) catch e { return "{e}" }
  "none"
}

fn with_sections(rows: Str) -> Files {
  Files { ..tiny_files(), sections: "section,course,teacher,room,length\n{rows}" }
}

test "sections are grouped by course, and requests by student, with the scarcest first" {
  school = parse(tiny_files())
  expect school.courses[3] == Course { name: "Algebra", sections: [3, 4] }
  expect school.sections[0] == Section { name: "CHEM", course: 0, teacher: 0, room: 0, length: 2 }
  expect school.students.map(student => student.courses) == [[0, 1, 3], [1, 3], [2, 3]]
}

test "a spreadsheet's export is read, whatever its case, spaces, blank rows and other columns" {
  sections = "\u{feff}Room, Teacher ,Notes,Course,Section,LENGTH,\r\n lab ,CHEN,\"a, b\",band,B,,\r\n,,,,,,\r\n"
  school = parse(Files { ..tiny_files(), sections })
  expect school.sections == [Section { name: "B", course: 0, teacher: 2, room: 0, length: 1 }]
  expect school.students[1].courses.has(0)
}

test "a request that's repeated counts once, and one for a course with no section is kept" {
  school = parse(Files { ..tiny_files(), requests: "student,course\na,Art\nb,Latin\na,ART\n" })
  expect school.students
    == [Student { name: "a", courses: [2] }, Student { name: "b", courses: [4] }]
  expect school.courses[4] == Course { name: "Latin" }
}

test "a mistake in a section is reported with its file and line" {
  expect mistake_in(with_sections("A,Art,Adams,Lab,\nB,Art,Adms,Lab,1"))
    == `sections.csv, line 3: "Adms" isn't in teachers.csv`
  expect mistake_in(with_sections("A,Art,Adams,Gym,1"))
    == `sections.csv, line 2: "Gym" isn't in rooms.csv`
  expect mistake_in(with_sections("A,Art,Adams,Lab,1\na,Art,Chen,Lab,1"))
    == `sections.csv, line 3: "a" is listed twice`
  expect mistake_in(with_sections("A,Art,Adams,Lab,3"))
    == "sections.csv, line 2: length: must be 1, or 2 for a double period"
  expect mistake_in(with_sections("{each("", "\u{200d}", "\x1b[2J")},Art,Adams,Lab,1"))
    == "sections.csv, line 2: section: can't be blank, or have a line break or a control character"
}

test "mistakes in the other files are reported" {
  expect mistake_in(Files { ..tiny_files(), periods: "period\n" })
    == "periods.csv, line 1: it lists no periods"
  expect mistake_in(Files { ..tiny_files(), teachers: "teacher\n" })
    == "teachers.csv, line 1: it lists no teachers"
  expect mistake_in(Files { ..tiny_files(), rooms: "room,seats\nLab,0" })
    == "rooms.csv, line 2: seats: must be at least 1"
  expect mistake_in(Files { ..tiny_files(), requests: each("", "S1,Art") })
    == `requests.csv, line 1: there's no column called "student"`
}

test "a damaged file is read or refused, without a panic" (position: u8, inserted: Text) {
  var files = tiny_files()
  files.sections.insert(position % files.sections.size, inserted)
  _ = mistake_in(files)
}

test "a blank row is ignored above the column names, and however many cells it has" {
  requests = each(",\nstudent,course\nS1,Art", "student,course\n \nS1,Art\n,,,")
  expect parse(Files { ..tiny_files(), requests }).students
    == [Student { name: "S1", courses: [2] }]
}

test "extra columns are ignored even if two have the same name" {
  requests = "note,student,course,Note\nnew,S1,Art,keen"
  expect parse(Files { ..tiny_files(), requests }).students
    == [Student { name: "S1", courses: [2] }]
}

test "a missing column is reported on the line that has the column names" {
  expect mistake_in(Files { ..tiny_files(), requests: "\n\npupil,course\n" })
    == `requests.csv, line 3: there's no column called "student"`
}

// Shuffles a file's columns, adds others, and puts blank rows anywhere.
fn untidy(edit rng: Rng, text: Str) -> Text {
  lines = text.lines()
  extra_headings = List.filled_by(rng.below(4), _ => ["", "note", " Note"][rng.below(3)])
  var order: List<Size> = List.filled_by(lines[0].count(",") + 1 + extra_headings.size, at => at)
  rng.shuffle(edit order)

  var untidied = blank_rows(edit rng)
  for at, line in lines {
    extras = if at == 0 { copy extra_headings } else { extra_headings.map(_ => `"a, b"`) }
    cells = line.split(',').list() + extras
    untidied.add(order.map(column => cells[column]).join(",") + "\n" + blank_rows(edit rng))
  }

  untidied
}

fn blank_rows(edit rng: Rng) -> Text {
  rows = ["\n", " \n", ",\r\n", ", ,,,,,,,,,\n", "\"\"\n"]
  List.filled_by(rng.below(3), _ => rows[rng.below(rows.size)]).join("")
}

test "blank rows, extra columns and the order of the columns never change a school" (seed: Int) {
  var rng = random.new(seed)
  files = draw_school(seed).files()
  expect parse(files) == parse(Files {
    periods: untidy(edit rng, files.periods),
    teachers: untidy(edit rng, files.teachers),
    rooms: untidy(edit rng, files.rooms),
    sections: untidy(edit rng, files.sections),
    requests: untidy(edit rng, files.requests),
  })
}

test "however untidy a file is, a mistake in any row is reported on that row's line" (seed: Int) {
  var rng = random.new(seed)
  word = ["teacher", "Adams", "Baker", "Chen"][rng.below(4)]
  teachers = untidy(edit rng, tiny_files().teachers)
  line = (teachers.lines().find_where(row => row.contains(word)) else panic("it's there")) + 1
  expect mistake_in(Files { ..tiny_files(), teachers: teachers.replace(word, "\x07") })
    .starts_with("teachers.csv, line {line}: ")
}

test "a row of the wrong length, a repeated column and a note with no name are still mistakes" {
  expect mistake_in(Files { ..tiny_files(), requests: "student,course\nS1{each("", ",Art,Band")}" })
    == "requests.csv, line 2: a row has a different number of cells than the header"
  expect mistake_in(Files { ..tiny_files(), requests: "student,course,Course\nS1,Art,Band" })
    == "requests.csv, line 1: two columns have the same name"
  expect mistake_in(Files { ..tiny_files(), periods: "period,note\n1,\n,lunch\n2," })
    .starts_with("periods.csv, line 3: period: ")
}

test "doubles aren't read as singles when their column has another heading" {
  sections = tiny_files().sections.replace("length", each("lenght", "Length (periods)", ""))
  expect mistake_in(Files { ..tiny_files(), sections })
    == `sections.csv, line 1: there's no column called "length"`
}

test "whichever column is misnamed, the school is refused" (seed: Int) {
  var files = draw_school(seed).files()
  edit text = match each(0..5) {
    0 => files.periods
    1 => files.teachers
    2 => files.rooms
    3 => files.sections
    else => files.requests
  }

  heading: Text = text.lines()[0].split(',').get(each(0..5)) else return
  text = "{text.cut_text(heading).0}other{text.cut_text(heading).1 else ""}"
  expect mistake_in(files).ends_with("line 1: there's no column called \"{heading}\"")
}

table Spelling   | id: Str | letters: Str {
  lower          | "ab3"   | "ab"
  upper          | "AB3"   | "ab"
  mixed          | "aB3"   | "ab"
  plain          | "e1"    | "e"
  accented       | "é1"    | "é"
  accented_upper | "É1"    | "é"
  greek          | "σ2"    | "σ"
  greek_upper    | "Σ2"    | "σ"
}

table Padding | spaces: Str {
  bare        | ""
  space       | " "
  no_break    | "\u{a0}"
}

table Elective | title: Str {
  art          | "Art"
  band         | "Band"
  latin        | "Latin"
}

data Request { student: Spelling, padding: Padding, course: Elective }

test "each student has just the requests under their own spelling, or the file is refused" (
  rows: List<Request>,
) {
  lines =
    rows.map(row => "{row.padding.spaces}{row.student.id}{row.padding.spaces},{row.course.title}\n")
  files = Files { ..tiny_files(), requests: "student,course\n" + lines.join("") }
  for at, row in rows {
    first = rows.find_where(other => other.student.letters == row.student.letters)
      else panic("it's there")
    if rows[first].student == row.student { continue }
    expect mistake_in(files)
      .starts_with("requests.csv, line {at + 2}: student \"{row.student.id}\"")
    expect mistake_in(files).ends_with("\"{rows[first].student.id}\" on line {first + 2}")
    return
  }

  school = parse(files)
  expect school.students.size == Set.of(rows.map(row => row.student)).size
  for student in school.students {
    own = rows.filter(row => row.student.id == unicode.trim(student.name))
    expect Set<Text>.of(student.courses.map(course => "{school.courses[course].name}"))
      == Set<Text>.of(own.map(row => "{row.course.title}"))
  }
}

test "an accent is one spelling, whether it was typed as one character or two" {
  requests = "student,course\n\u{e9}1,Art\ne\u{301}1,Band"
  expect parse(Files { ..tiny_files(), requests }).students
    == [Student { name: "\u{e9}1", courses: [1, 2] }]
}

test "closed periods are read in order, whatever their case and spaces, and repeats count once" {
  rows = "Teacher, bell ,4\nROOM,r1,3\n\n school , ,lunch\ncourse,BIOLOGY,1\nteacher,Bell,4"
  expect parse(lunch_files(rows)).closures == [
    Closure { scope: :school, period: 2 },
    Closure { scope: :teacher(1), period: 4 },
    Closure { scope: :room(0), period: 3 },
    Closure { scope: :course(1), period: 0 },
  ]
}

test "a period can be closed to a course that has only a section, or only a request" {
  files = lunch_files("course,Algebra,1\ncourse,Latin,1")
  closures = parse(Files { ..files, requests: "student,course\ns1,Latin" }).closures
  expect closures.map(closure => closure.scope) == [:school, :course(0), :course(2)]
}
