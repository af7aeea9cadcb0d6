// What the scheduler loads: periods, teachers, rooms, sections, requests and closed periods. The
// board changes none of it.
import csv
import unicode
import ./closure { Closure, Scope }
import ./sheet { Mistake, Name, Names, SheetReader, read_rows }
import ./span { Length, Period, Span }

// These are positions in a School's lists.
pub type TeacherId = Size
pub type RoomId = Size
pub type CourseId = Size
pub type SectionId = Size
pub type StudentId = Size

type Seats = Int where it >= 1, "must be at least 1"

pub data Room { name: Name, seats: Seats }
pub data Course { name: Name, sections: List<SectionId> = [] }
pub data Section { name: Name, course: CourseId, teacher: TeacherId, room: RoomId, length: Length }

// The courses with the fewest sections come first, which shortens the search for a schedule.
pub data Student { name: Name, courses: List<CourseId> = [] }

pub data School {
  periods: List<Name>,
  teachers: List<Name>,
  rooms: List<Room>,
  courses: List<Course>,
  sections: List<Section>,
  students: List<Student>,
  // In the order of unavailable.csv, without repeats.
  closures: List<Closure>,
  period_names: Names,
  section_names: Names,
}

pub fn School.section_ids(self) -> List<SectionId> { List.filled_by(@sections.size, id => id) }

pub fn School.seats(self, id: SectionId) -> Int { @rooms[@sections[id].room].seats }

// Names a span as in "3" or "3-4".
pub fn School.span_label(self, span: Span) -> Text { @periods[span.first..=span.last()].join("-") }

// Says "period 3" or "periods 3-4", but "Lunch" or "Lunch-4".
pub fn School.span_phrase(self, span: Span) -> Text {
  label = @span_label(span)
  if not @periods[span.first..=span.last()].all(name => is_short(name)) { return label }
  "{if span.length == 1 { "period" } else { "periods" }} {label}"
}

// Says "Period 3", but "Lunch".
pub fn School.period_heading(self, period: Period) -> Text {
  name = @periods[period]
  if is_short(name) { "Period {name}" } else { name }
}

// Only a short name needs the word "period" before it.
fn is_short(period_name: Str) -> Bool { unicode.grapheme_count(period_name) <= 3 }

// An unavailable.csv with only its headings.
pub const nothing_unavailable = "kind,name,period\n"

// The contents of the files that describe a school.
pub data Files {
  periods: Text,
  teachers: Text,
  rooms: Text,
  sections: Text,
  requests: Text,
  unavailable: Text = nothing_unavailable,
}

data PeriodRow { period: Name }
data TeacherRow { teacher: Name }
data RoomRow { room: Name, seats: Seats }
data SectionRow { section: Name, course: Name, teacher: Name, room: Name, length: Length? }
data RequestRow { student: Name, course: Name }
data UnavailableRow { kind: Name, name: Name?, period: Name }

PeriodRow is csv.Csv
TeacherRow is csv.Csv
RoomRow is csv.Csv
SectionRow is csv.Csv
RequestRow is csv.Csv
UnavailableRow is csv.Csv

type UnavailableKind = teacher | room | course | school

// Fails at the first mistake.
pub fn parse(files: Files) -> School {
  var loader = Loader {}
  loader.read_periods(files.periods)
  loader.read_teachers(files.teachers)
  loader.read_rooms(files.rooms)
  loader.read_sections(files.sections)
  loader.read_requests(files.requests)
  loader.read_unavailable(files.unavailable)
  loader.finish()
}

// A student, with the line of requests.csv that first names them.
data Requester { student: Student, line: Int }

type Loader {
  periods: List<Name> = [],
  teachers: List<Name> = [],
  rooms: List<Room> = [],
  courses: List<Course> = [],
  sections: List<Section> = [],
  // Courses and students have no sheet of their own, and are defined where they're first named.
  students: Map<Text, Requester> = Map(),
  course_ids: Map<Text, CourseId> = Map(),
  closures: Set<Closure> = Set(),
  period_names: Names = Names.new(:periods),
  teacher_names: Names = Names.new(:teachers),
  room_names: Names = Names.new(:rooms),
  section_names: Names = Names.new(:sections),
}

fn Loader.read_periods(edit self, text: Str) {
  for (line, row) in read_rows<PeriodRow>(:periods, text) {
    @period_names.define(row.period, line)
    @periods.push(row.period)
  }

  if @periods.is_empty() { fail Mistake(:periods, 1, "it lists no periods") }
}

fn Loader.read_teachers(edit self, text: Str) {
  for (line, row) in read_rows<TeacherRow>(:teachers, text) {
    @teacher_names.define(row.teacher, line)
    @teachers.push(row.teacher)
  }

  if @teachers.is_empty() { fail Mistake(:teachers, 1, "it lists no teachers") }
}

fn Loader.read_rooms(edit self, text: Str) {
  for (line, row) in read_rows<RoomRow>(:rooms, text) {
    @room_names.define(row.room, line)
    @rooms.push(Room { name: row.room, seats: row.seats })
  }
}

fn Loader.read_sections(edit self, text: Str) {
  var reader = SheetReader(:sections, text)

  // Where the length is left out, an extra column may be the length under another name.
  optional: List<Str> = if reader.has_extra_column<SectionRow>() { [] } else { ["length"] }
  for (line, row) in reader.rows<SectionRow>(optional) {
    @section_names.define(row.section, line)
    teacher = @teacher_names.position(row.teacher, :sections, line)
    room = @room_names.position(row.room, :sections, line)
    course = @course_named(row.course)
    @courses[course].sections.push(@sections.size)
    @sections.push(Section { name: row.section, course, teacher, room, length: row.length else 1 })
  }
}

fn Loader.read_requests(edit self, text: Str) {
  for (line, row) in read_rows<RequestRow>(:requests, text) {
    course = @course_named(row.course)
    key = unicode.name_key(row.student)
    edit first =
      @students.get_or_insert(key, Requester { student: Student { name: row.student }, line })

    // The file can't say whether that's another student or a slip.
    if not is_same_spelling(row.student, first.student.name) {
      earlier = "\"{unicode.trim(first.student.name)}\" on line {first.line}"
      message = "student \"{unicode.trim(row.student)}\" differs only in case from {earlier}"
      fail Mistake(:requests, line, message)
    }

    first.student.courses.push_unique(course)
  }
}

// Case counts here. The spaces around a name don't, and nor does how an accent was typed.
fn is_same_spelling(one: Str, other: Str) -> Bool {
  one == other or unicode.nfc(unicode.trim(one)) == unicode.nfc(unicode.trim(other))
}

fn Loader.course_named(edit self, name: Name) -> CourseId {
  course = copy @course_ids.get_or_insert(unicode.name_key(name), @courses.size)
  if course == @courses.size { @courses.push(Course { name }) }
  course
}

fn Loader.read_unavailable(edit self, text: Str) {
  for (line, row) in read_rows<UnavailableRow>(:unavailable, text) {
    scope = @scope_of(row, line)
    period = @period_names.position(row.period, :unavailable, line)
    @closures.add(Closure { scope, period })
  }
}

fn Loader.scope_of(self, row: UnavailableRow, line: Int) -> Scope {
  kind = UnavailableKind.from_name(unicode.name_key(row.kind))
    else fail Mistake(:unavailable, line, "kind: must be teacher, room, course or school")
  name = row.name else {
    if kind is :school { return :school }
    fail Mistake(:unavailable, line, "name: can't be blank on a {kind.name} row")
  }

  match kind {
    :teacher => :teacher(@teacher_names.position(name, :unavailable, line))
    :room => :room(@room_names.position(name, :unavailable, line))
    :course => {
      course = @course_ids.get(unicode.name_key(name)) else fail Mistake(
        :unavailable,
        line,
        "\"{name}\" isn't a course in sections.csv or requests.csv",
      )
      :course(course)
    }
    :school => fail Mistake(:unavailable, line, "name: must be blank on a school row")
  }
}

fn Loader.finish(take self) -> School {
  var students = @students.map((_, requester) => requester.student)
  for edit student in students {
    student.courses.sort_by(course => (@courses[course].sections.size, course))
  }

  closures = @closures.keys()
  Loader { periods, teachers, rooms, courses, sections, period_names, section_names, .. } =
    take self
  School {
    periods,
    teachers,
    rooms,
    courses,
    sections,
    students,
    closures,
    period_names,
    section_names,
  }
}
