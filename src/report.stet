// What a board means for the students, and the printed report of it.
import unicode
import ./board { Board }
import ./clashes {
  Clash, are_clashes_on, find_clashes, is_placed_section_of, offers_on, placed_span,
  students_with_clashes,
}
import ./crowding { crowded_sections, likely_sizes }
import ./matching { Offer }
import ./school { CourseId, SectionId }

pub type Report {
  pub readonly board: Board,
  pub readonly clashes: List<Clash>,
  // One for each course.
  clash_counts: List<Int>,
  pub readonly likely_sizes: List<Int>,
  pub readonly crowded: List<SectionId>,
}
  // The list that's shown and printed is always this board's.
  claim are_clashes_on(@board, @clashes)
  claim every course, count in @clash_counts { count == clash_count(@board, @clashes, course) }
  claim @likely_sizes.size == @board.lanes.size
  // A section is listed as crowded if it has more students than its room has seats, and only then.
  claim every id, section in @board.school.sections {
    @board.school.rooms.get(section.room) is some(room)
      and @crowded.has(id) == (@likely_sizes[id] > room.seats)
  }

pub fn Report.new(take board: Board) -> Report {
  claim identical(result.board, old board)
  claim result.likely_sizes == likely_sizes(result.board)

  clashes = find_clashes(board)
  clash_counts = count_by_course(board, clashes)
  sizes = likely_sizes(board)
  crowded = crowded_sections(board.school, sizes)
  Report { board, clashes, clash_counts, likely_sizes: sizes, crowded }
}

// The number of students who can get every class that they asked for.
pub fn Report.served(self) -> Size {
  claim result == @board.school.students.size - students_with_clashes(@board)

  @board.school.students.size - @clashes.sum(clash => clash.students.size)
}

pub fn Report.headline(self) -> Text {
  spec students = @board.school.students.size
  spec served = students - students_with_clashes(@board)
  spec opening = decimal_with_commas(served) + " of " + decimal_with_commas(students) + " student"
  claim opening.is_prefix_of(result)

  "{@served().with_commas()} of {@board.school.students.size.with_noun("student")} can get every class"
}

// A student is listed under only one clash, but a course with no placed section is lost to everyone
// who asked for it, wherever they're listed.
spec fn clash_count(board: Board, clashes: [Clash], course: CourseId) -> Int {
  if any id: SectionId { is_placed_section_of(board, id, course) } {
    clashes.sum(clash => if clash.courses.has(course) { clash.students.size } else { 0 })
  } else {
    board.school.students.count(student => student.courses.has(course))
  }
}

fn count_by_course(board: Board, clashes: [Clash]) -> List<Int> {
  claim every course, count in result { count == clash_count(board, clashes, course) }

  offers = offers_on(board)
  prove every course in 0..offers.size {
    offers[course].is_empty() == not any id: SectionId { is_placed_section_of(board, id, course) }
  } by {
    prove every id: SectionId {
      if is_placed_section_of(board, id, course) {
        offers[course].has(Offer { section: id, span: placed_span(board, id) })
      }
    }
  }

  List.filled_by(offers.size, course => if offers[course].is_empty() {
    board.school.students.count(student => student.courses.has(course))
  } else {
    clashes.sum(clash => if clash.courses.has(course) { clash.students.size } else { 0 })
  })
}

// The number that this course's sections are shown as clashing for.
pub fn Report.students_clashing_over(self, course: CourseId) -> Int {
  claim result == clash_count(@board, @clashes, course)

  // It never counts more students than the headline leaves out.
  claim result <= students_with_clashes(@board)

  @clash_counts[course]
}

// Names the largest clash of a course that has one.
pub fn Report.worst_clash_title(self, course: CourseId) -> Text {
  match @clashes.first_where(clash => clash.courses.has(course)) {
    some(worst) => @clash_title(worst)
    none => @course_with_periods(course)  // It's unplaced, and its students are listed elsewhere.
  }
}

// Names a clash's courses with the periods in which they meet, as in "Band (3) + Latin (3, 5)".
pub fn Report.clash_title(self, clash: Clash) -> Text {
  clash.courses.map(course => @course_with_periods(course)).join(" + ")
}

fn Report.course_with_periods(self, id: CourseId) -> Text {
  course = @board.school.courses[id]
  if course.sections.is_empty() { return "{course.name} (no sections)" }

  var spans = course.sections.filter_map(section => @board.span_of(section))
  if spans.is_empty() { return "{course.name} (unplaced)" }

  spans.sort_by(span => (span.first, span.length))
  spans.dedup()
  "{course.name} ({spans.map(span => @board.school.span_label(span)).join(", ")})"
}

pub fn Report.student_names(self, clash: Clash) -> Text {
  clash.students.map(id => @board.school.students[id].name).join(", ")
}

pub fn Report.printout(self) -> Text {
  ["{@headline()}.\n", @timetable_part(), @clashes_part(), @crowded_part()].join("\n")
}

fn Report.timetable_part(self) -> Text {
  ids = @board.school.section_ids()
  var text = "TIMETABLE\n"
  for period in 0..@board.school.periods.size {
    meeting = ids.filter(id => @board.span_of(id) is some(span) and span.covers(period))
    text.add("\n{@board.school.period_heading(period)}\n{@section_table(meeting)}")
  }

  unplaced = ids.filter(id => @board.lanes[id] is none)
  if not unplaced.is_empty() { text.add("\nUnplaced\n{@section_table(unplaced)}") }
  text
}

fn Report.section_table(self, ids: [SectionId]) -> Text {
  school = @board.school
  indented_table(ids.map(id => {
    section = school.sections[id]
    var cells: List<Text> = [
      section.name,
      school.courses[section.course].name,
      school.teachers[section.teacher],
      school.rooms[section.room].name,
    ]
    if section.length == 2 { cells.push("double, {@board.whereabouts(id)}") }
    if @board.is_pinned[id] { cells.push("pinned") }
    cells
  }))
}

fn Report.clashes_part(self) -> Text {
  var text = "CLASHES\n\n"
  if @clashes.is_empty() { text.add("  None\n") }
  for clash in @clashes {
    text.add("  {@clash_title(clash)}\n")
    text.add("    {clash.students.size.with_noun("student")}: {@student_names(clash)}\n")
  }

  text
}

fn Report.crowded_part(self) -> Text {
  "LIKELY TO BE CROWDED\n\n" + indented_table(@crowded.map(id => {
    CrowdedCells { section, course, when, room, students } = take @crowded_cells(id)
    [section, course, when, room, students]
  }))
}

// What the printout and the Crowded page say about a section.
pub data CrowdedCells { section: Text, course: Text, when: Text, room: Text, students: Text }

pub fn Report.crowded_cells(self, id: SectionId) -> CrowdedCells {
  school = @board.school
  section = school.sections[id]
  CrowdedCells {
    section: section.name,
    course: school.courses[section.course].name,
    when: @board.whereabouts(id),
    room: school.rooms[section.room].name,
    students: "about {@likely_sizes[id]} for {school.seats(id).with_noun("seat")}",
  }
}

fn indented_table(rows: [List<Text>]) -> Text {
  if rows.is_empty() { return "  None\n" }
  unicode.format_table(rows, []).lines().map(line => "  {line}\n").join("")
}
