import ./helpers { TinyPeriod, TinySection, board_of, tiny_board, tiny_board_after, tiny_files }
import ./matching { find_schedule }
import ./model { Model, Pupil, draw_school }
import ./school { Files }

// The lanes below are those of CHEM, BAND, ART, ALG-1 and ALG-2.
fn described(board: Board) -> List<Text> {
  find_clashes(board).map(clash => {
    courses = clash.courses.map(id => board.school.courses[id].name).join("+")
    students = clash.students.map(id => board.school.students[id].name).join(" ")
    "{courses}: {students}"
  })
}

test "another section of the course avoids a clash" {
  expect described(tiny_board([0, 2, 3, 2, 3])) == []
}

test "a clash names only the courses that cause it" {
  expect described(tiny_board([0, 2, 3, 2, none])) == ["Band+Algebra: S1 S2"]
}

test "the second half of a double can clash" {
  expect described(tiny_board([0, 1, 3, 2, 3])) == ["Chemistry+Band: S1"]
}

test "three courses can clash when no two of them do" {
  expect described(tiny_board([0, 2, 3, 1, 2])) == ["Chemistry+Band+Algebra: S1"]
}

test "a course with no section on the board is a clash by itself, and the largest comes first" {
  expect described(tiny_board([none, 2, 3])) == ["Algebra: S2 S3", "Chemistry: S1"]
}

test "a full room isn't a clash" {
  requests = "student,course\n" + List.filled_by(50, n => "S{n},Band\n").join("")
  expect described(board_of(Files { ..tiny_files(), requests }, [none, 0])) == []
}

test "each clashing student is listed once, under courses that they asked for and that all matter" (
  attempts: List<(TinySection, TinyPeriod)>,
) {
  board = tiny_board_after(attempts)
  clashes = find_clashes(board)
  expect clashes.flat_map(clash => clash.students).sorted() == clashing_students(board)
  for clash in clashes {
    for course in clash.courses {
      expect clash.students.all(id => board.school.students[id].courses.has(course))
      others = clash.courses.filter(other => other != course)
      expect find_schedule(offers_on(board), others) is not none
    }
  }
}

test "a drawn school's clashes are those that trying every choice finds" (seed: Int) {
  model = draw_school(seed)
  board = model.board()
  clashes = find_clashes(board)
  listed = clashes.flat_map(clash => clash.students).map(id => board.school.students[id].name)
  expect listed.sorted() == model.clashing()
  expect clashes.map(clash => -clash.students.size).is_sorted()
  expect Set.of(clashes.map(clash => clash.courses.sorted())).size == clashes.size
  for clash in clashes {
    courses: List<Text> = clash.courses.map(id => board.school.courses[id].name)
    expect not model.fits(courses)
    for course in courses {
      expect clash.students.all(id => model.pupils[id].courses.has(course))
      expect model.fits(courses.filter(other => other != course))
    }
  }
}

test "in a day of 24 periods, an unplaced course is found at once, however many sections it has" {
  var model = Model { periods: 24, teachers: 0, seats_by_room: [] }
  courses = List.filled_by(14, course => "C{course}")
  for course in courses {
    for period in 0..24 {
      model.add_single(course, if course == "C13" { none } else { period })
    }
  }

  model.pupils.push(Pupil { name: "S1", courses })
  expect described(model.board()) == ["C13: S1"]
}
