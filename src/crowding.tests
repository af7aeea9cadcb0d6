import ./helpers { board_of, tiny_board, tiny_files }
import ./model { course_names, draw_school }
import ./school { Files }
import ./span { Span }

// Lanes and sizes are those of CHEM, BAND, ART, ALG-1 and ALG-2. All but CHEM have two seats.
fn board_with(requests: Str, lanes: List<Size?>) -> Board {
  board_of(
    Files { ..tiny_files(), requests: "student,course\n" + requests.replace(" ", "\n") },
    lanes,
  )
}

test "students who have a choice make room for those who don't, and a full room isn't crowded" {
  board = board_with("A,Algebra B,Algebra C,Algebra C,Band D,Algebra D,Band", [none, 0, none, 0, 1])
  expect likely_sizes(board) == [0, 2, 0, 2, 2]
  expect crowded_sections(board.school, likely_sizes(board)) == []
}

test "a section is crowded if the timetable forces students into it, though its course has seats" {
  requests = "A,Algebra A,Chemistry B,Algebra B,Chemistry C,Algebra C,Chemistry"
  board = board_with(requests, [0, none, none, 1, 2])
  expect likely_sizes(board) == [3, 0, 0, 0, 3]
  expect crowded_sections(board.school, likely_sizes(board)) == [4]
}

test "an overflow is shared among a course's sections" {
  requests = List.filled_by(10, n => "S{n},Algebra").join(" ")
  expect likely_sizes(board_with(requests, [none, none, none, 0, 1])) == [0, 0, 0, 5, 5]
}

test "a student with a clash is counted in the classes that they can still take" {
  expect likely_sizes(tiny_board([0, 2, 3, 2, none])) == [1, 2, 1, 1, 0]
}

test "the most crowded section comes first" {
  expect crowded_sections(tiny_board([]).school, [25, 2, 7, 0, 4]) == [2, 4, 0]
}

test "a full course is noticed at once, however many ways the others can be seated" {
  all_day = List.filled_by(40, first => Offer { section: first, span: Span { first, length: 1 } })
  var choices = List.filled(12, all_day)
  choices[11] = []
  expect choose_one_of_each(choices) is none

  choices[11] = [all_day[0]]
  expect choose_one_of_each(choices) is some(schedule) and schedule[11] == all_day[0]
}

test "in a drawn school, each student sits once in each course that they keep, and never in two at once" (
  seed: Int,
) {
  model = draw_school(seed)
  seating = trial_seating(model.board())
  expect seating.size == model.pupils.size
  for student, pupil in model.pupils {
    classes = seating[student].map(id => model.classes[id])
    expect classes.map(class => class.course).sorted() == model.kept_courses(pupil).sorted()
    periods = classes.flat_map(class => class.periods())
    expect Set.of(periods).size == classes.sum(class => class.length)
  }
}

test "in a drawn school, a course's sizes add up to the students who are seated in it" (seed: Int) {
  model = draw_school(seed)
  board = model.board()
  sizes = likely_sizes(board)
  for course in course_names {
    sections = board.school.section_ids().filter(id => model.classes[id].course == course)
    seated = model.pupils.count(pupil => model.kept_courses(pupil).has(course))
    expect sections.sum(id => sizes[id]) == seated
  }
}

// Nobody moves after the last student is seated, so that choice can be judged from the result.
test "in a drawn school, the last student takes the roomiest sections, and avoids full ones" (
  seed: Int,
) {
  model = draw_school(seed)
  var others = trial_seating(model.board())
  taken = others.pop() else return
  var spare_seats = List<Int>(), with_room = copy model
  for id, class in model.classes {
    spare_seats.push(model.seats_by_room[class.room] - others.count(classes => classes.has(id)))
    if spare_seats[id] <= 0 { with_room.classes[id].first = none }
  }

  courses = taken.map(id => model.classes[id].course)
  expect taken.all(id => spare_seats[id] > 0) == with_room.fits(courses)
  for id in taken {
    busy = taken.filter(kept => kept != id).flat_map(kept => model.classes[kept].periods())
    for other, class in model.classes {
      could_switch = class.course == model.classes[id].course
        and class.first is not none
        and not class.meets_in(busy)
      if could_switch { expect spare_seats[other] <= spare_seats[id] }
    }
  }
}

test "a student gives up their roomiest section of one course to get a seat in another" {
  sections = """
    section,course,teacher,room
    ART-1,Art,Adams,Lab
    ART-2,Art,Adams,Hall
    ALG-1,Algebra,Chen,101
    ALG-2,Algebra,Chen,101
    BAND,Band,Baker,Hall
    """
  requests = "student,course A,Band A,Algebra B,Band B,Algebra C,Art C,Algebra".replace(" ", "\n")
  board = board_of(Files { ..tiny_files(), sections, requests }, [0, 1, 0, 1, 0])
  expect likely_sizes(board) == [0, 1, 1, 2, 2]
}
