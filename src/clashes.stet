// Which students can't get every class that they asked for. Class sizes play no part here.
import ./board { Board }
import ./matching { Offer, Times, has_no_schedule, is_schedule }
import ./school { CourseId, SectionId, StudentId }
import ./span { Span }

part proofs/clashes

// A choice fits if it has a placed section of each course, and no two of them share a period.
pub spec fn choice_fits(board: Board, courses: [CourseId], choice: [SectionId]) -> Bool {
  choice.size == courses.size
    and every i, id in choice { is_placed_section_of(board, id, courses[i]) }
    and every j in 0..choice.size {
      every i in 0..j {
        not placed_span(board, choice[i]).overlaps(placed_span(board, choice[j]))
      }
    }
}

pub spec fn is_placed_section_of(board: Board, id: SectionId, course: CourseId) -> Bool {
  id < board.lanes.size
    and board.lanes[id] is not none
    and board.school.sections[id].course == course
}

// The periods of a placed section. For any other, the answer doesn't matter.
pub spec fn placed_span(board: Board, id: SectionId) -> Span {
  if id >= board.lanes.size { return Span { first: 0, length: 1 } }
  Span { first: board.lanes[id] else 0, length: board.school.sections[id].length }
}

pub spec fn no_choice_fits(board: Board, courses: [CourseId]) -> Bool {
  every choice: List<SectionId> { not choice_fits(board, courses, choice) }
}

pub spec fn has_clash(board: Board, id: Int) -> Bool {
  board.school.students.get(id) is some(student) and no_choice_fits(board, student.courses)
}

pub spec fn ids_with_clashes(board: Board) -> [Int] {
  range_list(0, board.school.students.size).filter(id => has_clash(board, id))
}

pub spec fn students_with_clashes(board: Board) -> Int {
  board.school.students.count(student => no_choice_fits(board, student.courses))
}

// `offers` has each course's placed sections, and nothing else.
pub spec fn are_offers_on(board: Board, offers: [List<Offer>]) -> Bool {
  every section in board.school.sections { section.course < offers.size }
    and every course, listed in offers {
      every offer: Offer {
        listed.has(offer)
          == (is_placed_section_of(board, offer.section, course)
            and offer.span == placed_span(board, offer.section))
      }
    }
}

pub fn offers_on(board: Board) -> List<List<Offer>> {
  claim are_offers_on(board, result)

  var offers = List.filled(board.school.courses.size, List<Offer>())
  for id, section in board.school.sections {
    invariant every course, listed in offers {
      every offer: Offer {
        listed.has(offer)
          == (offer.section < id
            and is_placed_section_of(board, offer.section, course)
            and offer.span == placed_span(board, offer.section))
      }
    }

    edit of_course = offers[section.course]
    if board.span_of(id) is some(span) { of_course.push(Offer { section: id, span }) }
  }

  offers
}

fn times_on(board: Board) -> Times {
  claim every courses: List<CourseId> {
    result.rules_out(courses) == no_choice_fits(board, courses)
  }

  offers = offers_on(board)
  prove every courses: List<CourseId> {
    has_no_schedule(offers, courses) == no_choice_fits(board, courses)
  } by {
    schedules_are_choices(board, offers, courses)
  }

  Times(offers)
}

pub fn clashing_students(board: Board) -> List<StudentId> {
  // A student is listed if no choice of sections fits their requests, and only then.
  claim every id, student in board.school.students {
    result.has(id) == no_choice_fits(board, student.courses)
  }

  claim every id in result { id < board.school.students.size and result.count_of(id) == 1 }
  claim result.size == students_with_clashes(board)
  claim result.map(id => Int(id)) == ids_with_clashes(board)

  times = times_on(board)
  students = board.school.students
  var clashing = List<StudentId>()
  for id, student in students {
    if not times.can_fit(student.courses) { clashing.push(id) }
  }

  clashing
}

// Courses that can't be taken together, and the students who are listed under them.
pub data Clash { courses: List<CourseId>, students: List<StudentId> }

pub spec fn times_listed(clashes: [Clash], id: StudentId) -> Int {
  clashes.sum(clash => clash.students.count_of(id))
}

pub spec fn are_clashes_on(board: Board, clashes: [Clash]) -> Bool {
  students = board.school.students

  // A student is listed once if no choice of sections fits their requests, and otherwise never.
  lists_the_right_students = every id, student in students {
    times_listed(clashes, id) == Int(no_choice_fits(board, student.courses))
  }

  // They're listed under courses that they asked for, and that really don't fit together.
  blames_the_right_courses = every clash in clashes {
    no_choice_fits(board, clash.courses)
      and clash.students.size > 0
      and every id in clash.students { has_requested(board, id, clash.courses) }
  }

  lists_the_right_students
    and blames_the_right_courses
    and clashes.sum(clash => clash.students.size) == students_with_clashes(board)
}

pub spec fn has_requested(board: Board, id: StudentId, courses: [CourseId]) -> Bool {
  id < board.school.students.size
    and every course in courses { board.school.students[id].courses.has(course) }
}

// The clashes with the most students come first.
pub fn find_clashes(board: Board) -> List<Clash> {
  claim are_clashes_on(board, result)

  times = times_on(board)
  clashing = clashing_students(board)
  var groups = Map<List<CourseId>, List<StudentId>>()
  for at, id in clashing {
    invariant groups.entry_list().sum(group => group.value.size) == at
    invariant every student: StudentId {
      groups.entry_list().sum(group => group.value.count_of(student))
        == clashing[..at].count_of(student)
    }

    invariant every courses, students in groups {
      no_choice_fits(board, courses)
        and students.size > 0
        and every student in students { has_requested(board, student, courses) }
    }

    courses = courses_at_fault(times, board.school.students[id].courses)
    groups.get_or_insert(courses, []).push(id)
  }

  var clashes = groups.map((courses, students) => Clash { courses, students })
  spec unsorted = clashes
  prove every id: StudentId { times_listed(unsorted, id) == clashing.count_of(id) }
  clashes.sort_by(clash => -clash.students.size)
  prove every id: StudentId { times_listed(clashes, id) == times_listed(unsorted, id) } by {
    permutation_sum(clashes, unsorted, clash => clash.students.count_of(id))
  }

  clashes
}

// Narrows requests that don't fit to some that still don't, but would with any one of them gone.
fn courses_at_fault(times: Times, requested: [CourseId]) -> List<CourseId> {
  claim if times.rules_out(requested) { times.rules_out(result) }
  claim every course in result { requested.has(course) }

  var courses = copy requested
  for course in reverse requested {
    others = courses.filter(other => other != course)
    if not times.can_fit(others) { courses = others }
  }

  courses
}
