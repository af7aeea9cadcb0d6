// Estimates class sizes by a trial seating, in which every student gets every class that fits,
// whether or not it has a seat left. It's a good seating, but needn't be the best one.
import ./board { Board }
import ./clashes { offers_on }
import ./matching { Offer, find_schedule }
import ./school { CourseId, School, SectionId }

// The first students to be seated can't know which sections later ones will need, so everyone is
// seated again.
const rounds = 3

// Returns the number of students that each section is likely to have.
pub fn likely_sizes(board: Board) -> List<Int> {
  school = board.school
  offers = offers_on(board)
  wanted = school.students.map(student => courses_that_fit(offers, student.courses))
  var spare_seats = school.section_ids().map(id => school.seats(id))
  var schedules = List.filled(wanted.size, List<Offer>())
  for _ in 0..rounds {
    for student, courses in wanted {
      for offer in schedules[student] { spare_seats[offer.section] += 1 }
      schedules[student] = roomiest_schedule(offers, courses, spare_seats)
      for offer in schedules[student] { spare_seats[offer.section] -= 1 }
    }
  }

  school.section_ids().map(id => school.seats(id) - spare_seats[id])
}

// Returns the sections that have more students than seats, with the worst first.
pub fn crowded_sections(school: School, sizes: [Int]) -> List<SectionId> {
  crowded = school.section_ids().filter(id => sizes[id] > school.seats(id))
  crowded.sorted_by(id => school.seats(id) - sizes[id])
}

// A student with a clash still sits in their other classes. They keep their scarcest courses.
fn courses_that_fit(offers: [List<Offer>], requested: [CourseId]) -> List<CourseId> {
  if find_schedule(offers, requested) is not none { return copy requested }

  var kept = List<CourseId>()
  for course in requested {
    kept.push(course)
    if find_schedule(offers, kept) is none { _ = kept.pop() }
  }

  kept
}

// Prefers the sections with the most spare seats, and avoids each course's full ones if it can.
fn roomiest_schedule(
  offers: [List<Offer>],
  courses: [CourseId],
  spare_seats: [Int],
) -> List<Offer> {
  var choices =
    courses.map(course => offers[course].sorted_by(offer => -spare_seats[offer.section]))
  positions: List<Size> = List.filled_by(courses.size, at => at)
  var schedule = find_schedule(choices, positions) else panic("these courses were found to fit")
  for at in positions {
    with_room = choices[at].filter(offer => spare_seats[offer.section] > 0)
    all_sections = replace(edit choices[at], with_room)
    if spare_seats[schedule[at].section] > 0 { continue }

    match find_schedule(choices, positions) {
      some(roomier) => schedule = roomier
      none => choices[at] = all_sections
    }
  }

  schedule
}
