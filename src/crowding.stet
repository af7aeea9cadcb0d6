// Estimates class sizes by a trial seating, in which every student gets every class that fits,
// whether or not it has a seat left. It's a good seating, but needn't be the best one.
import ./board { Board }
import ./clashes { offers_on }
import ./matching { Offer, find_schedule }
import ./school { CourseId, School, SectionId }

// The first students to be seated can't know which sections later ones will need, so everyone is
// seated again.
const rounds = 3

// Returns the number of students that each section is likely to have.
pub fn likely_sizes(board: Board) -> List<Int> {
  school = board.school
  offers = offers_on(board)
  wanted = school.students.map(student => courses_that_fit(offers, student.courses))
  var spare_seats = school.section_ids().map(id => school.seats(id))
  var schedules = List.filled(wanted.size, List<Offer>())
  for _ in 0..rounds {
    for student, courses in wanted {
      for offer in schedules[student] { spare_seats[offer.section] += 1 }
      schedules[student] = roomiest_schedule(offers, courses, spare_seats)
      for offer in schedules[student] { spare_seats[offer.section] -= 1 }
    }
  }

  school.section_ids().map(id => school.seats(id) - spare_seats[id])
}

// Returns the sections that have more students than seats, with the worst first.
pub fn crowded_sections(school: School, sizes: [Int]) -> List<SectionId> {
  crowded = school.section_ids().filter(id => sizes[id] > school.seats(id))
  crowded.sorted_by(id => school.seats(id) - sizes[id])
}

// A student with a clash still sits in their other classes. They keep their scarcest courses.
fn courses_that_fit(offers: [List<Offer>], requested: [CourseId]) -> List<CourseId> {
  if find_schedule(offers, requested) is not none { return copy requested }

  var kept = List<CourseId>()
  for course in requested {
    kept.push(course)
    if find_schedule(offers, kept) is none { _ = kept.pop() }
  }

  kept
}

// Prefers the sections with the most spare seats, and avoids each course's full ones if it can.
fn roomiest_schedule(
  offers: [List<Offer>],
  courses: [CourseId],
  spare_seats: [Int],
) -> List<Offer> {
  var choices = courses.map(course => roomiest_at_each_time(offers[course], spare_seats))
  var schedule = choose_one_of_each(choices) else panic("these courses were found to fit")
  for at in 0..courses.size {
    with_room = choices[at].filter(offer => spare_seats[offer.section] > 0)
    all_sections = replace(edit choices[at], with_room)
    if spare_seats[schedule[at].section] > 0 { continue }

    match choose_one_of_each(choices) {
      some(roomier) => schedule = roomier
      none => choices[at] = all_sections
    }
  }

  schedule
}

// Of sections that meet at the same time, only the roomiest matters. The roomiest of all is first.
fn roomiest_at_each_time(offers: [Offer], spare_seats: [Int]) -> List<Offer> {
  var best = List<Offer>()
  for offer in offers {
    match best.find_where(other => other.span == offer.span) {
      some(at) => if spare_seats[offer.section] > spare_seats[best[at].section] { best[at] = offer }
      none => best.push(offer)
    }
  }

  best.sorted_by(offer => -spare_seats[offer.section])
}

// A course that's nearly full has few choices left, however many sections it has. The search has to
// start with those, or it would try every way of seating the other courses before it noticed.
fn choose_one_of_each(choices: [List<Offer>]) -> List<Offer>? {
  var order: List<Size> = List.filled_by(choices.size, at => at)
  order.sort_by(at => choices[at].size)
  found = try find_schedule(choices, order)
  var schedule = copy found
  for turn, at in order { schedule[at] = found[turn] }
  schedule
}
