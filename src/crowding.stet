// Estimates class sizes by a trial seating, in which every student gets every class that fits,
// whether or not it has a seat left. It's a good seating, but needn't be the best one.
import ./board { Board }
import ./clashes {
  are_offers_on, choice_fits, is_placed_section_of, no_choice_fits, offers_on, placed_span,
  schedules_are_choices,
}
import ./matching { Offer, Times, find_schedule, has_no_schedule, is_schedule }
import ./school { CourseId, School, SectionId }

part proofs/crowding

// The first students to be seated can't know which sections later ones will need, so everyone is
// seated again.
const rounds = 3

// Returns the number of students that each section is likely to have.
pub fn likely_sizes(board: Board) -> List<Int> {
  claim result.size == board.lanes.size
  claim every id, size in result {
    size == trial_seating(board).sum(classes => classes.count_of(id))
  }

  seating = trial_seating(board)
  var sizes = List.filled(board.lanes.size, 0)
  for student, classes in seating {
    invariant every id, size in sizes {
      size == seating[..student].sum(earlier => earlier.count_of(id))
    }

    for at, class in classes {
      invariant every id, size in sizes {
        size == seating[..student].sum(earlier => earlier.count_of(id)) + classes[..at].count_of(id)
      }

      sizes[class] += 1
    }
  }

  sizes
}

// These are placed sections of courses that the student asked for, and no two meet at once. A
// student who has no clash has one for every request.
pub spec fn is_valid_seating(board: Board, requested: [CourseId], classes: [SectionId]) -> Bool {
  every id in classes {
    any course in requested { is_placed_section_of(board, id, course) }
  }
    and every j in 0..classes.size {
      every i in 0..j {
        not placed_span(board, classes[i]).overlaps(placed_span(board, classes[j]))
      }
    }
    and (no_choice_fits(board, requested) or choice_fits(board, requested, classes))
}

// Returns each student's sections.
pub fn trial_seating(board: Board) -> List<List<SectionId>> {
  claim result.size == board.school.students.size
  claim every id, student in board.school.students {
    is_valid_seating(board, student.courses, result[id])
  }

  school = board.school
  offers = offers_on(board)
  times = Times(offers)
  wanted = school.students.map(student => courses_that_fit(times, student.courses))
  var spare_seats = school.section_ids().map(id => school.seats(id))
  var schedules = List.filled(wanted.size, List<Offer>())
  for round in 0..rounds {
    invariant round == 0
      or every id, courses in wanted { is_schedule(offers, courses, schedules[id]) }

    for student, courses in wanted {
      invariant every id in 0..student { is_schedule(offers, wanted[id], schedules[id]) }

      for offer in schedules[student] { spare_seats[offer.section] += 1 }
      schedules[student] = roomiest_schedule(offers, courses, spare_seats)
      for offer in schedules[student] { spare_seats[offer.section] -= 1 }
    }
  }

  prove every id, student in school.students {
    is_valid_seating(board, student.courses, schedules[id].map(offer => offer.section))
  } by {
    schedule_gives_seating(board, offers, student.courses, wanted[id], schedules[id])
  }

  schedules.map(schedule => schedule.map(offer => offer.section))
}

// Returns the sections that have more students than seats, with the worst first.
pub fn crowded_sections(school: School, sizes: [Int]) -> List<SectionId> {
  crowded = school.section_ids().filter(id => sizes[id] > school.seats(id))
  crowded.sorted_by(id => school.seats(id) - sizes[id])
}

// A student with a clash still sits in their other classes. They keep their scarcest courses.
fn courses_that_fit(times: Times, requested: [CourseId]) -> List<CourseId> {
  claim every course in result { requested.has(course) }
  claim times.rules_out(requested) or result == requested

  if times.can_fit(requested) { return copy requested }

  var kept = List<CourseId>()
  for course in requested {
    kept.push(course)
    if not times.can_fit(kept) { _ = kept.pop() }
  }

  kept
}

// Prefers the sections with the most spare seats, and avoids each course's full ones if it can.
fn roomiest_schedule(
  offers: [List<Offer>],
  courses: [CourseId],
  spare_seats: [Int],
) -> List<Offer> {
  claim is_schedule(offers, courses, result)

  var choices = courses.map(course => roomiest_at_each_time(offers[course], spare_seats))
  var schedule = choose_one_of_each(choices) else panic("these courses were found to fit")
  for at in 0..courses.size {
    invariant every i, course in courses {
      course < offers.size and every offer in choices[i] { offers[course].has(offer) }
    }

    with_room = choices[at].filter(offer => spare_seats[offer.section] > 0)
    all_sections = replace(edit choices[at], with_room)
    if spare_seats[schedule[at].section] > 0 { continue }

    match choose_one_of_each(choices) {
      some(roomier) => schedule = roomier
      none => choices[at] = all_sections
    }
  }

  schedule
}

// Of sections that meet at the same time, only the roomiest matters. The roomiest of all is first.
fn roomiest_at_each_time(offers: [Offer], spare_seats: [Int]) -> List<Offer> {
  claim every offer in result { offers.has(offer) }

  var best = List<Offer>()
  for offer in offers {
    match best.find_where(other => other.span == offer.span) {
      some(at) => if spare_seats[offer.section] > spare_seats[best[at].section] { best[at] = offer }
      none => best.push(offer)
    }
  }

  best.sorted_by(offer => -spare_seats[offer.section])
}

// A course that's nearly full has few choices left, however many sections it has. The search has to
// start with those, or it would try every way of seating the other courses before it noticed.
fn choose_one_of_each(choices: [List<Offer>]) -> List<Offer>? {
  claim if result is some(schedule) {
    schedule.size == choices.size
      and every at, offer in schedule { choices[at].has(offer) }
      and every j in 0..schedule.size {
        every i in 0..j { not schedule[i].span.overlaps(schedule[j].span) }
      }
  }

  var order: List<Size> = List.filled_by(choices.size, at => at)
  order.sort_by(at => choices[at].size)

  // Each course has one turn, so putting its offer back in place overwrites no other.
  prove every j in 0..order.size {
    every i in 0..j { order[i] != order[j] }
  }

  found = try find_schedule(choices, order)
  var schedule = copy found
  for turn, at in order {
    invariant every done in 0..turn { schedule[order[done]] == found[done] }

    schedule[at] = found[turn]
  }

  schedule
}
