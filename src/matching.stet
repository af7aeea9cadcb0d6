// Matches one student's courses to sections that meet in different periods.
//
// With double periods this is no longer a bipartite matching. So `find_schedule` tries three things
// in turn, and most students need only the first two:
// 1. It gives each course its earliest offer that's still free, which often fits.
// 2. It looks for a bottleneck, which shows that nothing can fit.
// 3. It searches, and backtracks. The search remembers its dead ends, so it tries each set of busy
//    periods at most once for a course. After many of those, it looks for bottlenecks as it goes.
import ./bottleneck { has_bottleneck, is_one_of_each }
import ./span { Span }

part proofs/matching

// A section that's on the board, by its position in the school's list.
pub data Offer { section: Size, span: Span }

// A schedule has one offer for each of `courses`, and no two of them meet at once. Here and below,
// `offers` has a list for each of the school's courses, and `courses` has positions in it.
pub spec fn is_schedule(offers: [List<Offer>], courses: [Size], schedule: [Offer]) -> Bool {
  schedule.size == courses.size
    and every i, course in courses { course < offers.size and offers[course].has(schedule[i]) }
    and every j in 0..schedule.size {
      every i in 0..j { not schedule[i].span.overlaps(schedule[j].span) }
    }
}

pub spec fn has_no_schedule(offers: [List<Offer>], courses: [Size]) -> Bool {
  every schedule: List<Offer> { not is_schedule(offers, courses, schedule) }
}

// When each course meets, which is all that decides whether some courses fit together. A large
// school has dozens of sections that meet at once, and a search that fails would try them all. So
// ask this whether courses fit, and call `find_schedule` only to choose their sections.
pub type Times { one_at_each_time: List<List<Offer>> }

pub fn Times.new(offers: [List<Offer>]) -> Times {
  claim every courses: List<Size> {
    result.rules_out(courses) == has_no_schedule(offers, courses)
  }

  kept = offers.map(listed => first_at_each_time(listed))
  prove every courses: List<Size> {
    has_no_schedule(kept, courses) == has_no_schedule(offers, courses)
  } by {
    only_times_matter(offers, kept, courses)
    only_times_matter(kept, offers, courses)  // The same holds the other way round.
  }

  Times { one_at_each_time: kept }
}

pub spec fn Times.rules_out(self, courses: [Size]) -> Bool {
  has_no_schedule(@one_at_each_time, courses)
}

pub fn Times.can_fit(self, courses: [Size]) -> Bool {
  claim result == not @rules_out(courses)

  find_schedule(@one_at_each_time, courses) is not none
}

fn first_at_each_time(offers: [Offer]) -> List<Offer> {
  claim has_times_of(result, offers) and has_times_of(offers, result)

  var kept = List<Offer>()
  for offer in offers {
    if not kept.any(other => other.span == offer.span) { kept.push(offer) }
  }

  kept
}

// Returns a schedule if there is one. It prefers each course's earlier offers, and is fastest when
// the courses with the fewest offers come first.
pub fn find_schedule(offers: [List<Offer>], courses: [Size]) -> List<Offer>? {
  claim if result is some(schedule) { is_schedule(offers, courses, schedule) }
  claim (result is none) == has_no_schedule(offers, courses)

  if first_fit(offers, courses) is some(schedule) { return schedule }
  start = Progress { matched: 0, busy: [] }
  if is_hemmed_in(offers, courses, start) { return none }

  var dead_ends = Set<Progress>()
  finish(offers, courses, start, edit dead_ends)
}

// Gives each course in turn its earliest offer that's still free, as the search would at first.
fn first_fit(offers: [List<Offer>], courses: [Size]) -> List<Offer>? {
  claim if result is some(schedule) { is_schedule(offers, courses, schedule) }

  var schedule = List<Offer>()
  schedule.reserve(courses.size)
  for course in courses {
    free = offers[course].first_where(
      offer => not schedule.any(taken => taken.span.overlaps(offer.span))
    )
    schedule.push(try free)
  }

  schedule
}

// How many courses have been matched, and the periods that they take. The periods are kept sorted,
// so that two ways of filling the same ones are equal.
data Progress { matched: Size, busy: List<Int> }

fn Progress.is_free(self, span: Span) -> Bool {
  not @busy.has(span.first) and not @busy.has(span.last())
}

fn Progress.after_taking(self, span: Span) -> Progress {
  claim result.matched == @matched + 1
  claim every other: Span {
    result.is_free(other) == (@is_free(other) and not span.overlaps(other))
  }

  var busy = copy @busy
  busy.push(span.first)
  if span.length == 2 { busy.push(span.last()) }
  busy.sort()
  Progress { matched: @matched + 1, busy }
}

// `rest` is a schedule for the courses that remain, in the periods that remain.
spec fn finishes(
  offers: [List<Offer>],
  courses: [Size],
  progress: Progress,
  rest: [Offer],
) -> Bool {
  progress.matched <= courses.size
    and is_schedule(offers, courses[progress.matched..], rest)
    and every offer in rest { progress.is_free(offer.span) }
}

spec fn is_dead_end(offers: [List<Offer>], courses: [Size], progress: Progress) -> Bool {
  every rest: List<Offer> { not finishes(offers, courses, progress, rest) }
}

// The number of dead ends after which a search starts to look for bottlenecks. Looking costs more
// than a step of the search, so it's kept for searches that are going badly. The number changes no
// answer, and 20 is only a round one: from 0 to 100, most schools take about as long. With 1,000, a
// long day of singles is slower, but a day that's packed with doubles, where looking is in vain, is
// quicker.
const patience = 20

fn is_hemmed_in(offers: [List<Offer>], courses: [Size], progress: Progress) -> Bool {
  proved require progress.matched <= courses.size
  claim if result { is_dead_end(offers, courses, progress) }

  free_spans = courses[progress.matched..].map(course => {
    offers[course].map(offer => offer.span).filter(span => progress.is_free(span))
  })

  prove every rest: List<Offer> {
    if finishes(offers, courses, progress, rest) {
      is_one_of_each(free_spans, rest.map(offer => offer.span))
    }
  }

  has_bottleneck(free_spans)
}

fn finish(
  offers: [List<Offer>],
  courses: [Size],
  progress: Progress,
  edit dead_ends: Set<Progress>,
) -> List<Offer>? {
  proved require progress.matched <= courses.size
  proved require every known in dead_ends { is_dead_end(offers, courses, known) }
  claim every known in dead_ends { is_dead_end(offers, courses, known) }
  claim if result is some(rest) { finishes(offers, courses, progress, rest) }
  claim if result is none { is_dead_end(offers, courses, progress) }

  if progress.matched == courses.size { return List<Offer>() }
  if dead_ends.has(progress) { return none }

  if dead_ends.size > patience and is_hemmed_in(offers, courses, progress) { return none }

  choices = offers[courses[progress.matched]]
  for at, offer in choices {
    invariant every rest: List<Offer> {
      if finishes(offers, courses, progress, rest) { not choices[..at].has(rest[0]) }
    }

    if not progress.is_free(offer.span) { continue }
    next = progress.after_taking(offer.span)
    if finish(offers, courses, next, edit dead_ends) is some(rest) { return [offer] + rest }

    // A schedule that began with this offer would have had a tail for that call to find.
    prove every rest: List<Offer> {
      if finishes(offers, courses, progress, rest) and rest[0] == offer {
        finishes(offers, courses, next, rest[1..])
      }
    }
  }

  dead_ends.add(progress)
  none
}
