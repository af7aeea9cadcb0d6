// Finds periods that are too few for the courses that need them, as when three courses meet only in
// periods 1 and 2. A search would try every way of seating the other courses before it noticed.
import ./span { Span }

part proofs/bottleneck

// Here `courses` has a list for each course, of the times at which it could be taken.
pub spec fn is_one_of_each(courses: [List<Span>], taken: [Span]) -> Bool {
  taken.size == courses.size
    and every i, spans in courses { spans.has(taken[i]) }
    and are_apart(taken)
}

spec fn are_apart(spans: [Span]) -> Bool {
  every j in 0..spans.size {
    every i in 0..j { not spans[i].overlaps(spans[j]) }
  }
}

// Single periods that don't fit always have a bottleneck. With doubles there may be none.
pub fn has_bottleneck(courses: [List<Span>]) -> Bool {
  claim if result {
    every taken: List<Span> { not is_one_of_each(courses, taken) }
  }

  // The claim rests on this count alone, however the periods were found.
  periods = contested_periods(courses) else return false
  prove every taken: List<Span> {
    if is_one_of_each(courses, taken) {
      courses.sum(spans => fewest_needed(spans, periods)) <= periods.size
    }
  } by {
    needs_are_met(courses, taken, periods)
    no_period_is_used_twice(taken, periods)
  }

  courses.sum(spans => fewest_needed(spans, periods)) > periods.size
}

// The fewest of these periods that a course can do with. One that never meets can't do with none.
fn fewest_needed(spans: [Span], periods: [Int]) -> Int {
  claim every span in spans { result <= periods_used(span, periods) }

  spans.map(span => periods.count(period => span.covers(period))).min() else 1
}

// Gives each course as many periods as its shortest section has, though not always in a row. If one
// has to go without, returns the periods that it competed for.
fn contested_periods(courses: [List<Span>]) -> List<Int>? {
  var holders = Map<Int, Size>()
  for course, spans in courses {
    for _ in 0..(spans.map(span => span.length).min() else 1) {
      var tried = List<Int>()
      if not give_period(courses, course, edit holders, edit tried) { return tried }
    }
  }

  none
}

// Gives a course one more period, by finding another for the course that holds it if need be.
fn give_period(
  courses: [List<Span>],
  course: Size,
  edit holders: Map<Int, Size>,
  edit tried: List<Int>,
) -> Bool {
  for span in courses[course] {
    for period in span.first..=span.last() {
      if tried.has(period) { continue }
      tried.push(period)
      if holders.get(period) is some(holder)
          and not give_period(courses, holder, edit holders, edit tried) {
        continue
      }

      holders[period] = course
      return true
    }
  }

  false
}
