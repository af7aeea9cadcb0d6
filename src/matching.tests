fn single(first: Size) -> Offer { Offer { section: 0, span: Span { first, length: 1 } } }
fn double(first: Size) -> Offer { Offer { section: 0, span: Span { first, length: 2 } } }

fn match_all(offers: List<List<Offer>>) -> List<Offer>? {
  find_schedule(offers, List.filled_by(offers.size, course => course))
}

test "a course gives way to one that has no other period" {
  expect match_all([[single(0), single(1)], [single(0)]]) == [single(1), single(0)]
}

test "a double needs both of its periods" {
  expect match_all([[double(0)], [single(each(0, 1))]]) is none
  expect match_all([[single(1)], [double(0), double(1), double(2)]]) == [single(1), double(2)]
}

test "no requests always fit, and a course with no section never does" {
  expect match_all([]) == []
  expect match_all([[single(0)], []]) is none
}

test "13 courses in 12 periods are refused without trying all 479 million orders" {
  expect match_all(List.filled(13, List.filled_by(12, period => single(period)))) is none
}

// The model lists every choice of sections, and counts the classes that each has in a period.
fn model_fits(offers: [List<Offer>]) -> Bool {
  var choices: List<List<Int>> = [[]]
  for sections in offers {
    choices = choices.flat_map(periods => sections.map(offer => {
      periods + List.filled_by(offer.span.length, half => offer.span.first + half)
    }))
  }

  choices.any(periods => Set.of(periods).size == periods.size)
}

type FewPeriods = Int where 0 <= it < 6
type FewSections = List<(FewPeriods, Bool)> where 1 <= it.size <= 3
type FewCourses = List<FewSections> where it.size <= 6

test "a schedule is found just when trying every choice finds one" (courses: FewCourses) {
  offers = courses.map(sections => sections.map(((first, is_double)) => {
    if is_double { double(first) } else { single(first) }
  }))

  expect (match_all(offers) is not none) == model_fits(offers)
}

test "21 doubles in 41 periods are refused at once" {
  expect match_all(List.filled(21, List.filled_by(40, period => double(period)))) is none
}

test "single periods have a bottleneck just when no choice fits" (courses: FewCourses) {
  offers = courses.map(sections => sections.map(((first, _)) => single(first)))
  spans = offers.map(sections => sections.map(offer => offer.span))
  expect has_bottleneck(spans) == not model_fits(offers)
}

test "keeping one section at each time changes no schedule" (courses: FewCourses) {
  offers = courses.map(sections => sections.map(((first, is_double)) => {
    if is_double { double(first) } else { single(first) }
  }))

  kept = Times(offers.map(sections => sections + sections)).one_at_each_time
  expect kept.all(sections => Set.of(sections).size == sections.size)
  expect match_all(kept) == match_all(offers)
}
