// Whether courses fit depends only on when their sections meet.
part of matching

spec fn has_times_of(these: [Offer], those: [Offer]) -> Bool {
  every offer in those {
    any other in these { other.span == offer.span }
  }
}

spec fn stand_in(offers: [List<Offer>], course: Size, offer: Offer) -> Offer {
  listed = offers.get(course) else return offer
  at = listed.find_where(other => other.span == offer.span) else return offer
  listed[at]
}

proof fn only_times_matter(these: [List<Offer>], those: [List<Offer>], courses: [Size]) {
  require these.size == those.size
  require every course, listed in those { has_times_of(these[course], listed) }
  claim if has_no_schedule(these, courses) { has_no_schedule(those, courses) }

  prove every schedule: List<Offer> {
    if is_schedule(those, courses, schedule) { not has_no_schedule(these, courses) }
  } by {
    prove is_schedule(
      these,
      courses,
      range_list(0, courses.size).map(at => stand_in(these, courses[at], schedule[at])),
    )
  }
}
