// The search works on offers, and the rule speaks of the board's sections. These lemmas turn a
// schedule of one kind into the other.
part of clashes

pub proof fn schedules_are_choices(board: Board, offers: [List<Offer>], courses: [CourseId]) {
  require are_offers_on(board, offers)
  claim has_no_schedule(offers, courses) == no_choice_fits(board, courses)

  prove every schedule: List<Offer> {
    if is_schedule(offers, courses, schedule) { not no_choice_fits(board, courses) }
  } by {
    schedule_gives_choice(board, offers, courses, schedule)
  }

  prove every choice: List<SectionId> {
    if choice_fits(board, courses, choice) { not has_no_schedule(offers, courses) }
  } by {
    choice_gives_schedule(board, offers, courses, choice)
  }
}

proof fn schedule_gives_choice(
  board: Board,
  offers: [List<Offer>],
  courses: [CourseId],
  schedule: [Offer],
) {
  require are_offers_on(board, offers), is_schedule(offers, courses, schedule)
  claim choice_fits(board, courses, schedule.map(offer => offer.section))
}

proof fn choice_gives_schedule(
  board: Board,
  offers: [List<Offer>],
  courses: [CourseId],
  choice: [SectionId],
) {
  require are_offers_on(board, offers), choice_fits(board, courses, choice)
  claim is_schedule(offers, courses, choice.map(id => Offer {
    section: id,
    span: placed_span(board, id),
  }))
}
