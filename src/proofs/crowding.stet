// The trial seating works on offers, and its claim speaks of the board's sections.
part of crowding

proof fn schedule_gives_seating(
  board: Board,
  offers: [List<Offer>],
  requested: [CourseId],
  kept: [CourseId],
  schedule: [Offer],
) {
  require are_offers_on(board, offers), is_schedule(offers, kept, schedule)
  require every course in kept { requested.has(course) }
  require has_no_schedule(offers, requested) or kept == requested
  claim is_valid_seating(board, requested, schedule.map(offer => offer.section))

  schedules_are_choices(board, offers, requested)
}
