// Spans that are apart can't use more periods than there are.
part of bottleneck

spec fn periods_used(span: Span, periods: [Int]) -> Int {
  periods.count(period => span.covers(period))
}

proof fn needs_are_met(courses: [List<Span>], taken: [Span], periods: [Int]) {
  require is_one_of_each(courses, taken)
  claim courses.sum(spans => fewest_needed(spans, periods))
    <= taken.sum(span => periods_used(span, periods))

  if taken.size > 0 { needs_are_met(courses[1..], taken[1..], periods) }
}

proof fn no_period_is_used_twice(taken: [Span], periods: [Int]) {
  require are_apart(taken)
  claim taken.sum(span => periods_used(span, periods)) <= periods.size

  prove every period in periods { taken.sum(span => Int(span.covers(period))) <= 1 }

  sum_by_rows_or_columns(
    taken,
    periods,
    (span, period) => Int(span.covers(period)),
    span => periods_used(span, periods),
    period => taken.sum(span => Int(span.covers(period))),
  )
}
