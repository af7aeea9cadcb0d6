// NOTES.md's rule for where a drop leaves each section, and when it's refused. Only claims use it.
import ./board { Board, Lane, is_double_booking, is_in_the_way, sections_in_the_way }
import ./closure { meets_when_closed }
import ./school { School }
import ./span { Period, Span }

// Returns every section's lane after section `id` is dropped in `lane`, or none if that's refused.
pub spec fn lanes_after_drop(board: Board, id: Int, lane: Lane) -> List<Lane>? {
  section = try board.school.sections.get(id)
  if lane is some(first) and first + section.length > board.school.periods.size { return none }
  if lane is some(first) and meets_when_closed(board.school, section, first) { return none }
  if is_stopped_by_a_pin(board, id, lane) { return none }
  lifted = lanes_before_trades(board, id, lane)
  lanes_after_trades(
    board.school,
    lifted,
    sections_in_the_way(board, id, lane),
    origin_of(board, id),
  )
}

pub spec fn is_stopped_by_a_pin(board: Board, id: Int, lane: Lane) -> Bool {
  any other, is_pinned in board.is_pinned {
    is_pinned and (other == id or is_in_the_way(board, id, lane, other))
  }
}

pub spec fn origin_of(board: Board, id: Int) -> Span? {
  section = try board.school.sections.get(id)
  Span { first: try board.lanes[id], length: section.length }
}

// The carried section is down, and those that were in its way are off the board.
pub spec fn lanes_before_trades(board: Board, id: Int, lane: Lane) -> [Lane] {
  range_list(0, board.lanes.size).map(other => lane_before_trades(board, id, lane, other))
}

spec fn lane_before_trades(board: Board, id: Int, lane: Lane, other: Int) -> Lane {
  if other == id { return lane }
  if is_in_the_way(board, id, lane, other) { return none }
  try board.lanes.get(other)
}

// Each waiting section in turn takes the earliest free, open place that uses a vacated period.
pub spec fn lanes_after_trades(
  school: School,
  lanes: [Lane],
  waiting: [Int],
  vacated: Span?,
) -> List<Lane>? {
  next = waiting.first() else return lanes
  first = try earliest_place(school, lanes, next, try vacated)
  lanes_after_trades(school, lanes.with_item_at(next, first), waiting[1..], vacated)
}

pub spec fn earliest_place(school: School, lanes: [Lane], id: Int, vacated: Span) -> Lane {
  claim if result is some(first) { can_trade_into(school, lanes, id, vacated, first) }
  claim every other: Period {
    if can_trade_into(school, lanes, id, vacated, other) {
      result is some(first) and first <= other
    }
  }

  day = range_list(0, school.periods.size)
  prove every other: Period {
    if other < day.size { day[other] == other }
  }

  Period.of(try day.find_where(first => can_trade_into(school, lanes, id, vacated, first)))
}

pub spec fn can_trade_into(
  school: School,
  lanes: [Lane],
  id: Int,
  vacated: Span,
  first: Int,
) -> Bool {
  section = school.sections.get(id) else return false
  lanes.size == school.sections.size
    and 0 <= first <= school.periods.size - section.length
    and not meets_when_closed(school, section, first)
    and first < vacated.first + vacated.length
    and vacated.first < first + section.length
    and every other_id, other in school.sections {
      other_id == id or not is_double_booking(section, first, other, lanes[other_id])
    }
}
