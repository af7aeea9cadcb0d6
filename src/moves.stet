// What dropping a section in a lane would do.
import ./board { Board, Lane, Refusal, is_double_booking, pins_hold, sections_in_the_way }
import ./clashes {
  clashing_students, has_clash, ids_with_clashes, placed_span, students_with_clashes,
}
import ./drop_rule {
  can_trade_into, earliest_place, is_stopped_by_a_pin, lanes_after_drop, lanes_after_trades,
  lanes_before_trades, origin_of,
}
import ./school { SectionId }
import ./span { Span }

part proofs/moves

// A preview holds the board that it describes, and making the move means adopting that board. So
// the two can't disagree.
pub data Preview {
  after: Board,
  swapped: List<SectionId>,
  // The change in the number of students who can get every class. A loss is negative.
  gain: Int,
  // The students who had no clash, and would have one.
  hurt: Size,
}

// The students who had a clash, and would have none.
pub fn Preview.helped(self) -> Int {
  claim result == @gain + @hurt  // This is the sum that `has_exact_numbers` speaks of.

  @gain + @hurt
}

// Writes a gain as in "+2", "0" or "-1".
pub fn signed(gain: Int) -> Text {
  if gain > 0 { "+{gain}" } else { "{gain}" }
}

pub fn preview(board: Board, id: SectionId, lane: Lane) -> Preview {
  require id < board.lanes.size
  claim if fails { lanes_after_drop(board, id, lane) is none }
  claim if succeeds { lanes_after_drop(board, id, lane) == result.after.lanes }
  claim if succeeds { is_move(board, id, lane, result.swapped, result.after) }
  claim if succeeds { has_exact_numbers(board, result) }

  // No move shifts a pinned section, or adds or removes a pin.
  claim if succeeds {
    pins_hold(board, result.after) and result.after.is_pinned == board.is_pinned
  }

  var after = copy board
  swapped = move_section(edit after, id, lane)
  clashing_before = clashing_students(board)
  clashing_after = clashing_students(after)
  had_clash = Set.of(clashing_before)
  proof count_helped_and_hurt(board, after, clashing_before, clashing_after)
  prove every student in clashing_after { had_clash.has(student) == has_clash(board, student) }
  Preview {
    after,
    swapped,
    gain: clashing_before.size - clashing_after.size,
    hurt: clashing_after.count(student => not had_clash.has(student)),
  }
}

pub spec fn has_exact_numbers(before: Board, previewed: Preview) -> Bool {
  previewed.gain == students_with_clashes(before) - students_with_clashes(previewed.after)
    and previewed.gain + previewed.hurt == clashing_only_on(before, previewed.after)
    and previewed.hurt == clashing_only_on(previewed.after, before)
}

// The number of students who have a clash on `board`, and none on `other`.
pub spec fn clashing_only_on(board: Board, other: Board) -> Int {
  students = range_list(0, board.school.students.size)
  students.count(id => has_clash(board, id) and not has_clash(other, id))
}

// Section `id` is in its new lane. `swapped` has just the sections that were in its way, and each
// of those is still on the board, in a period that it had. Nothing else has moved.
pub spec fn is_move(
  before: Board,
  id: SectionId,
  lane: Lane,
  swapped: [SectionId],
  after: Board,
) -> Bool {
  sections = before.school.sections
  id < sections.size
    and moved_only(before, after, [id] + swapped)
    and after.lanes[id] == lane
    and every other, section in sections {
      swapped.has(other)
        == (other != id and is_double_booking(sections[id], lane, section, before.lanes[other]))
    }
    and every other in swapped {
      other < sections.size
        and after.lanes[other] is not none
        and before.lanes[id] is not none
        and placed_span(after, other).overlaps(placed_span(before, id))
    }
}

pub spec fn moved_only(before: Board, after: Board, moved: [SectionId]) -> Bool {
  identical(after.school, before.school)
    and after.is_pinned == before.is_pinned
    and every id, lane in before.lanes { moved.has(id) or after.lanes[id] == lane }
}

// A teacher's day is nearly full, so most lanes are taken. The sections that are in the way
// therefore trade places with this one, if they can. Returns those sections.
fn move_section(edit board: Board, id: SectionId, lane: Lane) -> List<SectionId> {
  require id < board.lanes.size
  claim if fails { lanes_after_drop(old board, id, lane) is none }
  claim if succeeds { lanes_after_drop(old board, id, lane) == board.lanes }
  claim if succeeds { is_move(old board, id, lane, result, board) }

  origin = board.span_of(id)
  board.unplace(id)
  prove origin == origin_of(old board, id)
  prove if lane is none {
    board.lanes == lanes_before_trades(old board, id, lane)
      and sections_in_the_way(old board, id, lane).size == 0
  }

  first = lane else return []

  // The end of the day and a closed period are given as the reason before a pin is.
  if board.why_not_open(id, first) is some(refusal) { fail refusal }
  in_the_way = board.blockers(id, first)
  spec waiting = sections_in_the_way(old board, id, lane)
  prove in_the_way.map(other => Int(other)) == waiting
  for at, other in in_the_way {
    invariant every each, was in (old board).lanes {
      board.lanes[each] == if each == id or in_the_way[..at].has(each) { none } else { was }
    }

    board.unplace(other)  // This fails if it's pinned.
  }

  board.place(id, first)
  prove board.lanes == lanes_before_trades(old board, id, lane)

  for at, other in in_the_way {
    invariant moved_only(old board, board, [id] + in_the_way) and board.lanes[id] == lane
    invariant lanes_after_drop(old board, id, lane)
      == lanes_after_trades(board.school, board.lanes, waiting[at..], origin)
    invariant every traded in in_the_way[..at] {
      board.lanes[traded] is not none
        and origin is some(span)
        and placed_span(board, traded).overlaps(span)
    }

    vacated = origin else fail Refusal.booked(other)
    if not place_over(edit board, other, vacated) { fail Refusal.booked(other) }
  }

  in_the_way
}

// Puts a section in the earliest free, open place that uses a vacated period, if there is one.
fn place_over(edit board: Board, id: SectionId, vacated: Span) -> Bool {
  proved require id < board.lanes.size and not board.is_pinned[id]
  claim moved_only(old board, board, [id])
  claim result == (earliest_place(board.school, (old board).lanes, id, vacated) is not none)
  claim if result {
    board.lanes == (old board).lanes.with_item_at(
      id,
      earliest_place(board.school, (old board).lanes, id, vacated),
    )
  }

  claim if result {
    board.lanes[id] is not none and placed_span(board, id).overlaps(vacated)
  }

  earliest = max(vacated.first + 1 - board.school.sections[id].length, 0)
  for first in earliest..=vacated.last() {
    invariant every tried in 0..first {
      not can_trade_into(board.school, board.lanes, id, vacated, tried)
    }

    board.place(id, first) catch _ { continue }
    return true
  }

  false
}
