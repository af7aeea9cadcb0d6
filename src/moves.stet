// What dropping a section in a lane would do.
import ./board { Board, Lane, Refusal }
import ./clashes { clashing_students, students_with_clashes }
import ./school { SectionId }
import ./span { Span }

// A preview holds the board that it describes, and making the move means adopting that board. So
// the two can't disagree.
pub data Preview {
  after: Board,
  swapped: List<SectionId>,
  // The change in the number of students who can get every class. A loss is negative.
  gain: Int,
  // The students who had no clash, and would have one.
  hurt: Size,
}

// The students who had a clash, and would have none.
pub fn Preview.helped(self) -> Int { @gain + @hurt }

pub fn Preview.signed_gain(self) -> Text {
  if @gain > 0 { "+{@gain}" } else { "{@gain}" }
}

pub fn preview(board: Board, id: SectionId, lane: Lane) -> Preview {
  claim if succeeds {
    identical(result.after.school, board.school)
      and result.gain == students_with_clashes(board) - students_with_clashes(result.after)
  }

  claim if succeeds { result.after.lanes[id] == lane }
  claim if succeeds { moved_only(board, result.after, [id] + result.swapped) }

  var after = copy board
  swapped = move_section(edit after, id, lane)
  clashing_before = clashing_students(board)
  clashing_after = clashing_students(after)
  had_clash = Set.of(clashing_before)
  Preview {
    after,
    swapped,
    gain: clashing_before.size - clashing_after.size,
    hurt: clashing_after.count(student => not had_clash.has(student)),
  }
}

pub spec fn moved_only(before: Board, after: Board, moved: [SectionId]) -> Bool {
  identical(after.school, before.school)
    and every id, lane in before.lanes { moved.has(id) or after.lanes[id] == lane }
}

// A teacher's day is nearly full, so most lanes are taken. The sections that are in the way
// therefore trade places with this one, if they can. Returns those sections.
fn move_section(edit board: Board, id: SectionId, lane: Lane) -> List<SectionId> {
  claim if succeeds {
    moved_only(old board, board, [id] + result) and board.lanes[id] == lane
  }

  origin = board.span_of(id)
  board.unplace(id)
  first = lane else return []
  in_the_way = board.blockers(id, first)
  for other in in_the_way { board.unplace(other) }

  board.place(id, first)

  for other in in_the_way {
    vacated = origin else fail Refusal.booked(other)
    if not place_over(edit board, other, vacated) { fail Refusal.booked(other) }
  }

  in_the_way
}

// Puts a section in the earliest free place that uses one of the vacated periods, if there is one.
fn place_over(edit board: Board, id: SectionId, vacated: Span) -> Bool {
  claim moved_only(old board, board, [id])

  earliest = max(vacated.first + 1 - board.school.sections[id].length, 0)
  for first in earliest..=vacated.last() {
    board.place(id, first) catch _ { continue }
    return true
  }

  false
}
