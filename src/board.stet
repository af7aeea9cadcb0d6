// Where each section is, and which are pinned. This is the only module that can change that, so the
// claims on Board hold for every board that's drawn, saved or printed.
import ./closure { Closure, first_closure, meets_when_closed }
import ./school { School, Section, SectionId }
import ./span { Period, Span }

// The period in which a section starts, or none if it's unplaced.
pub type Lane = Period?

pub type Board {
  pub readonly school: Frozen<School>,
  pub readonly lanes: List<Lane>,
  pub readonly is_pinned: List<Bool>,
}
  claim @lanes.size == @school.sections.size
  claim @is_pinned.size == @lanes.size
  // Only a placed section is pinned.
  claim every id, lane in @lanes {
    if @is_pinned[id] { lane is not none }
  }
  // Both halves of a double are inside the day.
  claim every id, lane in @lanes {
    if lane is some(first) { first + @school.sections[id].length <= @school.periods.size }
  }
  // No section, nor either half of a double, is in a period that's closed to it.
  claim every id, lane in @lanes {
    if lane is some(first) { not meets_when_closed(@school, @school.sections[id], first) }
  }
  // No teacher or room is booked twice in a period.
  claim every a, one in @school.sections {
    every b, other in @school.sections {
      if a != b { not is_double_booking(one, @lanes[a], other, @lanes[b]) }
    }
  }

// Each section that's pinned on either board is in the same lane on both.
pub spec fn pins_hold(one: Board, other: Board) -> Bool {
  one.lanes.size == other.lanes.size and every id, lane in one.lanes {
    if one.is_pinned[id] or other.is_pinned[id] { other.lanes[id] == lane }
  }
}

pub spec fn is_double_booking(
  one: Section,
  one_lane: Lane,
  other: Section,
  other_lane: Lane,
) -> Bool {
  one_first = one_lane else return false
  other_first = other_lane else return false
  (one.teacher == other.teacher or one.room == other.room)
    and one_first < other_first + other.length
    and other_first < one_first + one.length
}

// Section `other` has section `id`'s teacher or room, if that were in `lane`.
pub spec fn is_in_the_way(board: Board, id: Int, lane: Lane, other: Int) -> Bool {
  sections = board.school.sections
  0 <= id < sections.size
    and 0 <= other < sections.size
    and other != id
    and is_double_booking(sections[id], lane, sections[other], board.lanes[other])
}

pub spec fn sections_in_the_way(board: Board, id: Int, lane: Lane) -> [Int] {
  range_list(0, board.lanes.size).filter(other => is_in_the_way(board, id, lane, other))
}

pub type Refusal =
  | past_end_of_day
  | closed(Closure)
  | pinned(SectionId)      // That section would have to move.
  | booked(by: SectionId)  // That section has the teacher or the room.

// Returns a board with every section unplaced.
pub fn Board.new(take school: School) -> Board {
  lanes = List<Lane>.filled(school.sections.size, none)
  is_pinned = List.filled(school.sections.size, false)
  Board { school: Frozen.of(school), lanes, is_pinned }
}

pub fn Board.span_of(self, id: SectionId) -> Span? {
  Span { first: try @lanes[id], length: @school.sections[id].length }
}

// Returns the sections that have this one's teacher or room, if it were to start in `first`.
pub fn Board.blockers(self, id: SectionId, first: Period) -> List<SectionId> {
  claim result.map(found => Int(found)) == sections_in_the_way(self, id, first)
  claim every found in result { found < @lanes.size }
  claim every other_id, other in @school.sections {
    result.has(other_id)
      == (other_id != id
        and is_double_booking(@school.sections[id], first, other, @lanes[other_id]))
  }

  section = @school.sections[id]
  wanted = Span { first, length: section.length }
  @school.section_ids().filter(other_id => {
    other = @school.sections[other_id]
    other_id != id
      and (other.teacher == section.teacher or other.room == section.room)
      and @span_of(other_id) is some(taken)
      and taken.overlaps(wanted)
  })
}

// Returns why a section could never start in `first`, wherever the others were.
pub fn Board.why_not_open(self, id: SectionId, first: Period) -> Refusal? {
  section = @school.sections[id]
  if first + section.length > @school.periods.size { return :past_end_of_day }
  :closed(try first_closure(@school, section, first))
}

pub fn Board.place(edit self, id: SectionId, first: Period) {
  require id < @lanes.size
  claim identical(@school, old @school)
  claim @is_pinned == old @is_pinned and pins_hold(old self, self)
  claim @lanes == if succeeds { (old @lanes).with_item_at(id, first) } else { old @lanes }

  // A section that isn't pinned is never refused a place that's open and free.
  claim if fails {
    @is_pinned[id]
      or first + @school.sections[id].length > @school.periods.size
      or meets_when_closed(@school, @school.sections[id], first)
      or any other_id, other in @school.sections {
        other_id != id and is_double_booking(@school.sections[id], first, other, @lanes[other_id])
      }
  }

  if @is_pinned[id] { fail Refusal.pinned(id) }
  if @why_not_open(id, first) is some(refusal) { fail refusal }
  if @blockers(id, first).first() is some(blocker) { fail Refusal.booked(blocker) }
  @lanes[id] = first
}

pub fn Board.unplace(edit self, id: SectionId) {
  claim identical(@school, old @school)
  claim @is_pinned == old @is_pinned and fails == @is_pinned[id]
  claim @lanes == if succeeds { (old @lanes).with_item_at(id, none) } else { old @lanes }

  if @is_pinned[id] { fail Refusal.pinned(id) }
  @lanes[id] = none
}

pub fn Board.set_pinned(edit self, id: SectionId, is_pinned: Bool) {
  require id < @lanes.size and @lanes[id] is not none

  @is_pinned[id] = is_pinned
}

// Says "period 3", "periods 3-4", "Lunch" or "unplaced".
pub fn Board.whereabouts(self, id: SectionId) -> Text {
  span = @span_of(id) else return "unplaced"
  @school.span_phrase(span)
}

// Says why section `id` was refused on this board.
pub fn Board.explain(self, id: SectionId, refusal: Refusal) -> Text {
  match refusal {
    :past_end_of_day => "a double period can't start in the last period"
    :closed(closure) => closure.reason(@school)
    :pinned(pinned) => "{@school.sections[pinned].name} is pinned"
    :booked(blocker) => @explain_booking(id, blocker)
  }
}

fn Board.explain_booking(self, id: SectionId, blocker: SectionId) -> Text {
  other = @school.sections[blocker]
  when = @whereabouts(blocker)
  if other.teacher == @school.sections[id].teacher {
    "{@school.teachers[other.teacher]} teaches {other.name} in {when}"
  } else {
    "room {@school.rooms[other.room].name} has {other.name} in {when}"
  }
}
