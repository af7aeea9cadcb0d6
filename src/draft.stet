// A rough first timetable. While most sections are unplaced, no one move gets a student every
// class, so the previews have nothing to say until there's a draft.
import random
import ./board { Board }
import ./school { SectionId }

// Spreads each course's unplaced sections over the day, without looking at the requests. A section
// with no free, open period stays unplaced.
pub fn fill(start: Board) -> Board {
  claim identical(result.school, start.school)
  claim result.is_pinned == start.is_pinned
  claim every id, lane in start.lanes { lane is none or result.lanes[id] == lane }

  school = start.school
  var board = copy start
  var tie_breaker = random.new(1)  // The seed is fixed, so that a board always fills the same way.
  for id in fewest_open_places_first(start) {
    if start.lanes[id] is not none { continue }
    siblings = school.courses[school.sections[id].course].sections
    var periods: List<Size> = List.filled_by(school.periods.size, period => period)
    tie_breaker.shuffle(edit periods)
    periods.sort_by(period => siblings.count(sibling => board.lanes[sibling] == period))
    for first in periods {
      board.place(id, first) catch _ { continue }
      break
    }
  }

  board
}

// Places that are booked count too. Where nothing is closed, this puts the doubles first.
fn fewest_open_places_first(board: Board) -> List<SectionId> {
  ids = board.school.section_ids()
  day: List<Size> = List.filled_by(board.school.periods.size, period => period)
  open_places = ids.map(id => day.count(first => board.why_not_open(id, first) is none))
  ids.sorted_by(id => open_places[id])
}
