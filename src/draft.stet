// A rough first timetable. While most sections are unplaced, no one move gets a student every
// class, so the previews have nothing to say until there's a draft.
import random
import ./board { Board }

// Spreads each course's unplaced sections over the day, without looking at the requests. A section
// with no free period stays unplaced.
pub fn fill(start: Board) -> Board {
  claim identical(result.school, start.school)
  claim every id, lane in start.lanes { lane is none or result.lanes[id] == lane }

  school = start.school
  var board = copy start
  var tie_breaker = random.new(1)  // The seed is fixed, so that a board always fills the same way.
  doubles_first = school.section_ids().sorted_by(id => -school.sections[id].length)
  for id in doubles_first {
    invariant every kept, lane in start.lanes { lane is none or board.lanes[kept] == lane }

    if start.lanes[id] is not none { continue }
    siblings = school.courses[school.sections[id].course].sections
    var periods: List<Size> = List.filled_by(school.periods.size, period => period)
    tie_breaker.shuffle(edit periods)
    periods.sort_by(period => siblings.count(sibling => board.lanes[sibling] == period))
    for first in periods {
      board.place(id, first) catch _ { continue }
      break
    }
  }

  board
}
