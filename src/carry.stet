// A section that has been picked up, and what dropping it in each lane would do.
import ./board { Board, Lane, Refusal }
import ./clashes { students_with_clashes }
import ./drop_rule { lanes_after_drop }
import ./grid { column_of, lane_at }
import ./moves { Preview, has_exact_numbers, is_move, preview }
import ./school { SectionId }

part proofs/carry

pub type Outcome = stays | allowed(Preview) | refused(Refusal)

fn Outcome.gain(self) -> Int {
  match self {
    :allowed(previewed) => previewed.gain
    :stays | :refused(_) => 0
  }
}

pub type Carry {
  pub readonly section: SectionId,
  // The column that the section, or the first half of a double, is held over.
  pub readonly column: Size,
  // One for each of the grid's columns.
  pub readonly outcomes: Frozen<List<Outcome>>,
}
  claim @column < @outcomes.value.size

// Each lane's outcome is what dropping the section there would do to this board.
pub spec fn Carry.is_true_of(self, board: Board) -> Bool {
  @outcomes.value.size == board.school.periods.size + 1
    and every column, outcome in @outcomes.value { is_outcome(board, @section, column, outcome) }
}

pub spec fn is_outcome(board: Board, section: SectionId, column: Size, outcome: Outcome) -> Bool {
  lane = lane_at(column)
  match outcome {
    :stays => section < board.lanes.size and board.lanes[section] == lane
    :refused(_) => lanes_after_drop(board, section, lane) is none
    :allowed(previewed) => is_move(board, section, lane, previewed.swapped, previewed.after)
      and lanes_after_drop(board, section, lane) == previewed.after.lanes
      and has_exact_numbers(board, previewed)
  }
}

// Wherever else the section is dropped, at least `fewest` students have a clash.
pub spec fn no_drop_beats(board: Board, section: SectionId, fewest: Int) -> Bool {
  section < board.lanes.size and every lane: Lane {
    every after: Board {
      if lane != board.lanes[section] and is_board_after_drop(board, section, lane, after) {
        students_with_clashes(after) >= fewest
      }
    }
  }
}

spec fn is_board_after_drop(board: Board, section: SectionId, lane: Lane, after: Board) -> Bool {
  identical(after.school, board.school)
    and after.is_pinned == board.is_pinned
    and lanes_after_drop(board, section, lane) == after.lanes
}

pub fn Carry.new(board: Board, section: SectionId) -> Carry {
  claim result.section == section and result.is_true_of(board)

  outcomes =
    List.filled_by(board.school.periods.size + 1, column => outcome_of(board, section, column))
  Carry { section, column: column_of(board.lanes[section]), outcomes: Frozen.of(outcomes) }
}

fn outcome_of(board: Board, section: SectionId, column: Size) -> Outcome {
  claim is_outcome(board, section, column, result)

  if lane_at(column) == board.lanes[section] { return :stays }
  previewed = preview(board, section, lane_at(column)) catch refusal { return :refused(refusal) }
  :allowed(previewed)
}

pub fn Carry.outcome(self) -> read Outcome { @outcomes.value[@column] }

// Returns the earliest column with the largest gain, or none if no lane gains.
pub fn Carry.best_column(self) -> Size? {
  claim if result is some(best) {
    @outcomes.value.get(best) is some(:allowed(chosen))
      and chosen.gain > 0
      and every column, outcome in @outcomes.value {
        if outcome is :allowed(other) {
          other.gain < chosen.gain or (other.gain == chosen.gain and best <= column)
        }
      }
  } else {
    every outcome in @outcomes.value {
      if outcome is :allowed(other) { other.gain <= 0 }
    }
  }

  best = try @outcomes.value.find_max_by(outcome => outcome.gain())
  if @outcomes.value[best].gain() > 0 { best } else { none }
}

// Stops at the first and last lanes.
pub fn Carry.slide(edit self, right: Int) {
  claim @section == old @section and identical(@outcomes, old @outcomes)

  @column = (@column + right).clamp(0, @outcomes.value.size - 1)
}
