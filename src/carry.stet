// A section that has been picked up, and what dropping it in each lane would do.
import ./board { Board, Refusal }
import ./grid { column_of, lane_at }
import ./moves { Preview, preview }
import ./school { SectionId }

pub type Outcome = stays | allowed(Preview) | refused(Refusal)

pub type Carry {
  pub readonly section: SectionId,
  // The column that the section, or the first half of a double, is held over.
  pub readonly column: Size,
  // One for each of the grid's columns.
  pub readonly outcomes: Frozen<List<Outcome>>,
}

pub fn Carry.new(board: Board, section: SectionId) -> Carry {
  outcomes =
    List.filled_by(board.school.periods.size + 1, column => outcome_of(board, section, column))
  Carry { section, column: column_of(board.lanes[section]), outcomes: Frozen.of(outcomes) }
}

fn outcome_of(board: Board, section: SectionId, column: Size) -> Outcome {
  if lane_at(column) == board.lanes[section] { return :stays }
  previewed = preview(board, section, lane_at(column)) catch refusal { return :refused(refusal) }
  :allowed(previewed)
}

pub fn Carry.outcome(self) -> read Outcome { @outcomes.value[@column] }

// Stops at the first and last lanes.
pub fn Carry.slide(edit self, right: Int) {
  @column = (@column + right).clamp(0, @outcomes.value.size - 1)
}
