// What the scheduler is looking at and doing. This module knows nothing about keys or the screen.
import ./board { Board }
import ./carry { Carry }
import ./folder
import ./grid { Cell, Grid }
import ./report { Report }
import ./school { School, SectionId }
import ./sheet { Mistake }

// A message that stays until the next key.
pub type Notice = done(Text) | problem(Text)

// The board as it was before a section was moved.
data EarlierBoard { board: Board, moved: SectionId }

// The App is copied for every key, so its large parts are Frozen.
pub type App {
  folder: Path,
  pub readonly report: Frozen<Report>,
  pub readonly cursor: Cell = Cell { row: 0, column: 0 },
  pub readonly carry: Carry? = none,
  pub notice: Notice? = none,
  // What the load left unplaced, until the scheduler has read it.
  pub warnings: List<Mistake> = [],
  history: List<Frozen<EarlierBoard>> = [],
}

pub fn App.new(take path: Path, take board: Board) -> App {
  var app = App { folder: path, report: Frozen.of(Report(board)) }
  if not app.school().sections.is_empty() { app.select(0) }
  app
}

pub fn App.board(self) -> read Board { @report.board }
pub fn App.school(self) -> read School { @report.board.school.value }

pub fn App.selected(self) -> SectionId? { Grid(@board()).section_at(@cursor) }

pub fn App.select(edit self, id: SectionId) { @cursor = Grid(@board()).cell_of(id) }

pub fn App.move_cursor(edit self, down: Int, right: Int) {
  @cursor = Grid(@board()).step(@cursor, down, right)
}

pub fn App.pick_up(edit self) {
  if @selected() is some(id) { @carry = Carry(@board(), id) }
}

pub fn App.slide(edit self, right: Int) {
  if edit @carry is some(held) { held.slide(right) }
}

pub fn App.put_back(edit self) { @carry = none }

// A section that can't be dropped stays in hand.
pub fn App.drop_section(edit self) {
  held = @carry else return
  name = @school().sections[held.section].name
  match held.outcome() {
    :stays => @put_back()
    :refused(_) => @notice = :problem("{name} can't go there. Esc puts it back.")
    :allowed(previewed) => {
      earlier = EarlierBoard { board: @board(), moved: held.section }
      if not @adopt(previewed.after, held.section) { return }
      @history.push(Frozen.of(earlier))
      @notice = :done(
        "{name}: now {@board().whereabouts(held.section)} ({previewed.signed_gain()}). Saved."
      )
    }
  }
}

pub fn App.undo(edit self) {
  earlier = @history.last() else {
    @notice = :problem("There's no move to undo.")
    return
  }

  if not @adopt(earlier.board, earlier.moved) { return }
  _ = @history.pop()
  name = @school().sections[earlier.moved].name
  @notice = :done("{name}: back to {@board().whereabouts(earlier.moved)}. Saved.")
}

// Changes to another board, but only once it has been saved. Returns false if it couldn't be.
fn App.adopt(edit self, board: Board, moved: SectionId) -> Bool {
  folder.save_timetable(@folder, board) catch e {
    @notice = :problem("Not moved, as it can't be saved: {e}")
    return false
  }

  @report = Frozen.of(Report(board))
  @carry = none
  @select(moved)
  true
}
