// What the scheduler is looking at and doing. This module knows nothing about keys or the screen.
import ./board { Board }
import ./carry { Carry }
import ./draft
import ./folder
import ./grid { Cell, Grid }
import ./report { Report }
import ./school { CourseId, School, SectionId }
import ./sheet { Mistake }

pub type Page = board | clashes | crowded

// A message that stays until the next key.
pub type Notice = done(Text) | problem(Text)

// The board as it was before a change. Undoing it puts the cursor on `moved`.
data EarlierBoard { board: Board, moved: SectionId, change: Text }

// The App is copied for every key, so its large parts are Frozen.
pub type App {
  folder: Path,
  pub readonly report: Frozen<Report>,
  pub readonly page: Page = :board,
  // The selected rows of the two lists.
  pub clash_row: Size = 0,
  pub crowded_row: Size = 0,
  pub readonly cursor: Cell = Cell { row: 0, column: 0 },
  pub readonly carry: Carry? = none,
  pub notice: Notice? = none,
  // What the load left unplaced, until the scheduler has read it.
  pub warnings: List<Mistake> = [],
  history: List<Frozen<EarlierBoard>> = [],
}

pub fn App.new(take path: Path, take board: Board) -> App {
  var app = App { folder: path, report: Frozen.of(Report(board)) }
  if not app.school().sections.is_empty() { app.select(0) }
  app
}

pub fn App.board(self) -> read Board { @report.board }
pub fn App.school(self) -> read School { @report.board.school.value }

pub fn App.selected(self) -> SectionId? { Grid(@board()).section_at(@cursor) }

pub fn App.turn_page(edit self, steps: Int) {
  @page = Page.all[(Int(@page) + steps).floor_mod(Page.all.size)]
}

pub fn App.show_board(edit self) { @page = :board }

pub fn App.select(edit self, id: SectionId) {
  @show_board()
  @cursor = Grid(@board()).cell_of(id)
}

pub fn App.select_course(edit self, id: CourseId) {
  course = @school().courses[id]
  match course.sections.first() {
    some(section) => @select(section)
    none => @notice = :problem("{course.name} has no section in sections.csv.")
  }
}

// Goes round the sections of the courses that clash, starting with those that affect the most
// students.
pub fn App.select_next_clashing(edit self) {
  affected = @school().sections.map(section => @report.students_clashing_over(section.course))
  clashing = @school().section_ids().filter(id => affected[id] > 0).sorted_by(id => -affected[id])
  if clashing.is_empty() {
    @notice = :done("No section is part of a clash.")
    return
  }

  next = if @selected() is some(id) and clashing.find(id) is some(at) { at + 1 } else { 0 }
  @select(clashing[next % clashing.size])
}

pub fn App.move_cursor(edit self, down: Int, right: Int) {
  @cursor = Grid(@board()).step(@cursor, down, right)
}

pub fn App.pick_up(edit self) {
  if @selected() is some(id) { @carry = Carry(@board(), id) }
}

pub fn App.slide(edit self, right: Int) {
  if edit @carry is some(held) { held.slide(right) }
}

pub fn App.put_back(edit self) { @carry = none }

// A section that can't be dropped stays in hand.
pub fn App.drop_section(edit self) {
  held = @carry else return
  name = @school().sections[held.section].name
  match held.outcome() {
    :stays => @put_back()
    :refused(_) => @notice = :problem("{name} can't go there. Esc puts it back.")
    :allowed(previewed) => {
      earlier = EarlierBoard { board: @board(), moved: held.section, change: "the move of {name}" }
      if not @adopt(previewed.after, held.section) { return }
      @history.push(Frozen.of(earlier))
      @notice = :done(
        "{name}: now {@board().whereabouts(held.section)} ({previewed.signed_gain()}). Saved."
      )
    }
  }
}

pub fn App.fill(edit self) {
  filled = draft.fill(@board())
  placed = @school().section_ids().filter(id => filled.lanes[id] != @board().lanes[id])
  moved = placed.first() else {
    @notice = :problem("There's no unplaced section that has a free period.")
    return
  }

  count = placed.size.with_noun("section")
  earlier = EarlierBoard { board: @board(), moved, change: "the placing of {count}" }
  if not @adopt(filled, moved) { return }
  @history.push(Frozen.of(earlier))
  @notice = :done("Placed {count}, as a rough draft. Saved.")
}

pub fn App.undo(edit self) {
  earlier = @history.last() else {
    @notice = :problem("There's no move to undo.")
    return
  }

  if not @adopt(earlier.board, earlier.moved) { return }
  _ = @history.pop()
  @notice = :done("Undid {earlier.change}. Saved.")
}

// Changes to another board, but only once it has been saved. Returns false if it couldn't be.
fn App.adopt(edit self, board: Board, moved: SectionId) -> Bool {
  folder.save_timetable(@folder, board) catch e {
    @notice = :problem("Not moved, as it can't be saved: {e}")
    return false
  }

  @report = Frozen.of(Report(board))
  @carry = none
  @select(moved)
  true
}

pub fn App.print_report(edit self) {
  path = folder.save_report(@folder, @report.printout()) catch e {
    @notice = :problem("The report can't be saved: {e}")
    return
  }

  @notice = :done("The report is ready to print, in {path.display()}")
}
