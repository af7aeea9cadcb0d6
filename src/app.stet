// What the scheduler is looking at and doing. This module knows nothing about keys or the screen.
import ./board { Board, pins_hold }
import ./carry { Carry, best_column_is_best, no_drop_beats }
import ./change { Change, Step }
import ./clashes { students_with_clashes }
import ./draft
import ./folder { Changed, Opened, Snapshot }
import ./grid { Cell, Grid, lane_at }
import ./moves { Preview, is_move, moved_only }
import ./report { Report }
import ./school { CourseId, School, SectionId }
import ./sheet { Mistake }

pub type Page = board | clashes | crowded

// A message that stays until the next key.
pub type Notice = done(Text) | problem(Text)

// The board as it was before a change.
data EarlierBoard { board: Board, change: Change }

// The App is copied for every key, so its large parts are Frozen.
pub type App {
  folder: Path,
  snapshot: Snapshot,
  pub readonly report: Frozen<Report>,
  pub readonly page: Page = :board,
  // The selected rows of the two lists.
  pub clash_row: Size = 0,
  pub crowded_row: Size = 0,
  pub readonly cursor: Cell = Cell { row: 0, column: 0 },
  pub readonly carry: Carry? = none,
  pub notice: Notice? = none,
  // What the load left unplaced, until the scheduler has read it.
  pub warnings: List<Mistake>,
  history: List<Frozen<EarlierBoard>> = [],
}
  // The previews in hand are never out of date.
  claim if @carry is some(held) { held.is_true_of(@report.board) }
  // Only a drop, a move to the best period, a fill, a pin or an undo changes the board.
  claim every method except [drop_section, send_to_best, make_move, fill, toggle_pin, undo, adopt] {
    identical(@report, old @report)
  }
  // Nothing moves a section that's pinned, not even an undo.
  claim every method { pins_hold(old @report.board, @report.board) }
  claim every at, earlier in @history {
    pins_hold(
      earlier.board,
      if at + 1 < @history.size { @history[at + 1].board } else { @report.board },
    )
  }
  // No drop or fill adds a pin, or removes one.
  claim every method except [toggle_pin, undo, adopt] {
    @report.board.is_pinned == old @report.board.is_pinned
  }
  // The board changes only by being saved, and to the one that was saved.
  claim every method {
    if last folder.save_timetable(path, saved, _) returned _ {
      path == @folder and identical(@report.board, saved)
    } else {
      identical(@report, old @report)
    }
  }

pub fn App.new(take path: Path, take opened: Opened) -> App {
  Opened { board, warnings, snapshot } = take opened
  var app = App { folder: path, snapshot, report: Frozen.of(Report(board)), warnings }
  if not app.school().sections.is_empty() { app.select(0) }
  app
}

pub fn App.board(self) -> read Board { @report.board }
pub fn App.school(self) -> read School { @report.board.school.value }

pub fn App.selected(self) -> SectionId? { Grid(@board()).section_at(@cursor) }

pub fn App.turn_page(edit self, steps: Int) {
  @page = Page.all[(Int(@page) + steps).floor_mod(Page.all.size)]
}

pub fn App.show_board(edit self) { @page = :board }

pub fn App.select(edit self, id: SectionId) {
  @show_board()
  @cursor = Grid(@board()).cell_of(id)
}

pub fn App.select_course(edit self, id: CourseId) {
  course = @school().courses[id]
  match course.sections.first() {
    some(section) => @select(section)
    none => @notice = :problem("{course.name} has no section in sections.csv.")
  }
}

// Goes round the sections of the courses that clash, starting with those that affect the most
// students. It skips those that are pinned.
pub fn App.select_next_clashing(edit self) {
  affected = @school().sections.map(section => @report.students_clashing_over(section.course))
  clashing = @school().section_ids().filter(id => affected[id] > 0).sorted_by(id => -affected[id])
  if clashing.is_empty() {
    @notice = :done("No section is part of a clash.")
    return
  }

  next = if @selected() is some(id) and clashing.find(id) is some(at) { at + 1 } else { 0 }
  in_turn = clashing[next..] + clashing[..next]
  match in_turn.first_where(id => not @board().is_pinned[id]) {
    some(id) => @select(id)
    none => @notice = :done("Only pinned sections clash.")
  }
}

pub fn App.move_cursor(edit self, down: Int, right: Int) {
  @cursor = Grid(@board()).step(@cursor, down, right)
}

pub fn App.pick_up(edit self) {
  id = @selected() else return
  if @board().is_pinned[id] {
    @notice = :problem("{@board().explain(id, :pinned(id))}. Press x to unpin it.")
    return
  }

  @carry = Carry(@board(), id)
}

pub fn App.slide(edit self, right: Int) {
  if edit @carry is some(held) { held.slide(right) }
}

pub fn App.put_back(edit self) { @carry = none }

// A section that can't be dropped stays in hand.
pub fn App.drop_section(edit self) {
  // A saved drop gives the board and the gain that were previewed. Any other changes nothing.
  claim if old @carry is some(held) and held.outcome() is :allowed(previewed) {
    folder.save_timetable called
      and if folder.save_timetable returned _ {
        identical(@report.board, previewed.after)
          and is_move(
            old @report.board,
            held.section,
            lane_at(held.column),
            previewed.swapped,
            @report.board,
          )
          and students_with_clashes(old @report.board) - students_with_clashes(@report.board)
            == previewed.gain
      } else {
        identical(@report, old @report)
      }
  } else {
    identical(@report, old @report) and folder.save_timetable never called
  }

  held = @carry else return
  name = @school().sections[held.section].name
  match held.outcome() {
    :stays => @put_back()
    :refused(_) => @notice = :problem("{name} can't go there. Esc puts it back.")
    :allowed(previewed) => @make_move(held.section, previewed)
  }
}

// Picks up the selected section, and drops it in the lane that gains the most.
pub fn App.send_to_best(edit self) {
  require @carry is none
  spec before = old @report.board

  // A move raises the number of students who can get every class, and no lane would raise it more.
  // No other section moves, since none was shown.
  claim if not identical(@report, old @report) {
    students_with_clashes(@report.board) < students_with_clashes(before)
      and (old self).selected() is some(id)
      and no_drop_beats(before, id, students_with_clashes(@report.board))
      and moved_only(before, @report.board, [id])
  }

  // It leaves a section in hand only over its best lane, when that's a trade that gains.
  claim if @carry is some(held) {
    (old self).selected() == held.section
      and held.outcome() is :allowed(trade)
      and trade.gain > 0
      and trade.swapped.size > 0
      and no_drop_beats(before, held.section, students_with_clashes(trade.after))
  }

  @pick_up()
  var held = @carry.take() else return
  proof best_column_is_best(@report.board, held)
  best = held.best_column() else {
    @say_no_better_period(held.section)
    return
  }

  held.slide(best - held.column)
  if held.outcome() is :allowed(previewed) and previewed.swapped.is_empty() {
    prove moved_only(before, previewed.after, [held.section])
    @make_move(held.section, previewed)
  } else {
    // A move may change only the sections that the scheduler was shown, so a trade stays in hand.
    @carry = held
  }
}

fn App.say_no_better_period(edit self, id: SectionId) {
  // This is said only when no lane would have gained.
  proved require no_drop_beats(@report.board, id, students_with_clashes(@report.board))

  @notice = :problem("No better period for {@school().sections[id].name}.")
}

fn App.make_move(edit self, id: SectionId, previewed: Preview) {
  proved require pins_hold(@report.board, previewed.after)
  proved require previewed.after.is_pinned == @report.board.is_pinned
  claim identical(@report.board, previewed.after) or identical(@report, old @report)
  claim if old @carry is none { @carry is none }

  @adopt(previewed.after, :make(:move(id, previewed.gain)))
}

pub fn App.fill(edit self) {
  // No section that's already placed is moved.
  claim identical(@report.board.school, old @report.board.school)
  claim every id, lane in old @report.board.lanes {
    lane is none or @report.board.lanes[id] == lane
  }

  filled = draft.fill(@board())
  placed = @school().section_ids().filter(id => filled.lanes[id] != @board().lanes[id])
  first = placed.first() else {
    @notice = :problem("There's no unplaced section that has a free period.")
    return
  }

  @adopt(filled, :make(:fill(first, placed.size)))
}

pub fn App.toggle_pin(edit self) {
  claim @report.board.lanes == old @report.board.lanes

  id = @selected() else return
  name = @school().sections[id].name
  if @board().lanes[id] is none {
    @notice = :problem("{name} is unplaced. Give it a period before you pin it.")
    return
  }

  was_pinned = @board().is_pinned[id]
  var toggled = copy @board()
  toggled.set_pinned(id, not was_pinned)
  @adopt(toggled, :make(if was_pinned { :unpin(id) } else { :pin(id) }))
}

pub fn App.undo(edit self) {
  earlier = copy @history.last() else {
    @notice = :problem("There's no move to undo.")
    return
  }

  @adopt(earlier.board, :undo(earlier.change))
}

// Changes to another board, but only once it has been saved.
fn App.adopt(edit self, board: Board, step: Step) {
  proved require pins_hold(@report.board, board)
  proved require if step is :undo(_) {
    @history.last() is some(earlier) and identical(earlier.board, board)
  }

  // A panic puts the App back as it was, but not the file. So the report is worked out first.
  report = Report(board)
  folder.save_timetable(@folder, board, edit @snapshot) catch e {
    @notice = :problem(match e {
      Changed(_) => "{step.refusal()}, as {e}. Quit and reopen the board."
      else => "{step.refusal()}, as it can't be saved: {e}"
    })

    return
  }

  match step {
    :make(change) => @history.push(Frozen.of(EarlierBoard { board: @board(), change }))
    :undo(_) => _ = @history.pop()
  }

  @report = Frozen.of(report)
  @carry = none
  @select(step.section())
  @notice = :done("{step.summary(@board())}. Saved.")
}

pub fn App.save_report(edit self) {
  path = folder.save_report(@folder, @report.printout()) catch e {
    @notice = :problem("The report can't be saved: {e}")
    return
  }

  @notice = :done("The report is ready to print, in {path.display()}")
}
