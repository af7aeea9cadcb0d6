// What the scheduler is looking at and doing. This module knows nothing about keys or the screen.
import ./board { Board }
import ./grid { Cell, Grid }
import ./report { Report }
import ./school { School, SectionId }

// The App is copied for every key, so its large parts are Frozen.
pub type App {
  pub readonly report: Frozen<Report>,
  pub readonly cursor: Cell = Cell { row: 0, column: 0 },
}

pub fn App.new(take board: Board) -> App {
  var app = App { report: Frozen.of(Report(board)) }
  if not app.school().sections.is_empty() { app.select(0) }
  app
}

pub fn App.board(self) -> read Board { @report.board }
pub fn App.school(self) -> read School { @report.board.school.value }

pub fn App.selected(self) -> SectionId? { Grid(@board()).section_at(@cursor) }

pub fn App.select(edit self, id: SectionId) { @cursor = Grid(@board()).cell_of(id) }

pub fn App.move_cursor(edit self, down: Int, right: Int) {
  @cursor = Grid(@board()).step(@cursor, down, right)
}
