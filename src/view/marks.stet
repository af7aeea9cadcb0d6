// How things are marked, both on the cards and below the board.
import extra/tui { Style }
import ../report { Report }
import ../school { SectionId }

pub const muted = Style { dim: true }

// The side of a section's name.
pub type Side = before | after

// The symbols repeat what the colors say, for a terminal that has none.
pub table Mark | symbol: Str | side: Side | color: tui.Color {
  pinned       | "•"         | :before    | :usual
  clash        | "!"         | :after     | :red
  crowded      | "*"         | :after     | :yellow
}

pub fn Mark.is_on(self, report: Report, id: SectionId) -> Bool {
  match self {
    :pinned => report.board.is_pinned[id]
    :clash => report.students_clashing_over(report.board.school.sections[id].course) > 0
    :crowded => report.crowded.has(id)
  }
}

pub fn Mark.style(self) -> Style { Style { color: @color } }

pub fn Mark.caption(self, text: Str) -> Text { "{@symbol} {text}" }

// The symbols that go on one side of a section's name.
pub fn symbols(report: Report, id: SectionId, side: Side) -> Text {
  var found = ""
  for mark in Mark.all {
    if mark.side == side and mark.is_on(report, id) { found.add(mark.symbol) }
  }

  found
}

// A section takes the color of its first mark that has one.
pub fn color_of(report: Report, id: SectionId) -> tui.Color {
  Mark.all.first_where(mark => mark.color != :usual and mark.is_on(report, id))?.color else :usual
}
