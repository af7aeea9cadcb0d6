// How things are marked, both on the cards and below the board.
import extra/tui { Style }
import ../report { Report }
import ../school { SectionId }

pub const muted = Style { dim: true }

// The side of a section's name.
pub type Side = before | after

// The symbols repeat what the colors say, for a terminal that has none.
pub table Mark | symbol: Str | side: Side | color: tui.Color {
  pinned       | "•"         | :before    | :usual
  clash        | "!"         | :after     | :red
  crowded      | "*"         | :after     | :yellow
}

pub fn Mark.is_on(self, report: Report, id: SectionId) -> Bool {
  match self {
    :pinned => report.board.is_pinned[id]
    :clash => report.students_clashing_over(report.board.school.sections[id].course) > 0
    :crowded => report.crowded.has(id)
  }
}

pub fn Mark.style(self) -> Style { Style { color: @color } }

pub fn Mark.caption(self, text: Str) -> Text { "{@symbol} {text}" }

// The symbols on each side of a section's name, and the color of its first mark that has one.
pub data Marking { before: Text = "", after: Text = "", color: tui.Color = :usual }

pub fn Marking.new(report: Report, id: SectionId) -> Marking {
  var marking = Marking {}
  for mark in Mark.all {
    if not mark.is_on(report, id) { continue }
    if marking.color is :usual { marking.color = mark.color }
    match mark.side {
      :before => marking.before.add(mark.symbol)
      :after => marking.after.add(mark.symbol)
    }
  }

  marking
}
