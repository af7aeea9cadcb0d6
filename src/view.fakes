// Runs the view with no terminal, for tests that say `with view`.
import io
import system { FakeDisk }
import extra/tui { Frame }
import ./board { Board }
import ./folder { Opened }
import ./helpers { clashing_board, tiny_files, trio_files, trio_timetable }
import ./school { Files }
import ./timetable { Layout }

with Fs, Disk, FileInfo, FileControl = FakeDisk.new()

pub data Screen { app: App, session: ui.Session, alt_filter: AltFilter = AltFilter() }

// Shows this board, whatever ./timetable.csv has placed.
pub fn Screen.new(take board: Board, size: (Int, Int) = (80, 24)) -> Screen {
  snapshot = folder.load_timetable(".", board.school.value).snapshot
  Screen { app: App(".", Opened { board, warnings: [], snapshot }), session: ui.Session.new(size) }
}

// The keys arrive together, a moment after any earlier ones.
pub fn Screen.press(edit self, keys: Str) -> Frame {
  @session.advance(1ms)
  @session.send_keys(keys, uses_alt: false)
  @session.render((edit provider) => with ui.View = edit provider {
    show(edit @app, edit @alt_filter)
  })
}

// Returns what's written above each lane while a section is in hand, as in "0, now, +1, no".
pub fn lane_labels(shown: Str) -> Text {
  parts = shown.lines()[2].split_text("┼").list()
  parts[1..].map(part => "{part.replace("─", "").trim()}").join(", ")
}

pub const up = "\x1b[A"
pub const down = "\x1b[B"
pub const right = "\x1b[C"
pub const page_up = "\x1b[5~"
pub const page_down = "\x1b[6~"
pub const shift_tab = "\x1b[Z"
pub const escape = "\x1b"

pub table Keystrokes | keys: Str {
  up                 | "k"
  down               | "j"
  left               | "h"
  right              | "l"
  enter              | "\r"
  escape             | "\x1b"
  undo               | "u"
  next               | "n"
  fill               | "f"
  best               | "b"
  pin                | "x"
  tab                | "\t"
  carry_left         | "\rh"
  carry_right        | "\rl"
}

// Shows `clashing_board`, with a timetable.csv to match.
pub fn open_clashing_board(size: (Int, Int) = (80, 24)) -> Screen {
  io.save("./timetable.csv", timetable.encode(clashing_board(), Layout.plain()))
  Screen(clashing_board(), size)
}

// From the start, these keys go to ALG-1 and pick it up.
pub const pick_up_algebra = "ljj\r"

// The cursor starts on ALG-1.
pub fn open_trio(files: Files = trio_files(), saved: Str = trio_timetable) -> Screen {
  io.save("./timetable.csv", saved)
  Screen(timetable.parse(school.parse(files), saved).board)
}

pub fn saved_text() -> Text { io.read_text("./timetable.csv") }

pub fn saved_rows() -> Text { saved_text().lines()[1..].join(" ") }

pub fn saved_lanes() -> List<Size?> {
  timetable.parse(school.parse(tiny_files()), saved_text()).board.lanes
}
