// Runs the view with no terminal, for tests that type at the board.
import extra/term_ui as ui
import extra/tui { Frame }
import ./app { App }
import ./board { Board }
import ./folder { Opened }
import ./view { show }

pub data Screen { app: App, session: ui.Session }

// Shows this board, whatever ./timetable.csv has placed.
pub fn Screen.new(take board: Board, size: (Int, Int) = (80, 24)) -> Screen {
  snapshot = folder.load_timetable(".", board.school.value).snapshot
  Screen { app: App(".", Opened { board, warnings: [], snapshot }), session: ui.Session.new(size) }
}

// The keys arrive together, a moment after any earlier ones.
pub fn Screen.press(edit self, keys: Str) -> Frame {
  @session.advance(1ms)
  @session.send_keys(keys, uses_alt: false)
  @session.render((edit provider) => with ui.View = edit provider { show(edit @app) })
}

// Returns what's written above each lane while a section is in hand, as in "0, now, +1, no".
pub fn lane_labels(shown: Str) -> Text {
  parts = shown.lines()[2].split_text("┼").list()
  parts[1..].map(part => "{part.replace("─", "").trim()}").join(", ")
}
