// Runs the view with no terminal, for tests that type at the board.
import extra/term_ui as ui
import extra/tui { Frame }
import ./app { App }
import ./board { Board }
import ./view { show }

pub data Screen { app: App, session: ui.Session }

pub fn Screen.new(take board: Board, size: (Int, Int) = (80, 24)) -> Screen {
  Screen { app: App(".", board), session: ui.Session.new(size) }
}

pub fn Screen.press(edit self, keys: Str) -> Frame {
  @session.send_keys(keys, uses_alt: false)
  @session.render((edit provider) => with ui.View = edit provider { show(edit @app) })
}
