// The last row of every page, which has the latest notice, or else the keys.
import extra/term_ui as ui
import extra/tui { Style }
import ../app { App }
import ./marks { muted }

pub const list_keys =
  "↑↓ choose  Enter find on the board  p print  Tab next page  Esc board  q quit"

pub fn show(app: App, keys: Str) {
  match app.notice {
    some(:done(text)) => ui.label(text, style: Style { color: :green })
    some(:problem(text)) => ui.text(text, style: Style { color: :red, bold: true })
    none => ui.label(keys, style: muted)
  }
}
