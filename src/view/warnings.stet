// The dialog that says what the load left unplaced. While it's open, only its own keys count.
import extra/term_ui as ui
import ../app { App }
import ./marks { muted }

pub fn show(edit app: App) {
  ui.dialog("warnings", "Some sections no longer fit", width: :percent(90), () => {
    ui.text("The saved timetable won't change until your next move or pin.")
    ui.label("Enter go on  q quit", style: muted)
    ui.separator()
    for warning in app.warnings { ui.text("{warning.message}.") }
    if ui.is_pressed(:enter) or ui.is_pressed(:escape) { app.warnings.clear() }
    if ui.is_pressed(:char('q')) { ui.quit() }
  })
}
