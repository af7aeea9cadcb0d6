// The board's page, while a section is in hand.
import extra/term_ui as ui
import extra/tui { Style }
import ../app { App }
import ../carry { Carry }
import ../moves { Preview, signed }
import ./browsing { section_summary }
import ./lanes
import ./status_line
import ./trades { room_for_trades, trade_rows }

const carry_keys = "←→ choose a lane  Enter drop  Esc put back"
const cramped_keys = "Enlarge the window to see the whole trade  ←→ choose a lane  Esc put back"

// The separator, the two rows of `drop_details`, and the keys.
const rows_around_trades = 4

pub fn show(edit app: App, held: Carry) {
  ui.with_size((columns, rows) => show_at_size(edit app, held, columns, rows))
}

fn show_at_size(edit app: App, held: Carry, columns: Size, rows: Size) {
  room = min(room_for_trades(held, columns, rows), max(rows - rows_around_trades, 0))
  trades = trade_rows(held.outcome(), columns)
  shows_every_trade = trades.size <= room and trades.all(row => tui.display_width(row) <= columns)

  ui.canvas((edit frame) => lanes.paint_carrying(edit frame, app.report, held))
  ui.separator()
  drop_details(app, held)
  ui.column(height: :fixed(room), () => {
    for row in trades { ui.label(row) }
  })

  status_line.show(app, if shows_every_trade { carry_keys } else { cramped_keys })

  if ui.is_pressed(:left) or ui.is_pressed(:char('h')) { app.slide(-1) }
  if ui.is_pressed(:right) or ui.is_pressed(:char('l')) { app.slide(1) }
  if ui.is_pressed(:escape) { app.put_back() }

  // A drop may move only the sections that the scheduler was shown.
  if shows_every_trade and (ui.is_pressed(:enter) or ui.is_pressed(:char(' '))) {
    app.drop_section()
  }
}

fn drop_details(app: App, held: Carry) {
  ui.label("Moving {section_summary(app, held.section)}", style: Style { bold: true })
  style = lanes.outcome_style(held.outcome())
  match held.outcome() {
    :stays =>
      ui.label("Above each lane is how many more students, or fewer, would get every class.")
    :refused(refusal) =>
      ui.label("Not here: {app.board().explain(held.section, refusal)}", style: style)
    :allowed(previewed) => ui.label(gain_sentence(app, previewed), style: style)
  }
}

fn gain_sentence(app: App, previewed: Preview) -> Text {
  served = (app.report.served() + previewed.gain).with_commas()
  changes = "{previewed.helped()} helped, {previewed.hurt} hurt"
  "{signed(previewed.gain)} here: {served} would get every class ({changes})"
}
