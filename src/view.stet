// The whole screen: the top bar, the page, and the keys that every page shares. Each page is in
// view/, with its own keys.
import extra/term_ui as ui
import extra/tui { Style }
import ./app { App, Page }
import ./view/alt_keys { AltFilter }
import ./view/browsing
import ./view/carrying
import ./view/clashes_page
import ./view/crowded_page
import ./view/warnings

// This runs again after every key, so the state changes only inside a handler.
pub fn show(edit app: App, edit alt_filter: AltFilter) {
  alt_filter.drop_alt_letters()
  ui.intercept_keys(_ => {
    app.notice = none
    false
  })

  top_bar(app)
  match app.page {
    :board => match copy app.carry {
      some(held) => carrying.show(edit app, held)
      none => browsing.show(edit app)
    }
    :clashes => clashes_page.show(edit app)
    :crowded => crowded_page.show(edit app)
  }

  if app.carry is none {
    if ui.is_pressed(:tab) { app.turn_page(1) }
    if ui.is_pressed(:tab, mods: :shift) { app.turn_page(-1) }
    if ui.is_pressed(:escape) { app.show_board() }
    if ui.is_pressed(:char('p')) { app.save_report() }
  }

  if ui.is_pressed(:char('q')) { ui.quit() }
  if not app.warnings.is_empty() { warnings.show(edit app) }
}

fn top_bar(app: App) {
  ui.row(() => {
    ui.label(app.report.headline(), style: Style { bold: true }, width: :fill)
    for page in Page.all {
      title = match page {
        :board => "Board"
        :clashes => "Clashes {app.report.clashes.size}"
        :crowded => "Crowded {app.report.crowded.size}"
      }

      ui.label(" {title} ", style: Style { reverse: page == app.page })
    }
  })
}
