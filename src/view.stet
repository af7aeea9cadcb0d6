// What the screen shows, and what each key does.
import extra/term_ui as ui
import extra/tui { Style }
import ./app { App, Page }
import ./carry { Carry, Outcome }
import ./moves { Preview, signed }
import ./school { SectionId }
import ./view/alt_keys { AltFilter }
import ./view/clashes_page
import ./view/crowded_page
import ./view/lanes
import ./view/marks { Mark }
import ./view/status_line
import ./view/warnings

const rows_per_page = 10
const carry_keys = "←→ choose a lane  Enter drop  Esc put back"
const cramped_keys = "Enlarge the window to see the whole trade  ←→ choose a lane  Esc put back"

// The separator, the two rows of `drop_details`, and the keys.
const rows_around_trades = 4

// This runs again after every key, so the state changes only inside a handler.
pub fn show(edit app: App, edit alt_filter: AltFilter) {
  alt_filter.drop_alt_letters()
  ui.intercept_keys(_ => {
    app.notice = none
    false
  })

  top_bar(app)
  match app.page {
    :board => board_page(edit app)
    :clashes => clashes_page.show(edit app)
    :crowded => crowded_page.show(edit app)
  }

  if app.carry is none {
    if ui.is_pressed(:tab) { app.turn_page(1) }
    if ui.is_pressed(:tab, mods: :shift) { app.turn_page(-1) }
    if ui.is_pressed(:escape) { app.show_board() }
    if ui.is_pressed(:char('p')) { app.save_report() }
  }

  if ui.is_pressed(:char('q')) { ui.quit() }
  if not app.warnings.is_empty() { warnings.show(edit app) }
}

fn top_bar(app: App) {
  ui.row(() => {
    ui.label(app.report.headline(), style: Style { bold: true }, width: :fill)
    for page in Page.all {
      title = match page {
        :board => "Board"
        :clashes => "Clashes {app.report.clashes.size}"
        :crowded => "Crowded {app.report.crowded.size}"
      }

      ui.label(" {title} ", style: Style { reverse: page == app.page })
    }
  })
}

fn board_page(edit app: App) {
  match copy app.carry {
    some(held) => ui.with_size((columns, rows) => carrying(edit app, held, columns, rows))
    none => browsing(edit app)
  }
}

fn browsing(edit app: App) {
  ui.canvas((edit frame) => lanes.paint(edit frame, app.report, app.cursor))
  ui.separator()
  ui.column(height: :fixed(3), () => {
    if app.selected() is some(id) { section_details(app, id) }
  })

  status_line.show(
    app,
    "Enter move  b best  x pin  n clash  f fill  u undo  p print  Tab lists  q quit",
  )

  if ui.is_pressed(:up) or ui.is_pressed(:char('k')) { app.move_cursor(-1, 0) }
  if ui.is_pressed(:down) or ui.is_pressed(:char('j')) { app.move_cursor(1, 0) }
  if ui.is_pressed(:left) or ui.is_pressed(:char('h')) { app.move_cursor(0, -1) }
  if ui.is_pressed(:right) or ui.is_pressed(:char('l')) { app.move_cursor(0, 1) }
  if ui.is_pressed(:page_up) { app.move_cursor(-rows_per_page, 0) }
  if ui.is_pressed(:page_down) { app.move_cursor(rows_per_page, 0) }
  if ui.is_pressed(:enter) or ui.is_pressed(:char(' ')) { app.pick_up() }
  if ui.is_pressed(:char('b')) { app.send_to_best() }
  if ui.is_pressed(:char('x')) { app.toggle_pin() }
  if ui.is_pressed(:char('u')) { app.undo() }
  if ui.is_pressed(:char('f')) { app.fill() }
  if ui.is_pressed(:char('n')) { app.select_next_clashing() }
}

fn carrying(edit app: App, held: Carry, columns: Size, rows: Size) {
  room = room_for_trades(held, columns, rows)
  trades = trade_rows(held.outcome(), columns)
  shows_every_trade = trades.size <= room and trades.all(row => tui.display_width(row) <= columns)

  ui.canvas((edit frame) => lanes.paint_carrying(edit frame, app.report, held))
  ui.separator()
  drop_details(app, held)
  ui.column(height: :fixed(room), () => {
    for row in trades { ui.label(row) }
  })

  status_line.show(app, if shows_every_trade { carry_keys } else { cramped_keys })

  if ui.is_pressed(:left) or ui.is_pressed(:char('h')) { app.slide(-1) }
  if ui.is_pressed(:right) or ui.is_pressed(:char('l')) { app.slide(1) }
  if ui.is_pressed(:escape) { app.put_back() }

  // A drop may move only the sections that the scheduler was shown.
  if shows_every_trade and (ui.is_pressed(:enter) or ui.is_pressed(:char(' '))) {
    app.drop_section()
  }
}

// Every lane gets the rows that the largest trade needs, so that the board doesn't jump about. But
// only the trade that's being shown may take more than a quarter of the page.
fn room_for_trades(held: Carry, columns: Size, rows: Size) -> Size {
  needed = held.outcomes.value.map(outcome => max(trade_rows(outcome, columns).size, 1))
  steady = min(needed.max() else 1, rows / 4)
  min(max(needed[held.column], steady), max(rows - rows_around_trades, 0))
}

// Says where each traded section would go, wrapped so that no name is cut short.
fn trade_rows(outcome: Outcome, columns: Size) -> List<Text> {
  :allowed(previewed) = outcome else return []
  after = previewed.after
  previewed.swapped.flat_map(id => {
    wrapped("↔ {after.school.sections[id].name} moves to {after.whereabouts(id)}", columns)
  })
}

fn wrapped(text: Str, columns: Size) -> List<Text> {
  rows = tui.wrap([tui.Run { text }], columns)
  rows.map(runs => "{runs.map(run => run.text).join("").trim_end()}")
}

fn drop_details(app: App, held: Carry) {
  ui.label("Moving {section_summary(app, held.section)}", style: Style { bold: true })
  style = lanes.outcome_style(held.outcome())
  match held.outcome() {
    :stays =>
      ui.label("Above each lane is how many more students, or fewer, would get every class.")
    :refused(refusal) =>
      ui.label("Not here: {app.board().explain(held.section, refusal)}", style: style)
    :allowed(previewed) => ui.label(gain_sentence(app, previewed), style: style)
  }
}

fn gain_sentence(app: App, previewed: Preview) -> Text {
  served = (app.report.served() + previewed.gain).with_commas()
  changes = "{previewed.helped()} helped, {previewed.hurt} hurt"
  "{signed(previewed.gain)} here: {served} would get every class ({changes})"
}

fn section_summary(app: App, id: SectionId) -> Text {
  school = app.school()
  section = school.sections[id]
  course = school.courses[section.course].name
  teacher = school.teachers[section.teacher]
  room = school.rooms[section.room].name
  "{section.name}: {course}, {teacher}, room {room}, {app.board().whereabouts(id)}"
}

fn section_details(app: App, id: SectionId) {
  report = app.report
  ui.label(section_summary(app, id), style: Style { bold: true })
  if app.board().lanes[id] is not none {
    size = "About {report.likely_sizes[id].with_noun("student")} for {app.school().seats(id).with_noun("seat")}"
    pin: Text = if Mark.pinned.is_on(report, id) { "  {Mark.pinned.caption("pinned")}" } else { "" }
    if Mark.crowded.is_on(report, id) {
      ui.label(Mark.crowded.caption(size) + pin, style: Mark.crowded.style())
    } else {
      ui.label(size + pin)
    }
  }

  if Mark.clash.is_on(report, id) {
    course = app.school().sections[id].course
    students = report.students_clashing_over(course).with_noun("student")
    sentence = "Clashes for {students}, as in {report.worst_clash_title(course)}"
    ui.label(Mark.clash.caption(sentence), style: Mark.clash.style())
  }
}
