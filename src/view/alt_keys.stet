// A terminal sends Alt-b as Esc and b together, and some send that for Option with an arrow. So a
// letter that would change the timetable is dropped if it arrives with Esc.
import extra/term_ui as ui

pub type AltFilter {
  // When the last key arrived, if that was Esc.
  escaped_at: Duration?,
}

pub fn AltFilter.new() -> AltFilter { AltFilter { escaped_at: none } }

// Keys that arrive together have the same time, however long each takes to handle.
pub fn AltFilter.drop_alt_letters(edit self) {
  ui.intercept_keys(event => {
    now = ui.elapsed()
    has_alt = @escaped_at == now
    @escaped_at = if event is :key(:escape, _) { now } else { none }
    has_alt and event is :key(:char('b' | 'f' | 'u' | 'x'), :plain)
  })
}
