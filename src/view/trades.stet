// The rows below the board that say where each traded section would go.
import extra/tui
import ../carry { Carry, Outcome }

// Every lane gets the rows that the largest trade needs, so that the board doesn't jump about. But
// only the trade that's being shown may take more than a quarter of the page.
pub fn room_for_trades(held: Carry, columns: Size, rows: Size) -> Size {
  needed = held.outcomes.value.map(outcome => max(trade_rows(outcome, columns).size, 1))
  steady = min(needed.max() else 1, rows / 4)
  max(needed[held.column], steady)
}

// Says where each traded section would go, wrapped so that no name is cut short.
pub fn trade_rows(outcome: Outcome, columns: Size) -> List<Text> {
  :allowed(previewed) = outcome else return []
  after = previewed.after
  previewed.swapped.flat_map(id => {
    wrapped("↔ {after.school.sections[id].name} moves to {after.whereabouts(id)}", columns)
  })
}

fn wrapped(text: Str, columns: Size) -> List<Text> {
  rows = tui.wrap([tui.Run { text }], columns)
  rows.map(runs => "{runs.map(run => run.text).join("").trim_end()}")
}
