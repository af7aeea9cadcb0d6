// A Carry has an outcome for every lane, so the best of those is the best of all drops.
part of carry

pub proof fn best_column_is_best(board: Board, held: Carry) {
  require held.is_true_of(board) and held.section < board.lanes.size
  claim if held.best_column() is some(best) {
    held.outcomes.value[best] is :allowed(chosen)
      and no_drop_beats(board, held.section, students_with_clashes(chosen.after))
  } else {
    no_drop_beats(board, held.section, students_with_clashes(board))
  }

  prove every lane: Lane {
    every after: Board {
      if lane != board.lanes[held.section]
          and is_board_after_drop(board, held.section, lane, after) {
        is_previewed(held, lane, after)
      }
    }
  }
}

spec fn is_previewed(held: Carry, lane: Lane, after: Board) -> Bool {
  column = if lane is some(period) { period + 1 } else { 0 }
  held.outcomes.value.get(column) is some(:allowed(previewed)) and identical(previewed.after, after)
}
