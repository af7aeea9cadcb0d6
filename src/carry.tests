import ./model { draw_restricted_school, draw_school }

test "every section of a drawn school has the best period that the plain rules give" (
  seed: Int,
  is_restricted: Bool,
) {
  model = if is_restricted { draw_restricted_school(seed) } else { draw_school(seed) }
  board = model.board()
  for id in 0..model.classes.size {
    expect Carry(board, id).best_column()
      == model.after_best_drop(id).map(after => column_of(after.classes[id].first))
  }
}

// The test above shows little unless the drawn schools have the hard cases.
test "the drawn schools have best periods that are trades, that tie, and that take a double" {
  var kinds = Set<Text>()
  for seed in 0..100 {
    model = draw_restricted_school(seed)
    for id, class in model.classes {
      best = model.after_best_drop(id) else continue
      kinds.add(if model.traded(best, id).is_empty() { "free" } else { "trade" })
      if class.length == 2 { kinds.add("double") }
      if class.first is none { kinds.add("unplaced") }
      for first in 0..model.periods {
        other = model.after_drop(id, first) else continue
        if other != best and other.served() == best.served() { kinds.add("tie") }
      }
    }
  }

  expect kinds.keys().sorted() == ["double", "free", "tie", "trade", "unplaced"]
}
