import ./helpers {
  TinyPeriod, TinySection, algebra_1, algebra_2, art, band, chem, tiny_board, tiny_board_after,
}
import ./model { Model, draw_restricted_school, draw_school }

test "a preview gives the gain, and how many students are helped and hurt" {
  board = tiny_board([0, 2, 3, 2, none])
  moved = preview(board, algebra_1, 3)
  expect (moved.gain, moved.helped(), moved.hurt) == (1, 2, 1)
  added = preview(board, algebra_2, 3)
  expect (added.gain, added.helped(), added.hurt) == (2, 2, 0)
}

test "unplacing a section previews the loss" {
  unplaced = preview(tiny_board([0, 2, 3, 2, 3]), band, none)
  expect unplaced.gain == -2 and unplaced.after.lanes == [0, none, 3, 2, 3]
}

test "a section trades places with the one that has its room" {
  traded = preview(tiny_board([0, 2, 3]), band, 3)
  expect traded.swapped == [art] and traded.after.lanes == [0, 3, 2, none, none]
}

test "a double stays whole in a trade, whichever of the two is carried" {
  board = tiny_board([0, none, 2])
  expect preview(board, chem, 1).after.lanes == [1, none, 0, none, none]
  expect preview(board, art, 0).after.lanes == [1, none, 0, none, none]
  expect preview(board, art, 1).after.lanes == [2, none, 1, none, none]
}

test "a trade is refused if the other section has nowhere to go" {
  expect preview(tiny_board([0, 0, 3]), band, 3) fails :booked(2)
  expect preview(tiny_board([0, none, 3]), band, 3) fails :booked(2)
  expect preview(tiny_board([0, none, 3]), chem, 3) fails :past_end_of_day
}

test "a move to a free place is always allowed, and moves nothing else" (
  attempts: List<(TinySection, TinyPeriod)>,
  id: TinySection,
  first: TinyPeriod,
) {
  board = tiny_board_after(attempts)
  var placed = copy board
  placed.place(id, first) catch _ { return }
  moved = preview(board, id, first)
  expect moved.after.lanes == placed.lanes and moved.swapped == []
}

fn refusal_of(board: Board, id: SectionId, lane: Lane) -> Refusal {
  _ = preview(board, id, lane) catch refusal { return refusal }
  panic("the move was allowed")
}

fn expect_previews_to_match(model: Model) {
  board = model.board()
  for id in 0..model.classes.size {
    for first in -1..model.periods {
      lane = Size.of(first)  // -1 stands for the Unplaced lane.
      after = model.after_drop(id, lane) else {
        refusal = refusal_of(board, id, lane)
        match model.reason_against(id, lane) {
          some(reason) => expect board.explain(id, refusal) == reason
          none => expect refusal is :booked(_)
        }

        continue
      }

      moved = preview(board, id, lane)
      expect moved.after.lanes == after.lanes() and moved.swapped == model.traded(after, id)
      expect moved.gain == after.served() - model.served()
      expect moved.helped() == model.better_off_in(after)
      expect moved.hurt == after.better_off_in(model)
    }
  }
}

test "every move in a drawn school is previewed as the plain rules say" (seed: Int) {
  expect_previews_to_match(draw_school(seed))
}

// The test above shows little unless the drawn schools have the hard cases.
test "the drawn schools have gains, losses, refusals and trades of up to four sections" {
  var kinds = Set<Text>()
  for seed in 0..100 {
    model = draw_school(seed)
    for id in 0..model.classes.size {
      for first in 0..model.periods {
        after = model.after_drop(id, first) else {
          kinds.add("refused")
          continue
        }

        kinds.add("{model.traded(after, id).size} traded")
        if model.better_off_in(after) > 0 and after.better_off_in(model) > 0 {
          kinds.add("helps and hurts")
        }
      }
    }
  }

  expect kinds.keys().sorted()
    == ["0 traded", "1 traded", "2 traded", "3 traded", "4 traded", "helps and hurts", "refused"]
}

test "with closed periods and pins too, every move is as the plain rules say" (seed: Int) {
  expect_previews_to_match(draw_restricted_school(seed))
}

// The test above shows little unless the closed periods and pins get in the way.
test "the drawn schools have lanes with several reasons, and trades that a closure diverts" {
  var kinds = Set<Text>()
  for seed in 0..300 {
    model = draw_restricted_school(seed)
    (board, all_open) = (model.board(), Model { ..model, closed: [] })
    for id in board.school.section_ids().filter(each => not board.is_pinned[each]) {
      for first in 0..model.periods {
        pins = board.blockers(id, first).count(other => board.is_pinned[other])
        if pins > 1 { kinds.add("two pins") }
        if pins > 0 and board.why_not_open(id, first) is :closed(_) { kinds.add("closed, pin") }
        if pins > 0 and board.why_not_open(id, first) is :past_end_of_day { kinds.add("end, pin") }
        if model.after_drop(id, first) is some(after)
            and all_open.after_drop(id, first)?.lanes() != after.lanes() {
          kinds.add("diverted")
        }
      }
    }
  }

  expect kinds.keys().sorted() == ["closed, pin", "diverted", "end, pin", "two pins"]
}
