// Picking a section up and dropping it, filling the board, and undoing.
import server/scenarios { read_file }
import ../helpers { clashing_board, tiny_board, trio_timetable }
import ../main {
  expect_no_effect, open_school, press, quit, report_file, timetable_file, with_trio,
}
import ../view {
  Keystrokes, Screen, down, escape, open_clashing_board, open_trio, pick_up_algebra, right,
  saved_lanes,
}

test "each lane shows its gain or loss before the drop, which then saves the move" with view {
  var screen = Screen(clashing_board(), (56, 12))
  held = screen.press(pick_up_algebra + right).text()
  expect held.contains("┼ -1 ─────┼ +1 ─────┼ +1 ─────┼ now ────┼ +1 ─────")
  expect held.contains("+1 here: 2 would get every class (2 helped, 1 hurt)")
  expect held.contains("1 of 3 students") and Fs.files.is_empty()

  expect screen.press("\r").text().contains("2 of 3 students")
  expect saved_lanes() == [0, 2, 3, 3, none]
}

test "Esc puts a section back, and so does dropping it where it was" with view {
  var screen = Screen(clashing_board())
  _ = screen.press(pick_up_algebra + "l" + each(escape, "h\r"))
  expect screen.app.carry is none and screen.app.board().lanes == clashing_board().lanes
}

test "with a section in hand, the other keys do nothing, and q quits without saving"
    with scenarios {
  with_trio(() => {
    process = open_school()
    press(process, "\rl", "+1 here")
    expect_no_effect(process, ["\t", "p", "u", "f", "n", down])
    quit(process)
    expect read_file(timetable_file) == trio_timetable and read_file(report_file) is none
  })
}

test "a drop that would book a teacher twice is refused, with the reason" with view {
  var screen = Screen(clashing_board())
  text = screen.press("hjj\rlll\r").text()
  expect text.contains("Not here: Chen teaches ALG-1 in period 3")
  expect text.contains("ALG-2 can't go there") and not screen.press("l").text().contains("can't go")
  expect screen.app.board().lanes == clashing_board().lanes
}

test "f places the unplaced sections, and one undo takes them all back" with view {
  var screen = Screen(tiny_board([0]))
  expect screen.press("f").text().contains("Placed 4 sections")
  expect screen.press("f").text().contains("no unplaced section")
  _ = screen.press("u")
  expect saved_lanes() == [0, none, none, none, none]
}

test "f and its undo both say how many sections were placed" with view {
  var screen = open_trio(saved: "section,period\nCHE-1,2\n")
  expect screen.press("f").text().contains("Placed 2 sections, as a rough draft. Saved.")
  expect screen.press("u").text().contains("Undid the placing of 2 sections. Saved.")
}

test "u undoes each move in turn, with any trade, and saves that" with view {
  var screen = Screen(clashing_board())
  _ = screen.press("\rll\rj\rh\r")
  expect saved_lanes() == [2, 1, 0, 2, none]
  expect screen.press("u").text().contains("Undid the move of BAND")
  expect screen.press("uu").text().contains("no move to undo")
  expect saved_lanes() == clashing_board().lanes
}

test "whatever is typed, the board is the saved one and each drop gains what it showed" (
  steps: List<Keystrokes>,
) with view {
  var screen = open_clashing_board()
  for step in steps {
    before = screen.app.report.served()
    shown = if screen.app.carry is some(held) and held.outcome() is :allowed(previewed) {
      previewed.gain
    } else {
      0
    }

    _ = screen.press(step.keys)
    if step.keys.starts_with("\r") { expect screen.app.report.served() == before + shown }
    expect saved_lanes() == screen.app.board().lanes
  }
}
