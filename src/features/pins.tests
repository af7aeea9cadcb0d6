// Pinning a section with x, and the pinned column of timetable.csv.
import server/scenarios { read_file, run_command, write_file }
import ../helpers {
  board_of, clashing_board, lunch_files, part_time_ames, tiny_files, with_ames_teaching_both,
}
import ../main {
  expect_mistake, open_school, press, reopen, screen_of, timetable_file, with_school,
}
import ../school { Files }
import ../view { Screen, lane_labels, open_clashing_board, open_trio, saved_rows, saved_text }

test "a pinned card is marked, and a full one gives its border to the mark" with view {
  requests = tiny_files().requests + "\nS4,Algebra\nS5,Algebra"
  var screen = Screen(
    board_of(
      Files {
        ..tiny_files(),
        requests,
        sections: tiny_files().sections.replace("ALG-1", "ALG-10"),
      },
      [0, 2, 3, 2],
    ),
    (51, 12),
  )
  shown = screen.press("xljxjx").text()
  expect shown.lines()[1..10].map(line => line.trim_end()).join("\n") == """
          │Unplaced│Period 1│Period 2│Period 3│Period 4
    ──────┼────────┼────────┼────────┼────────┼────────
    Adams │        │•CHEM════════════│        │ART
    Baker │        │        │        │•BAND!  │
    Chen  │ALG-2!  │        │        •ALG-10!*│

    ───────────────────────────────────────────────────
    ALG-10: Algebra, Chen, room 101, period 3
    * About 3 students for 2 seats  • pinned
    """
  expect screen.press("xk").text().contains("About 2 students for 2 seats  • pinned")
  expect not screen.press("j").text().contains("pinned")
}

test "x does nothing on an empty cell, on a list, or with a section in hand" with view {
  var screen = Screen(clashing_board())
  _ = screen.press(each("j", "\t", "\t\t", "\r", "\rl") + "x")
  expect not screen.app.board().is_pinned.has(true) and Fs.files.is_empty()
}

test "undoing an unpinning pins the section again" with view {
  var screen = open_trio()
  expect screen.press("xxu").text().contains("Undid the unpinning of ALG-1. Saved.")
  expect saved_rows() == "ALG-1,1,yes BIO-1,1, CHE-1,2,"
  expect screen.press("\r").text().contains("ALG-1 is pinned. Press x to unpin it.")
}

test "an undo that's refused says what it would have done to the pin" with view {
  (keys, message) = each(("x", "Not unpinned, as"), ("xx", "Not pinned, as"))
  var screen = open_trio()
  _ = screen.press(keys)
  Fs.free_bytes = 0
  expect screen.press("u").text().contains(message)
}

test "a pin outlasts a reopening and a refused unpinning, and stops a trade" with scenarios {
  with_school(with_ames_teaching_both(lunch_files()), () => {
    write_file(timetable_file, "section,period\nALG-1,1\nBIO-1,2\n")
    first = open_school()
    press(first, "lx", "Pinned BIO-1")

    second = reopen(first)
    expect screen_of(second).contains("│•BIO-1")
    press(second, "l\r", "BIO-1 is pinned")
    press(second, "h\rl", "Not here: BIO-1 is pinned")
    expect lane_labels(screen_of(second)) == "-1, now, no, no, 0, 0"
    press(second, "\x1b", "x pin")
    edited = (read_file(timetable_file) else panic("it was saved")) + "\n"
    write_file(timetable_file, edited)
    press(second, "lx", "Not unpinned, as timetable.csv has changed. Quit and reopen the board.")
    press(second, "\r", "BIO-1 is pinned")
    expect read_file(timetable_file) == edited

    third = reopen(second)
    press(third, "lx", "Unpinned BIO-1")
    press(third, "h\r", "Moving ALG-1")
    expect lane_labels(screen_of(third)) == "-1, now, 0 ↔, no, 0, 0"
  })
}

test "n skips pinned sections, and says so if only those clash" with view {
  var screen = Screen(board_of(lunch_files(part_time_ames), [0, 0]))
  _ = screen.press("x")
  for _ in 0..3 { expect screen.press("n").text().contains("BIO-1: Biology") }
  expect screen.press("xn").text().contains("Only pinned sections clash.")
  expect screen.press("\t").text().contains("\ns1\n")
}

test "n goes on from a section that has just been pinned" with view {
  var screen = Screen(clashing_board())
  expect screen.press("nnx").text().contains("Pinned ALG-1")
  for name in ["ALG-2", "BAND", "ALG-2"] { expect screen.press("n").text().contains("{name}: ") }
}

test "the first pin adds its column at the right, and that stays after an undo" with scenarios {
  with_school(with_ames_teaching_both(lunch_files("course,Algebra,1")), () => {
    write_file(timetable_file, "section,period,note\nALG-1,1,ask first\nBIO-1,1,\n")
    process = open_school()
    press(process, "\rlx", "Pinned BIO-1. Saved.")
    pinned = "section,period,note,pinned\r\nALG-1,,ask first,\r\nBIO-1,1,,yes\r\n"
    expect read_file(timetable_file) == pinned
    press(process, "u", "Undid the pinning of BIO-1. Saved.")
    expect read_file(timetable_file) == pinned.replace("yes", "")
  })
}

test "whichever step of its save fails, a first pin that's refused adds no column" with view {
  var screen = open_clashing_board()
  Disk.failing_calls = [each(0..40)]
  was_accepted = screen.press("x").text().contains("Saved.")
  Disk.failing_calls = []
  expect screen.app.board().is_pinned[0] == was_accepted
  expect saved_text().contains("CHEM,1,yes") == was_accepted
  expect screen.press("f").text().contains("Saved.")
  expect saved_text().contains("pinned") == was_accepted
}

test "a pinned row is placed before an earlier one that isn't" with scenarios {
  with_school(with_ames_teaching_both(lunch_files()), () => {
    write_file(timetable_file, "section,period,Pinned\nALG-1,1,\nBIO-1,1,YES\n")
    warning = "line 2: ALG-1 is left unplaced, as Ames teaches BIO-1 in period 1"
    printed = run_command("print school")
    expect printed.exit_code == 0 and printed.stderr == "period-board: timetable.csv, {warning}\n"
    expect printed.stdout.contains("Period 1\n  BIO-1  Biology  Ames  R2  pinned\n")
  })
}

test "a pin that can't be kept or read stops both commands" with scenarios {
  refused = "BIO-1 is pinned, but can't be placed, as"
  (rows, message): (Text, Text) = each(
    ("ALG-1,1,yes\nBIO-1,1,YES", "{refused} Ames teaches ALG-1 in period 1"),
    ("ALG-1,1,\nBIO-1,Lunch,yes", "{refused} there are no classes in Lunch"),
    ("ALG-1,1,\nBIO-1,,yes", "BIO-1 is pinned, but has no period"),
    ("ALG-1,1,\nBIO-1,2,maybe", "pinned: must be yes, or blank"),
  )
  with_school(with_ames_teaching_both(lunch_files()), () => {
    write_file(timetable_file, "section,period,Pinned\n{rows}\n")
    expect_mistake("timetable.csv, line 3: {message}")
  })
}
