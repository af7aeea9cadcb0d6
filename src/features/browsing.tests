// What the board shows while nothing is in hand, and the keys that only look around.
import io
import extra/term_ui as ui
import ../helpers { board_of, clashing_board, tiny_files, trio_files }
import ../school { Files }
import ../view { Screen, down, escape, open_trio, page_down, page_up, right, shift_tab, up }

test "the board has a row for each teacher, with a double across two lanes and clashes marked"
    with view {
  var screen = Screen(clashing_board(), (56, 12))
  frame = screen.press("")
  expect frame.text().lines()[1..6].map(line => line.trim_end()).join("\n") == """
          │Unplaced │Period 1 │Period 2 │Period 3 │Period 4
    ──────┼─────────┼─────────┼─────────┼─────────┼─────────
    Adams │         │CHEM═══════════════│         │ART
    Baker │         │         │         │BAND!    │
    Chen  │ALG-2!   │         │         │ALG-1!   │
    """
}

test "the section under the cursor is described" with view {
  var screen = Screen(clashing_board())
  frame = screen.press(right + down)
  expect frame.text().contains("1 of 3 students can get every class")
  expect ui.highlighted_text(frame).words().list() == ["Board", "BAND!", "2/2"]
  expect frame.text().contains("BAND: Band, Baker, room Hall, period 3")
  expect frame.text().contains("About 2 students for 2 seats")
  expect frame.text().contains("Clashes for 2 students, as in Band (3) + Algebra (3)")
}

test "a large class's size doesn't cut its section's name short" with view {
  rooms = "room,seats\nLab,24\nHall,2\n101,120\n"
  requests = "student,course\n" + List.filled_by(300, n => "S{n},Algebra\n").join("")
  board = board_of(Files { ..tiny_files(), rooms, requests }, [none, none, none, 0, 1])
  var screen = Screen(board, (76, 12))
  cards = screen.press("").text()
  expect cards.contains("│ALG-1*") and cards.contains("│ALG-2*")
}

test "the line of keys has b and x, and is whole at 80 columns" with view {
  var screen = Screen(clashing_board())
  expect screen.press("")
    .text()
    .contains("Enter move  b best  x pin  n clash  f fill  u undo  p print  Tab lists  q quit")
}

test "a small screen scrolls to the cursor" with view {
  var screen = Screen(clashing_board(), (26, 9))
  frame = screen.press("ljj")
  expect ui.highlighted_text(frame).words().list() == ["Board", "ALG-1!"]
    and frame.text().contains("←↑")
}

test "Page Up and Page Down go ten rows, and stop at the ends of the board" with view {
  var files = Files {
    ..trio_files(),
    teachers: "teacher\n",
    rooms: "room,seats\n",
    sections: "section,course,teacher,room\n",
  }

  for n in 1..=25 {
    files.teachers.add("T{n}\n")
    files.rooms.add("R{n},30\n")
    files.sections.add("S{n},Algebra,T{n},R{n}\n")
  }

  var screen = Screen(board_of(files, List<Size?>.filled(25, 0)))
  steps = [
    ("", 1),
    (page_down, 11),
    (page_down, 21),
    (page_down, 25),
    (page_up, 15),
    (up, 14),
    (page_up, 4),
    (page_up, 1),
  ]
  for (key, n) in steps { expect screen.press(key).text().contains("\nS{n}: Algebra") }
}

test "Shift-Tab and Tab go round the pages, and Esc returns to the board as it was" with view {
  var screen = open_trio()
  board = screen.press("").text()
  expect board.contains("\nALG-1: Algebra")
  expect screen.press(shift_tab).text().contains("No section is likely to be crowded.")
  clashes = screen.press(shift_tab).text()
  expect clashes.contains("Courses that don't fit together")
  expect screen.press("\t\t\t").text() == clashes
  expect screen.press(escape).text() == board
}

test "a school with no sections can be shown" with view {
  var screen =
    Screen(board_of(Files { ..tiny_files(), sections: "section,course,teacher,room" }, []))
  expect screen.press("jl").text().contains("0 of 3 students")
}

test "a screen of any size can be drawn" (columns: u8, rows: u8) with view {
  var screen = Screen(clashing_board(), (Int(columns), Int(rows)))
  _ = screen.press("\rlllhhhh\r\t\t")
}

test "p saves the report, or says that it can't" with view {
  var screen = Screen(clashing_board())
  expect screen.press("p").text().contains("report.txt")
  expect io.read_text("./report.txt") == screen.app.report.printout()
  Fs.free_bytes = 0
  expect screen.press("p").text().contains("can't be saved")
}
