// Sending a section to its best period with b.
import io
import server/scenarios { write_file }
import ../helpers { lunch_files, trio_files, trio_timetable }
import ../main { open_school, press, reopen, screen_of, timetable_file, with_school }
import ../school { Files }
import ../view { Screen, escape, open_trio, saved_rows, saved_text }

test "b sends a section to the earliest of its best periods, and one u undoes that" with view {
  var screen = open_trio()
  expect screen.press("").text().starts_with("1 of 3")
  shown = screen.press("b").text()
  expect shown.starts_with("3 of 3") and shown.contains("ALG-1: now period 3 (+2). Saved.")
  expect saved_rows() == "ALG-1,3 BIO-1,1 CHE-1,2"
  expect screen.press("b").text().contains("No better period for ALG-1.")
  expect screen.press("u").text().contains("Undid the move of ALG-1. Saved.")
  expect saved_rows() == "ALG-1,1 BIO-1,1 CHE-1,2"
}

test "b passes over the periods that are closed" with view {
  (closed, headline, message) = each(
    ("course,Algebra,3", "3 of 3", "ALG-1: now period 4 (+2). Saved."),
    ("course,Algebra,3\nteacher,Ames,4", "2 of 3", "ALG-1: now period 2 (+1). Saved."),
  )
  var screen = open_trio(trio_files(closed))
  shown = screen.press("b").text()
  expect shown.starts_with(headline) and shown.contains(message)
}

test "if no lane gains, b says so, and there's nothing to undo" with view {
  var screen = open_trio()
  expect screen.press("jjlb").text().contains("No better period for CHE-1.")
  expect saved_text() == trio_timetable
  expect screen.press("u").text().contains("There's no move to undo.")
}

test "b moves a double as one, from either half" with view {
  var screen =
    open_trio(Files { ..trio_files(), sections: trio_files().sections.replace("R1,1", "R1,2") })
  expect screen.press(each("", "jlk")).text().starts_with("0 of 3")
  expect screen.press("b").text().contains("ALG-1: now periods 3-4 (+3). Saved.")
}

test "b places an unplaced section, and keeps its note" with view {
  var screen = open_trio(saved: "section,period,note\nALG-1,,ask first\nBIO-1,1,\nCHE-1,2,\n")
  expect screen.press("b").text().contains("ALG-1: now period 3 (+3). Saved.")
  expect saved_rows() == "ALG-1,3,ask first BIO-1,1, CHE-1,2,"
}

test "on a pinned section, b says what Enter says" with view {
  var screen = open_trio()
  shown = screen.press("xb").text()
  expect shown.contains("ALG-1 is pinned") and shown == screen.press("\r").text()
  expect screen.press("jb").text().contains("BIO-1: now period 2 (+2). Saved.")
  expect saved_rows() == "ALG-1,1,yes BIO-1,2, CHE-1,2,"
}

test "b is refused while timetable.csv has an edit, and leaves nothing in hand" with view {
  var screen = open_trio()
  io.save("./timetable.csv", trio_timetable + "\n")
  shown = screen.press("b").text()
  expect shown.contains("Not moved, as timetable.csv has changed. Quit and reopen the board.")
  expect shown.starts_with("1 of 3") and screen.app.carry is none
  expect saved_text() == trio_timetable + "\n"
}

test "b is refused if its move can't be saved, and can be tried again" with view {
  var screen = open_trio()
  Fs.free_bytes = 0
  expect screen.press("b").text().contains("Not moved, as it can't be saved")
  Fs.free_bytes = 1 << 20
  expect screen.press("u").text().contains("There's no move to undo.")
  expect screen.press("b").text().contains("ALG-1: now period 3 (+2). Saved.")
}

test "b does nothing on an empty cell, on a list, or with a section in hand" with view {
  var screen = open_trio()
  before = screen.press(each("l", "\t", "\t\t", "\r", "\rl")).text()
  expect screen.press("b").text() == before
  expect saved_text() == trio_timetable
}

test "b waits until the warnings have been read, and its move outlasts a reopening" with scenarios {
  with_school(lunch_files(), () => {
    write_file(timetable_file, "section,period\nALG-1,Lunch\nBIO-1,1\n")
    process = open_school()
    press(process, "b\r", "room R1, unplaced")
    press(process, "b", "ALG-1: now period 2 (+1). Saved.")
    expect screen_of(reopen(process)).contains("room R1, period 2")
  })
}

// Ames also has a section in period 3. For ALG-1, that lane ties with period 4, which is free.
fn open_trio_with_a_trade() -> Screen {
  var files = trio_files()
  files.sections.add("\nART-1,Art,Ames,R1,1")
  open_trio(files, trio_timetable + "ART-1,3\n")
}

test "if the best lane is a trade, b shows it, and moves nothing until Enter" with view {
  var screen = open_trio_with_a_trade()
  shown = screen.press("b").text()
  expect shown.contains("↔ ART-1 moves to period 1") and shown.contains("Enter drop")
  _ = screen.press(escape)
  expect saved_rows() == "ALG-1,1 BIO-1,1 CHE-1,2 ART-1,3"
  expect screen.press("b\r").text().contains("ALG-1: now period 3 (+2). Saved.")
  expect saved_rows() == "ALG-1,3 BIO-1,1 CHE-1,2 ART-1,1"
  _ = screen.press("u")
  expect saved_rows() == "ALG-1,1 BIO-1,1 CHE-1,2 ART-1,3"
}

test "a trade that b finds waits for a window that can show it" with view {
  var screen = open_trio_with_a_trade()
  screen.session.resize((80, 5))
  for key in ["b", "\r"] {
    expect screen.press(key).text().contains("Enlarge the window")
  }

  expect saved_rows() == "ALG-1,1 BIO-1,1 CHE-1,2 ART-1,3"
}
