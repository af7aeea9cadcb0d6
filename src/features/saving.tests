// Every change is saved before it's made, even if the disk fails or the board is killed.
import file_details
import io
import server/scenarios { read_file, write_file }
import ../helpers {
  clashing_board, pair_files, tiny_board, trio_files, trio_timetable, with_ames_teaching_both,
}
import ../main {
  changed_message, open_school, press, reopen, screen_of, timetable_file, with_school,
  with_tiny_school,
}
import ../view { Screen, open_clashing_board, pick_up_algebra, saved_lanes }

test "a move is still there after the board is killed" with scenarios {
  with_tiny_school(() => {
    first = open_school()
    press(first, "\rl\r", "Saved")
    first.signal(:kill)
    _ = first.wait_for_exit(1s)
    expect screen_of(open_school()).contains("room Lab, periods 1-2")
  })
}

test "a trade that's typed ahead of the screen is made, and is there at the next opening"
    with scenarios {
  with_tiny_school(() => {
    write_file(timetable_file, "section,period\nCHEM,1\nART,3\n")
    first = open_school()
    press(first, "\rl\r", "CHEM: now periods 2-3")
    first.signal(:kill)
    _ = first.wait_for_exit(1s)
    press(open_school(), "h", "ART: Art, Adams, room Hall, period 1")
  })
}

test "a move that can't be saved isn't made, and can be tried again" with view {
  var screen = Screen(clashing_board())
  Fs.free_bytes = 0
  expect screen.press(pick_up_algebra + "l\r").text().contains("Not moved, as it can't be saved")
  expect screen.app.board().lanes == clashing_board().lanes

  Fs.free_bytes = 1 << 20
  _ = screen.press("\r")
  expect saved_lanes() == [0, 2, 3, 3, none]
}

test "a power cut leaves the old timetable or the new one, and the new one if it was shown"
    with view {
  var screen = open_clashing_board()
  Disk.power_loss_after = each(0..10)
  was_accepted = screen.press(pick_up_algebra + "l\r").text().contains("Saved.")
  Disk.restart(each(0..10))
  expect saved_lanes() == [0, 2, 3, 3, none]
    or (not was_accepted and saved_lanes() == clashing_board().lanes)
}

test "whichever step of a save fails, the board on the screen is the one in the file" with view {
  var screen = open_clashing_board()
  _ = screen.press(pick_up_algebra + "l\r")
  Disk.failing_calls = [each(0..40)]
  was_accepted = screen.press(each("\rh\r", "u", "f")).text().contains("Saved.")
  Disk.failing_calls = []
  expect was_accepted == (screen.app.board().lanes != [0, 2, 3, 3, none])
  expect saved_lanes() == screen.app.board().lanes
  Disk.restart(0)
  expect saved_lanes() == screen.app.board().lanes
}

test "a refused move leaves a timetable that was written by hand as it was, and makes none"
    with view {
  if each(true, false) {
    io.save("./timetable.csv", "section,period,note\nCHEM,1,ask Adams\n")
  }

  earlier = copy Fs.files.get("timetable.csv")
  var screen = Screen(tiny_board([0]))
  Disk.failing_calls = [each(0..40)]
  was_accepted = screen.press("\rl\r").text().contains("Saved.")
  expect was_accepted == (Fs.files.get("timetable.csv") != earlier)
}

test "if a refused move can't be taken out of the file again, the board says so" with view {
  var screen = open_clashing_board((160, 24))
  Disk.failing_calls = [each(0..40), each(0..40)]
  text = screen.press(pick_up_algebra + "l\r").text()
  Disk.failing_calls = []
  expect saved_lanes() == screen.app.board().lanes or text.contains("The file may have the move")
}

test "notes stay with their sections through a drop, a reopening and an undo" with scenarios {
  with_school(pair_files(), () => {
    headings = "note,section,period,note"
    biology = `"lab, ""wet""",BIO-1,1,`
    write_file(timetable_file, "{headings}\n{biology}\nask first,ALG-1,1,007\n")
    first = open_school()
    press(first, "\rh\r", "Saved.")
    unplaced = "{headings}\r\nask first,ALG-1,,007\r\n{biology}\r\n"
    expect read_file(timetable_file) == unplaced

    second = reopen(first)
    press(second, "\rll\r", "Saved.")
    expect read_file(timetable_file) == "{headings}\r\nask first,ALG-1,2,007\r\n{biology}\r\n"
    press(second, "u", "Undid")
    expect read_file(timetable_file) == unplaced
  })
}

test "a section that the load left unplaced keeps its note" with scenarios {
  with_school(with_ames_teaching_both(pair_files()), () => {
    write_file(timetable_file, "section,period,note\nALG-1,1,\nBIO-1,1,keep early\n")
    process = open_school()
    expect screen_of(process).contains("BIO-1 is left unplaced")
    press(process, "\r\rh\r", "ALG-1: now unplaced")
    expect read_file(timetable_file) == "section,period,note\r\nBIO-1,,keep early\r\n"
  })
}

test "a linked timetable.csv is saved through its link, and an edit to that file is noticed"
    with scenarios {
  with_school(trio_files(), () => {
    draft = "school/draft-a.csv"
    write_file(draft, trio_timetable)
    file_details.make_symlink("draft-a.csv", timetable_file)
    first = open_school()
    press(first, "b", "ALG-1: now period 3 (+2). Saved.")
    moved = "section,period\r\nALG-1,3\r\nBIO-1,1\r\nCHE-1,2\r\n"
    expect read_file(draft) == moved

    write_file(draft, moved + "\n")
    press(first, "u", changed_message)
    second = reopen(first)
    expect screen_of(second).contains("ALG-1: Algebra, Ames, room R1, period 3")
    press(second, "x", "Pinned ALG-1. Saved.")
    expect read_file(draft) == "section,period,pinned\r\nALG-1,3,yes\r\nBIO-1,1,\r\nCHE-1,2,\r\n"
    expect file_details.link_target(timetable_file) == "draft-a.csv".bytes
  })
}
