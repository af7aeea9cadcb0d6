// The periods that unavailable.csv closes.
import server/scenarios { read_file, run_command, write_file }
import ../board { Board }
import ../helpers {
  board_of, both_in_period_1, lunch_files, part_time_ames, with_ames_teaching_both,
  with_double_biology,
}
import ../main {
  expect_mistake, open_school, press, reopen, screen_of, timetable_file, with_school,
}
import ../view { Screen, lane_labels }

test "an empty cell is shaded if a teacher row or a school row closes it, even under the cursor"
    with view {
  closed = part_time_ames + "\nroom,R2,2\ncourse,Biology,3"
  var screen = Screen(board_of(lunch_files(closed), [0, 0]), (60, 12))
  frame = screen.press(each("", "ll"))
  expect frame.text().lines()[1..5].map(line => line.trim_end()).join("\n") == """
         │Unplaced│Period 1│Period 2│Lunch   │Period 3│Period 4
    ─────┼────────┼────────┼────────┼────────┼────────┼─────────
    Ames │        │ALG-1!  │        │░░░░░░░░│░░░░░░░░│░░░░░░░░
    Bell │        │BIO-1!  │        │░░░░░░░░│        │
    """
}

test "a closed lane is refused, with the reason from the first row that applies" with view {
  var screen = Screen(board_of(lunch_files(part_time_ames), [0, 0]))
  expect lane_labels(screen.press("\rl").text()) == "0, now, +1, no, no, no"
  reasons = [
    "there are no classes in Lunch",
    "room R1 is unavailable in period 3",
    "Ames is unavailable in period 4",
  ]
  for reason in reasons {
    expect screen.press("l\r").text().contains("Not here: {reason}\n")
    expect screen.app.board().lanes == [0, 0] and Fs.files.is_empty()
  }
}

test "a double needs both of its periods open" with view {
  var screen = Screen(board_of(with_double_biology(lunch_files()), [0, 0]))
  expect lane_labels(screen.press("j\r").text()) == "0, now, no, no, +1, no"
  for _ in 0..2 {
    expect screen.press("l").text().contains("there are no classes in Lunch")
  }

  expect screen.press("ll").text().contains("a double period can't start in the last period")
}

fn double_and_single_for_ames(closed: Str) -> Board {
  board_of(with_double_biology(with_ames_teaching_both(lunch_files(closed))), [3, 0])
}

test "a traded section passes over a place that's closed to it" with view {
  var screen = Screen(double_and_single_for_ames("course,Algebra,1"))
  expect screen.press("hh\rlll").text().contains("↔ ALG-1 moves to period 2")
  _ = screen.press("\r")
  expect screen.app.board().lanes == [1, 3]
}

test "a trade is refused if every place that's left is closed" with view {
  var screen = Screen(double_and_single_for_ames("course,Algebra,1\ncourse,Algebra,2"))
  expect lane_labels(screen.press("hh\rlll\r").text()) == "-1, now, no, no, no, no"
  expect screen.app.board().lanes == [3, 0]
}

test "f starts with the section that has the fewest open places" with scenarios {
  closed = "teacher,Ames,4\ncourse,Biology,3\ncourse,Chemistry,2\ncourse,Chemistry,3"
  var files = with_ames_teaching_both(lunch_files(closed))
  files.sections.add("\nCHE-1,Chemistry,Ames,R1,1")
  with_school(files, () => {
    process = open_school()
    press(process, "x", "ALG-1 is unplaced")
    expect read_file(timetable_file) is none
    press(process, "f", "Placed 3 sections")
    expect read_file(timetable_file) == "section,period\r\nALG-1,3\r\nBIO-1,2\r\nCHE-1,1\r\n"
  })
}

test "a section in a closed period is left unplaced, and blocks no later row" with scenarios {
  with_school(with_ames_teaching_both(lunch_files("course,Algebra,1")), () => {
    write_file(timetable_file, "section,period,note\nALG-1,1,ask first\nBIO-1,1,\n")
    warning = "ALG-1 is left unplaced, as Algebra is unavailable in period 1"
    printed = run_command("print school")
    expect printed.exit_code == 0 and printed.stdout.contains("Period 1\n  BIO-1")
    expect printed.stderr == "period-board: timetable.csv, line 2: {warning}\n"
    process = open_school()
    expect screen_of(process).contains(warning)
  })
}

test "a repeated row of unavailable.csv changes nothing" with scenarios {
  with_school(lunch_files(), () => {
    write_file(timetable_file, both_in_period_1)
    printed = run_command("print school")
    first = open_school()
    shown = screen_of(first)
    write_file("school/unavailable.csv", lunch_files("school,,lunch").unavailable)
    expect run_command("print school") == printed and screen_of(reopen(first)) == shown
  })
}

test "a mistake in unavailable.csv stops both commands" with scenarios {
  (row, message) = each(
    ("teacher,Amos,1", `"Amos" isn't in teachers.csv`),
    ("teacher,,1", "name: can't be blank on a teacher row"),
    ("room,Ames,1", `"Ames" isn't in rooms.csv`),
    ("room,R1,9", `"9" isn't in periods.csv`),
    ("course,Latin,1", `"Latin" isn't a course in sections.csv or requests.csv`),
    ("class,Algebra,1", "kind: must be teacher, room, course or school"),
    ("school,Ames,1", "name: must be blank on a school row"),
  )
  with_school(lunch_files(row), () => expect_mistake("unavailable.csv, line 3: {message}"))
}
