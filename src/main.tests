// The commands themselves. What the board does once it's open is tested in features/.
import server/scenarios { CommandResult, read_file, run_command, write_file }
import ./helpers { both_in_period_1, lunch_files, tiny_files, with_ames_teaching_both }

test "a made-up school can be printed" with scenarios {
  with_tiny_school(() => {
    expect run_command("sample demo --students 20") == CommandResult {}
    expect read_file("demo/unavailable.csv") == "kind,name,period\n"
    printed = run_command("print demo")
    expect printed.stdout.contains(" of 20 students") and printed.stderr == ""
  })
}

test "a sample never replaces a school's files" with scenarios {
  with_tiny_school(() => {
    expect run_command("sample school").exit_code == 1
    expect read_file("school/periods.csv") == tiny_files().periods
    expect read_file(timetable_file) is none
  })
}

test "q quits, Ctrl-C and SIGTERM interrupt, and each puts the screen back" with scenarios {
  exit_code = each(0, 130, 143)
  with_tiny_school(() => {
    process = open_school()
    match exit_code {
      0 => process.type_text("q")
      130 => process.type_text("\x03")
      else => process.signal(:term)
    }

    expect process.wait_for_exit(1s) == exit_code
    expect screen_of(process).is_blank()
  })
}

test "it says so if there's no terminal" with scenarios {
  with_tiny_school(() => {
    opened = run_command("open school")
    expect opened.exit_code == 1 and opened.stderr.contains("can't use the terminal")
  })
}

test "a second board is refused while one is open, but the report can be printed" with scenarios {
  with_tiny_school(() => {
    first = open_school()
    press(first, "\rl\r", "Saved")
    second = run_command("open school")
    expect second.exit_code == 1 and second.stderr.contains("already open")
    expect run_command("print school").stdout.contains("Period 1\n  CHEM")
    press(first, "\rl\r", "periods 2-3")
  })
}

test "a mistake in unavailable.csv stops both commands" with scenarios {
  (row, message) = each(
    ("teacher,Amos,1", `"Amos" isn't in teachers.csv`),
    ("teacher,,1", "name: can't be blank on a teacher row"),
    ("room,Ames,1", `"Ames" isn't in rooms.csv`),
    ("room,R1,9", `"9" isn't in periods.csv`),
    ("course,Latin,1", `"Latin" isn't a course in sections.csv or requests.csv`),
    ("class,Algebra,1", "kind: must be teacher, room, course or school"),
    ("school,Ames,1", "name: must be blank on a school row"),
  )
  with_school(lunch_files(row), () => expect_mistake("unavailable.csv, line 3: {message}"))
}

test "a repeated row of unavailable.csv changes nothing" with scenarios {
  with_school(lunch_files(), () => {
    write_file(timetable_file, both_in_period_1)
    printed = run_command("print school")
    first = open_school()
    shown = screen_of(first)
    write_file("school/unavailable.csv", lunch_files("school,,lunch").unavailable)
    expect run_command("print school") == printed and screen_of(reopen(first)) == shown
  })
}

test "a section in a closed period is left unplaced, and blocks no later row" with scenarios {
  with_school(with_ames_teaching_both(lunch_files("course,Algebra,1")), () => {
    write_file(timetable_file, "section,period,note\nALG-1,1,ask first\nBIO-1,1,\n")
    warning = "ALG-1 is left unplaced, as Algebra is unavailable in period 1"
    printed = run_command("print school")
    expect printed.exit_code == 0 and printed.stdout.contains("Period 1\n  BIO-1")
    expect printed.stderr == "period-board: timetable.csv, line 2: {warning}\n"
    process = open_school()
    expect screen_of(process).contains(warning)
  })
}

test "f starts with the section that has the fewest open places" with scenarios {
  closed = "teacher,Ames,4\ncourse,Biology,3\ncourse,Chemistry,2\ncourse,Chemistry,3"
  var files = with_ames_teaching_both(lunch_files(closed))
  files.sections.add("\nCHE-1,Chemistry,Ames,R1,1")
  with_school(files, () => {
    process = open_school()
    press(process, "x", "ALG-1 is unplaced")
    expect read_file(timetable_file) is none
    press(process, "f", "Placed 3 sections")
    expect read_file(timetable_file) == "section,period\r\nALG-1,3\r\nBIO-1,2\r\nCHE-1,1\r\n"
  })
}
