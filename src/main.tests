// The commands themselves. What the board does once it's open is tested in features/.
import file_details
import io
import tasks
import server/scenarios { CommandResult, HostProcess, read_file, run_command, write_file }
import ./helpers {
  both_in_period_1, lunch_files, pair_files, tiny_files, trio_files, trio_timetable,
  with_ames_teaching_both,
}
import ./school { Files }

test "a made-up school can be printed" with scenarios {
  with_tiny_school(() => {
    expect run_command("sample demo --students 20") == CommandResult {}
    expect read_file("demo/unavailable.csv") == "kind,name,period\n"
    printed = run_command("print demo")
    expect printed.stdout.contains(" of 20 students") and printed.stderr == ""
  })
}

test "a sample never replaces a school's files" with scenarios {
  with_tiny_school(() => {
    expect run_command("sample school").exit_code == 1
    expect read_file("school/periods.csv") == tiny_files().periods
    expect read_file(timetable_file) is none
  })
}

test "a mistake in a file stops the command" with scenarios {
  with_tiny_school(() => {
    write_file("school/teachers.csv", "teacher\nAdams\nChen\n")
    expect_mistake(`sections.csv, line 3: "Baker" isn't in teachers.csv`)
    expect run_command("print nowhere").stderr.contains("no such file or folder")
  })
}

test "a file that isn't UTF-8 is reported with the line that's at fault" with scenarios {
  name = each("periods", "teachers", "rooms", "sections", "requests", "unavailable", "timetable")
  with_tiny_school(() => {
    write_file("school/{name}.csv", concat(["a\r\nb\r\nFran", [0xe7], "ais\r\n"]))
    expect_mistake("{name}.csv, line 3: this isn't UTF-8, so save the file as CSV UTF-8")
  })
}

test "a double booking in the file is reported, and isn't printed" with scenarios {
  with_tiny_school(() => {
    write_file(timetable_file, "section,period\nBAND,1\nART,1\n")
    printed = run_command("print school")
    expect printed.stderr.contains("ART is left unplaced")
    expect printed.stdout.contains("Period 1\n  BAND  Band  Baker  Hall\n\n")
  })
}

test "q quits, Ctrl-C and SIGTERM interrupt, and each puts the screen back" with scenarios {
  exit_code = each(0, 130, 143)
  with_tiny_school(() => {
    process = open_school()
    match exit_code {
      0 => process.type_text("q")
      130 => process.type_text("\x03")
      else => process.signal(:term)
    }

    expect process.wait_for_exit(1s) == exit_code
    expect screen_of(process).is_blank()
  })
}

test "it says so if there's no terminal" with scenarios {
  with_tiny_school(() => {
    opened = run_command("open school")
    expect opened.exit_code == 1 and opened.stderr.contains("can't use the terminal")
  })
}

test "a second board is refused while one is open, but the report can be printed" with scenarios {
  with_tiny_school(() => {
    first = open_school()
    press(first, "\rl\r", "Saved")
    second = run_command("open school")
    expect second.exit_code == 1 and second.stderr.contains("already open")
    expect run_command("print school").stdout.contains("Period 1\n  CHEM")
    press(first, "\rl\r", "periods 2-3")
  })
}

test "a change of teacher that unplaces a section is announced, and isn't saved yet"
    with scenarios {
  with_tiny_school(() => {
    saved = "section,period\nCHEM,1\nBAND,2\n"
    write_file(timetable_file, saved)
    write_file("school/sections.csv", tiny_files().sections.replace("Baker", "Adams"))
    process = open_school()
    expect screen_of(process)
      .contains("BAND is left unplaced, as Adams teaches CHEM in periods 1-2.")
    press(process, "\rh", "BAND: Band, Adams, room Hall, unplaced")
    expect read_file(timetable_file) == saved
  })
}

test "two student ids that differ only in case are refused, but spaces don't count" with scenarios {
  requests = "student,course\naB3,Algebra\ns1,Algebra\n"
  with_school(Files { ..pair_files(), requests: requests + "Ab3,Biology\n" }, () => {
    write_file(timetable_file, both_in_period_1)
    expect_mistake(`requests.csv, line 4: student "Ab3" differs only in case from "aB3" on line 2`)

    write_file("school/requests.csv", requests + " aB3 ,BIOLOGY\n")
    printed = run_command("print school").stdout
    expect printed.starts_with("1 of 2 students") and printed.contains("1 student: aB3\n")
  })
}

test "a mistake in unavailable.csv stops both commands" with scenarios {
  (row, message) = each(
    ("teacher,Amos,1", `"Amos" isn't in teachers.csv`),
    ("teacher,,1", "name: can't be blank on a teacher row"),
    ("room,Ames,1", `"Ames" isn't in rooms.csv`),
    ("room,R1,9", `"9" isn't in periods.csv`),
    ("course,Latin,1", `"Latin" isn't a course in sections.csv or requests.csv`),
    ("class,Algebra,1", "kind: must be teacher, room, course or school"),
    ("school,Ames,1", "name: must be blank on a school row"),
  )
  with_school(lunch_files(row), () => expect_mistake("unavailable.csv, line 3: {message}"))
}

test "a repeated row of unavailable.csv changes nothing" with scenarios {
  with_school(lunch_files(), () => {
    write_file(timetable_file, both_in_period_1)
    printed = run_command("print school")
    first = open_school()
    shown = screen_of(first)
    write_file("school/unavailable.csv", lunch_files("school,,lunch").unavailable)
    expect run_command("print school") == printed and screen_of(reopen(first)) == shown
  })
}

test "a section in a closed period is left unplaced, and blocks no later row" with scenarios {
  with_school(with_ames_teaching_both(lunch_files("course,Algebra,1")), () => {
    write_file(timetable_file, "section,period,note\nALG-1,1,ask first\nBIO-1,1,\n")
    warning = "ALG-1 is left unplaced, as Algebra is unavailable in period 1"
    printed = run_command("print school")
    expect printed.exit_code == 0 and printed.stdout.contains("Period 1\n  BIO-1")
    expect printed.stderr == "period-board: timetable.csv, line 2: {warning}\n"
    process = open_school()
    expect screen_of(process).contains(warning)
  })
}

test "f starts with the section that has the fewest open places" with scenarios {
  closed = "teacher,Ames,4\ncourse,Biology,3\ncourse,Chemistry,2\ncourse,Chemistry,3"
  var files = with_ames_teaching_both(lunch_files(closed))
  files.sections.add("\nCHE-1,Chemistry,Ames,R1,1")
  with_school(files, () => {
    process = open_school()
    press(process, "x", "ALG-1 is unplaced")
    expect read_file(timetable_file) is none
    press(process, "f", "Placed 3 sections")
    expect read_file(timetable_file) == "section,period\r\nALG-1,3\r\nBIO-1,2\r\nCHE-1,1\r\n"
  })
}

fn expect_mistake_and_no_new_file(mistake: Str) {
  names = io.list_names("school")
  expect_mistake(mistake)
  expect io.list_names("school") == names
}

test "Unavailable.csv stops both commands, until there's an unavailable.csv" with scenarios {
  with_trio(() => {
    write_file("school/Unavailable.csv", "kind,name,period\nteacher,Ames,3\n")
    expect_mistake_and_no_new_file(
      "unavailable.csv is missing, but there's a file called Unavailable.csv, which differs only in case"
    )

    write_file("school/unavailable.csv", "kind,name,period\nteacher,Ames,4\n")
    press(open_school(), "b", "ALG-1: now period 3 (+2). Saved.")
  })
}

test "Timetable.csv in place of timetable.csv stops both commands" with scenarios {
  with_school(trio_files(), () => {
    write_file("school/Timetable.csv", trio_timetable)
    expect_mistake_and_no_new_file(
      "timetable.csv is missing, but there's a file called Timetable.csv, which differs only in case"
    )
  })
}

test "a broken link at unavailable.csv stops both commands, until it's mended" with scenarios {
  with_trio(() => {
    file_details.make_symlink("closed.csv", "school/unavailable.csv")
    expect_mistake_and_no_new_file("unavailable.csv is a link that leads nowhere")

    write_file("school/closed.csv", "kind,name,period\nteacher,Ames,3\n")
    press(open_school(), "b", "ALG-1: now period 4 (+2). Saved.")
  })
}

test "a broken link at timetable.csv stops both commands" with scenarios {
  with_school(trio_files(), () => {
    file_details.make_symlink("draft-a.csv", timetable_file)
    expect_mistake_and_no_new_file("timetable.csv is a link that leads nowhere")
  })
}

// Types the keys, and returns the screen as it is a second later.
fn press_and_pause(process: HostProcess, keys: Str) -> Text {
  process.type_text(keys)
  _ = tasks.sleep(1s)
  screen_of(process)
}

test "Alt-b, Alt-x and Alt-u change nothing" with scenarios {
  with_trio(() => {
    process = open_school()
    for keys in ["\x1bb", "\x1bx"] {
      expect press_and_pause(process, keys).starts_with("1 of 3")
      expect read_file(timetable_file) == trio_timetable
    }

    press(process, "b", "Saved.")
    saved = read_file(timetable_file)
    expect press_and_pause(process, "\x1bu").contains("ALG-1: Algebra, Ames, room R1, period 3")
    expect read_file(timetable_file) == saved
  })
}

test "Alt-f fills nothing" with scenarios {
  with_school(trio_files(), () => {
    write_file(timetable_file, both_in_period_1)
    expect press_and_pause(open_school(), "\x1bf").contains("Cruz │CHE-1!")
    expect read_file(timetable_file) == both_in_period_1
  })
}

test "Alt-b puts a section back, but Esc and j are two keys, as are Esc and a later b"
    with scenarios {
  with_trio(() => {
    process = open_school()
    press(process, "\rl", "+1 here")
    expect press_and_pause(process, "\x1bb").contains("\nALG-1: Algebra, Ames, room R1, period 1")
    press(process, "\rl", "+1 here")
    expect press_and_pause(process, "\x1bj").contains("\nBIO-1: Biology, Bell, room R2, period 1")
    expect read_file(timetable_file) == trio_timetable

    _ = press_and_pause(process, "\x1b")
    press(process, "b", "BIO-1: now period 2 (+2). Saved.")
  })
}

test "Alt-b only dismisses the warnings, in any window, and even if its two bytes arrive apart"
    with scenarios {
  with_school(lunch_files(), () => {
    saved = "section,period\nALG-1,Lunch\nBIO-1,1\n"
    write_file(timetable_file, saved)
    process = open_school()
    process.resize(each(1, 80), each(1, 24))
    process.type_text("\x1b")
    _ = tasks.sleep(each(0ms, 30ms))
    _ = press_and_pause(process, "b")
    expect read_file(timetable_file) == saved

    process.resize(80, 24)
    press(process, "b", "ALG-1: now period 2 (+1). Saved.")
  })
}
