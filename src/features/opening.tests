// What stops a school from opening, and what only gets a warning.
import file_details
import io
import server/scenarios { read_file, run_command, write_file }
import ../helpers { both_in_period_1, pair_files, tiny_files, trio_files, trio_timetable }
import ../main {
  expect_mistake, expect_no_effect, open_school, press, quit, report_file, screen_of,
  timetable_file, with_school, with_tiny_school, with_trio,
}
import ../school { Files }

test "a mistake in a file stops the command" with scenarios {
  with_tiny_school(() => {
    write_file("school/teachers.csv", "teacher\nAdams\nChen\n")
    expect_mistake(`sections.csv, line 3: "Baker" isn't in teachers.csv`)
    expect run_command("print nowhere").stderr.contains("no such file or folder")
  })
}

test "a file that isn't UTF-8 is reported with the line that's at fault" with scenarios {
  name = each("periods", "teachers", "rooms", "sections", "requests", "unavailable", "timetable")
  with_tiny_school(() => {
    write_file("school/{name}.csv", concat(["a\r\nb\r\nFran", [0xe7], "ais\r\n"]))
    expect_mistake("{name}.csv, line 3: this isn't UTF-8, so save the file as CSV UTF-8")
  })
}

test "two student ids that differ only in case are refused, but spaces don't count" with scenarios {
  requests = "student,course\naB3,Algebra\ns1,Algebra\n"
  with_school(Files { ..pair_files(), requests: requests + "Ab3,Biology\n" }, () => {
    write_file(timetable_file, both_in_period_1)
    expect_mistake(`requests.csv, line 4: student "Ab3" differs only in case from "aB3" on line 2`)

    write_file("school/requests.csv", requests + " aB3 ,BIOLOGY\n")
    printed = run_command("print school").stdout
    expect printed.starts_with("1 of 2 students") and printed.contains("1 student: aB3\n")
  })
}

test "a double booking in the file is reported, and isn't printed" with scenarios {
  with_tiny_school(() => {
    write_file(timetable_file, "section,period\nBAND,1\nART,1\n")
    printed = run_command("print school")
    expect printed.stderr.contains("ART is left unplaced")
    expect printed.stdout.contains("Period 1\n  BAND  Band  Baker  Hall\n\n")
  })
}

test "a change of teacher that unplaces a section is announced, and isn't saved yet"
    with scenarios {
  with_tiny_school(() => {
    saved = "section,period\nCHEM,1\nBAND,2\n"
    write_file(timetable_file, saved)
    write_file("school/sections.csv", tiny_files().sections.replace("Baker", "Adams"))
    process = open_school()
    expect screen_of(process)
      .contains("BAND is left unplaced, as Adams teaches CHEM in periods 1-2.")
    press(process, "\rh", "BAND: Band, Adams, room Hall, unplaced")
    expect read_file(timetable_file) == saved
  })
}

test "while a warning is shown, the board's keys do nothing, and q quits without saving"
    with scenarios {
  with_trio(() => {
    write_file("school/unavailable.csv", trio_files("teacher,Ames,1").unavailable)
    process = open_school()
    expect screen_of(process).contains("ALG-1 is left unplaced")
    expect_no_effect(process, ["f", "x", "p", "\t"])
    quit(process)
    expect read_file(timetable_file) == trio_timetable and read_file(report_file) is none
  })
}

fn expect_mistake_and_no_new_file(mistake: Str) {
  names = io.list_names("school")
  expect_mistake(mistake)
  expect io.list_names("school") == names
}

test "Unavailable.csv stops both commands, until there's an unavailable.csv" with scenarios {
  with_trio(() => {
    write_file("school/Unavailable.csv", "kind,name,period\nteacher,Ames,3\n")
    expect_mistake_and_no_new_file(
      "unavailable.csv is missing, but there's a file called Unavailable.csv, which differs only in case"
    )

    write_file("school/unavailable.csv", "kind,name,period\nteacher,Ames,4\n")
    press(open_school(), "b", "ALG-1: now period 3 (+2). Saved.")
  })
}

test "Timetable.csv in place of timetable.csv stops both commands" with scenarios {
  with_school(trio_files(), () => {
    write_file("school/Timetable.csv", trio_timetable)
    expect_mistake_and_no_new_file(
      "timetable.csv is missing, but there's a file called Timetable.csv, which differs only in case"
    )
  })
}

test "a broken link at unavailable.csv stops both commands, until it's mended" with scenarios {
  with_trio(() => {
    file_details.make_symlink("closed.csv", "school/unavailable.csv")
    expect_mistake_and_no_new_file("unavailable.csv is a link that leads nowhere")

    write_file("school/closed.csv", "kind,name,period\nteacher,Ames,3\n")
    press(open_school(), "b", "ALG-1: now period 4 (+2). Saved.")
  })
}

test "a broken link at timetable.csv stops both commands" with scenarios {
  with_school(trio_files(), () => {
    file_details.make_symlink("draft-a.csv", timetable_file)
    expect_mistake_and_no_new_file("timetable.csv is a link that leads nowhere")
  })
}
