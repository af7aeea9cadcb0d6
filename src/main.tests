// The commands themselves. What the board does once it's open is tested in features/.
import server/scenarios { CommandResult, read_file, run_command, start_command }
import ./helpers { tiny_files }
import ./view { right }

test "a made-up school can be printed" with scenarios {
  with_tiny_school(() => {
    expect run_command("sample demo --students 20") == CommandResult {}
    expect read_file("demo/unavailable.csv") == "kind,name,period\n"
    printed = run_command("print demo")
    expect printed.stdout.contains(" of 20 students") and printed.stderr == ""
  })
}

test "a sample never replaces a school's files" with scenarios {
  with_tiny_school(() => {
    expect run_command("sample school").exit_code == 1
    expect read_file("school/periods.csv") == tiny_files().periods
    expect read_file(timetable_file) is none
  })
}

test "q quits, Ctrl-C and SIGTERM interrupt, and each puts the screen back" with scenarios {
  exit_code = each(0, 130, 143)
  with_tiny_school(() => {
    process = open_school()
    match exit_code {
      0 => process.type_text("q")
      130 => process.type_text("\x03")
      else => process.signal(:term)
    }

    expect process.wait_for_exit(1s) == exit_code
    expect screen_of(process).is_blank()
  })
}

test "it says so if there's no terminal" with scenarios {
  with_tiny_school(() => {
    opened = run_command("open school")
    expect opened.exit_code == 1 and opened.stderr.contains("can't use the terminal")
  })
}

test "a second board is refused while one is open, but the report can be printed" with scenarios {
  with_tiny_school(() => {
    first = open_school()
    press(first, "\rl\r", "Saved")
    second = run_command("open school")
    expect second.exit_code == 1 and second.stderr.contains("already open")
    expect run_command("print school").stdout.contains("Period 1\n  CHEM")
    press(first, "\rl\r", "periods 2-3")
  })
}

test "the example in README.md runs as shown" with scenarios {
  with_tiny_school(() => {
    expect run_command("sample demo") == CommandResult {}
    process = start_command("open demo", has_terminal: true)
    press(process, "n\r", "Moving EN11-1")
    expect screen_of(process).lines()[..5].map(line => line.trim_end()).join("\n") == """
      374 of 400 students can get every class            Board  Clashes 12  Crowded 1
      ↓      │Unplaced│Period 1│Period 2│Period 3│Period 4│Period 5│Period 6│Period 7
      ───────┼ 0 ─────┼ 0 ↔ ───┼ now ───┼ 0 ─────┼ +4 ────┼ +10 ↔ ─┼ +4 ↔ ──┼ 0 ↔ ────
      Abbott │        │EN9-2   │        │EN10-1  │EN9-4   │EN9-1   │        │EN9-3
      Baker  │        │EN10-2  │EN11-1  │        │        │EN10-3  │EN10-4  │EN11-2!
      """
    press(process, right.repeat(3), "↔ EN10-3 moves to period 2")
    press(process, "\r", "384 of 400 students")
    quit(process)
  })
}
