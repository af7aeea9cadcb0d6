// Runs the real main on a simulated machine, for tests that say `with scenarios`.
import tasks
import extra/tui
import server/scenarios {
  CommandResult, HostProcess, becomes_true, run_command, start_command, write_file,
}
import ./helpers { tiny_files, trio_files, trio_timetable }
import ./school { Files, nothing_unavailable }

pub const timetable_file = "school/timetable.csv"
pub const report_file = "school/report.txt"
pub const changed_message = "Not moved, as timetable.csv has changed. Quit and reopen the board."

// Runs a test's commands on a machine that has this school in school/. If it closes no period, it
// has no unavailable.csv.
pub fn with_school(files: Files, scene: fn()) {
  on_disk: [(Str, [u8])] = [
    ("school/periods.csv", files.periods),
    ("school/teachers.csv", files.teachers),
    ("school/rooms.csv", files.rooms),
    ("school/sections.csv", files.sections),
    ("school/requests.csv", files.requests),
  ]
  scenarios.run(main, autostart: false, files: on_disk, () => {
    if files.unavailable != nothing_unavailable {
      write_file("school/unavailable.csv", files.unavailable)
    }

    scene()
  })
}

pub fn with_tiny_school(scene: fn()) { with_school(tiny_files(), scene) }

// The school of three singles, whose cursor starts on ALG-1.
pub fn with_trio(scene: fn()) {
  with_school(trio_files(), () => {
    write_file(timetable_file, trio_timetable)
    scene()
  })
}

pub fn expect_mistake(mistake: Str) {
  for command in ["print school", "open school"] {
    expect run_command(command)
      == CommandResult { exit_code: 1, stderr: "period-board: {mistake}\n" }
  }
}

pub fn screen_of(process: HostProcess) -> Text {
  var pane = tui.Pane.new(80, 24, 0)
  _ = pane.push(process.terminal_output().bytes)
  pane.frame(0).text()
}

pub fn open_school() -> HostProcess {
  process = start_command("open school", has_terminal: true)
  expect becomes_true(1s, () => screen_of(process).contains("can get every class"))
  process
}

pub fn quit(process: HostProcess) {
  process.type_text("q")
  expect process.wait_for_exit(1s) == 0
}

pub fn reopen(process: HostProcess) -> HostProcess {
  quit(process)
  open_school()
}

// Types the keys, and waits for the screen to show the text.
pub fn press(process: HostProcess, keys: Str, expected: Str) {
  process.type_text(keys)
  expect becomes_true(1s, () => screen_of(process).contains(expected))
}

// Types the keys, and returns the screen as it is a second later.
pub fn press_and_pause(process: HostProcess, keys: Str) -> Text {
  process.type_text(keys)
  _ = tasks.sleep(1s)
  screen_of(process)
}

// Each of these keys has to leave the screen as it is.
pub fn expect_no_effect(process: HostProcess, keys: [Str]) {
  shown = screen_of(process)
  for key in keys { expect press_and_pause(process, key) == shown }
}
