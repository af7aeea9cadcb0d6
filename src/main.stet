// period-board
//
// A board of course sections in school periods, which shows how many students can still get every
// class that they asked for.
import cli
import io
import screen_io { ScreenIo }
import terminal
import extra/term_ui as ui
import ./app { App }
import ./folder
import ./report { Report }
import ./sample
import ./school
import ./view
import ./view/alt_keys { AltFilter }

// Plans which classes meet in which period.
type Command =
  | open(folder: cli.File)  // move the school's sections between periods
  | print(folder: cli.File)  // print the timetable, the clashes and the crowded sections
  | sample(folder: cli.File, SampleOptions)  // make up a school to try

data SampleOptions {
  students: StudentCount = 400,  // how many students it has
  seed: Int = 1,                 // another seed gives another school
}

type StudentCount = Int where it >= 1, "must be at least 1"

Command is cli.Cli
SampleOptions is cli.Cli

// How long the program has to finish after a signal such as SIGTERM.
const time_to_stop = 5s

// What lasts from one key to the next.
data State { app: App, alt_filter: AltFilter = AltFilter() }

// Takes over the terminal, runs the view until it ends, and then puts the terminal back.
fn run_on_screen(edit state: State) -> ui.Ending {
  options = ui.Options { uses_mouse: false, uses_alt: false }
  (ending, received) = terminal.full_screen(time_to_stop, screen => with ScreenIo = screen.io() {
    ui.run(edit state, options, (edit draft, edit provider) => with ui.View = edit provider {
      view.show(edit draft.app, edit draft.alt_filter)
    })
  })

  // If a signal stopped the program, it exits by that signal once main has returned.
  if received is some(signal) { Signals.exit_with_signal(signal) }
  ending
}

fn open_board(path: Path) -> u8 {
  _lock = folder.reserve(path)
    else return io.report(1, "period-board: this school is already open on another board")
  var state = State { app: App(path, folder.load(path)) }
  ending = run_on_screen(edit state) catch e {
    return io.report(1, "period-board: can't use the terminal: {e}")
  }

  match ending {
    :quit => 0
    :interrupted => 130  // as a shell reports Ctrl-C
  }
}

fn print_report(path: Path) -> u8 {
  loaded = folder.load(path)
  for warning in loaded.warnings { Log.line("period-board: {warning}") }
  io.write_stdout(Report(loaded.board).printout())
  0
}

fn make_sample(path: Path, options: SampleOptions) -> u8 {
  files = sample.make_files(options.students, options.seed)
  folder.create(path, files, sample.first_draft(school.parse(files)))
  0
}

fn run(command: Command) -> u8 {
  match command {
    :open(named) => open_board(named.path())
    :print(named) => print_report(named.path())
    :sample(named, options) => make_sample(named.path(), options)
  }
}

fn main() -> u8 {
  command = cli.read<Command>("period-board") catch e { return cli.report(e) }
  run(command) catch e { io.report(1, "period-board: {e}") }
}
