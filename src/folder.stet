// A school's folder. This is the only module that touches files.
import file_details
import io
import system
import ./board { Board }
import ./school { Files, School, nothing_unavailable }
import ./sheet { Mistake, Sheet, text_of }
import ./timetable { Layout, Loaded }

fn sheet_path(folder: Path, sheet: Sheet) -> Path { "{folder}/{sheet.file}" }

// Each board saves the whole timetable, so two at once would undo each other's moves. Returns none
// if another board has the folder.
pub fn reserve(folder: Path) -> io.Lock? {
  lock = io.lock("{folder}/", wait: 0s) catch io.Error { reason: :busy, .. } { return none }
  lock
}

// timetable.csv as the board last read or saved it. Its contents are none if there was no file.
pub type Snapshot { contents: Frozen<List<u8>?>, layout: Frozen<Layout> }

pub data Opened { board: Board, warnings: List<Mistake>, snapshot: Snapshot }

// The folder was seen to have nothing of this file's name, in any case. A link would be listed.
spec fn was_absent(folder: Path, sheet: Sheet) -> Bool {
  any io.list_names(listed) returned names {
    listed == folder and every name in names { not name.equals_no_case_ascii(sheet.file) }
  }
}

spec fn was_read(folder: Path, sheet: Sheet) -> Bool {
  any io.read(from, _) returned _ { from == sheet_path(folder, sheet) }
}

pub fn load(folder: Path) -> Opened {
  // A school opens without one of its files only if that's simply absent.
  claim if succeeds {
    every sheet: Sheet { was_read(folder, sheet) or was_absent(folder, sheet) }
  }

  load_timetable(folder, school.parse(Files {
    periods: read_sheet(folder, :periods),
    teachers: read_sheet(folder, :teachers),
    rooms: read_sheet(folder, :rooms),
    sections: read_sheet(folder, :sections),
    requests: read_sheet(folder, :requests),
    unavailable: read_optional_sheet(folder, :unavailable) else nothing_unavailable,
  }))
}

// Until a timetable has been saved, every section is unplaced.
pub fn load_timetable(folder: Path, take school: School) -> Opened {
  // The board and the snapshot come from one read, so that no edit can fall between them.
  contents = read_optional(folder, :timetable)
  Loaded { board, layout, warnings } = match contents {
    some(saved) => timetable.parse(school, text_of(:timetable, saved))
    none => Loaded { board: Board.new(school), layout: Layout.plain() }
  }

  snapshot = Snapshot { contents: Frozen.of(contents), layout: Frozen.of(layout) }
  Opened { board, warnings, snapshot }
}

fn read_sheet(folder: Path, sheet: Sheet) -> Text {
  text_of(sheet, io.read(sheet_path(folder, sheet)))
}

fn read_optional_sheet(folder: Path, sheet: Sheet) -> Text? {
  text_of(sheet, try read_optional(folder, sheet))
}

// A file can't be found, though the scheduler seems to have meant it to be.
pub type Mislaid = broken_link(Sheet) | other_case(Sheet, spelling: Text)

pub Mislaid is Shown {
  fn text(self) -> LogLine {
    system.unquoted_line(match self {
      :broken_link(sheet) => "{sheet.file} is a link that leads nowhere"
      :other_case(sheet, spelling) =>
        "{sheet.file} is missing, but there's a file called {spelling}, which differs only in case"
    })
  }
}

// Returns none only if the file is simply absent.
fn read_optional(folder: Path, sheet: Sheet) -> List<u8>? {
  contents = io.read(sheet_path(folder, sheet)) catch e {
    // A link can also lead through a file, or round in a circle.
    if e.reason is :missing | :not_folder | :invalid { check_is_absent(folder, sheet) }
    if e.reason is :missing { return none }
    fail e
  }

  contents
}

// This is for a file that a read couldn't find. If its name is there, that has to be a link.
fn check_is_absent(folder: Path, sheet: Sheet) {
  names = io.list_names(folder)
  if names.has(sheet.file) { fail Mislaid.broken_link(sheet) }
  if names.first_where(name => name.equals_no_case_ascii(sheet.file)) is some(spelling) {
    fail Mislaid.other_case(sheet, spelling)
  }
}

// A save failed, and so did putting the earlier file back.
pub type NotRestored { cause: io.Error }

pub NotRestored is Shown {
  fn text(self) -> LogLine { "{@cause}. The file may have the move all the same." }
}

// Something other than this board has changed timetable.csv.
pub type Changed {}

pub Changed is Shown {
  fn text(self) -> LogLine { "timetable.csv has changed" }
}

spec fn was_read_as(folder: Path, contents: List<u8>?) -> Bool {
  path = sheet_path(folder, :timetable)
  match contents {
    some(expected) => any io.read(from, _) returned found { from == path and found == expected }
    none => was_absent(folder, :timetable)
      and any io.read(from, _) failed problem { from == path and problem.reason is :missing }
  }
}

// This is timetable.csv, or the file in the folder that it's a link to.
spec fn is_timetable_file(folder: Path, path: Path) -> Bool {
  any file_details.resolve_inside(inside, name, last_link) returned resolved {
    inside == folder and name == Sheet.timetable.file and last_link is :follow and resolved == path
  }
}

// A save can fail at its last sync, when it has already replaced the file. The board then refuses
// the move, so the earlier file has to be put back.
pub fn save_timetable(folder: Path, board: Board, edit snapshot: Snapshot) {
  claim if succeeds {
    last io.save(to, contents, is_durable) returned _
      and is_timetable_file(folder, to)
      and contents == timetable.encode(board, (old snapshot).layout.value).bytes
      and is_durable
      and snapshot.contents.value is some(remembered)
      and remembered == contents
  }

  claim if fails { identical(snapshot, old snapshot) }
  claim if succeeds {
    identical(snapshot.layout.value, (old snapshot).layout.after_saving(board))
  }

  // Nothing is written or removed until the file has been read again, and found unchanged.
  claim never uses files except [
    io.read,
    io.list_names,
    file_details.resolve_inside,
    io.save,
    io.remove,
  ]
  claim before io.save(_, _, _) { was_read_as(folder, (old snapshot).contents.value) }

  claim before io.remove(_, _) { io.save called }

  encoded = timetable.encode(board, snapshot.layout.value).into_bytes()
  earlier = read_optional(folder, :timetable) catch e {
    match e {
      // It's a change, too, if the whole folder has gone.
      Mislaid(_) | io.Error { reason: :missing, .. } => fail Changed {}
      io.Error(cause) => fail cause
    }
  }

  if earlier != snapshot.contents.value { fail Changed {} }

  // io.save would refuse a link here, since the file's name comes from a table.
  path = file_details.resolve_inside(folder, Sheet.timetable.file, :follow)
  io.save(path, encoded) catch cause {
    restore(path, earlier, encoded) catch _ { fail NotRestored { cause } }
    fail cause
  }

  snapshot.contents = Frozen.of(encoded)
  snapshot.layout = Frozen.of(snapshot.layout.after_saving(board))
}

// Takes back only what the board wrote, since anything else in the file is someone's edit.
fn restore(path: Path, earlier: List<u8>?, written: List<u8>) {
  found = io.read(path) catch io.Error { reason: :missing, .. } { return }
  if found != written { return }
  if earlier is some(contents) { io.save(path, contents) } else { io.remove(path) }
}

// Returns where it was saved.
pub fn save_report(folder: Path, printout: Str) -> Path {
  path: Path = "{folder}/report.txt"
  io.save(path, printout)
  path
}

// Writes a new school. It refuses a folder that has any of a school's files.
pub fn create(folder: Path, files: Files, board: Board) {
  io.make_folders(folder)
  for sheet in Sheet.all {
    if io.exists(sheet_path(folder, sheet)) { fail io.error(sheet_path(folder, sheet), :exists) }
  }

  io.save_new(sheet_path(folder, :periods), files.periods)
  io.save_new(sheet_path(folder, :teachers), files.teachers)
  io.save_new(sheet_path(folder, :rooms), files.rooms)
  io.save_new(sheet_path(folder, :sections), files.sections)
  io.save_new(sheet_path(folder, :requests), files.requests)
  io.save_new(sheet_path(folder, :unavailable), files.unavailable)
  io.save_new(sheet_path(folder, :timetable), timetable.encode(board, Layout.plain()))
}
