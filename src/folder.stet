// A school's folder. This is the only module that touches files.
import io
import ./board { Board }
import ./school { Files }
import ./sheet { Sheet, text_of }
import ./timetable { Loaded }

fn sheet_path(folder: Path, sheet: Sheet) -> Path { "{folder}/{sheet.file}" }

// Each board saves the whole timetable, so two at once would undo each other's moves. Returns none
// if another board has the folder.
pub fn reserve(folder: Path) -> io.Lock? {
  lock = io.lock("{folder}/", wait: 0s) catch io.Error { reason: :busy, .. } { return none }
  lock
}

// Until a timetable has been saved, every section is unplaced.
pub fn load(folder: Path) -> Loaded {
  loaded = school.parse(Files {
    periods: read_sheet(folder, :periods),
    teachers: read_sheet(folder, :teachers),
    rooms: read_sheet(folder, :rooms),
    sections: read_sheet(folder, :sections),
    requests: read_sheet(folder, :requests),
  })

  saved = read_sheet(folder, :timetable) catch io.Error { reason: :missing, .. } {
    return Loaded { board: Board.new(loaded) }
  }

  timetable.parse(loaded, saved)
}

fn read_sheet(folder: Path, sheet: Sheet) -> Text {
  text_of(sheet, io.read(sheet_path(folder, sheet)))
}

// A save failed, and so did putting the earlier file back.
pub type NotRestored { cause: io.Error }

pub NotRestored is Shown {
  fn text(self) -> LogLine { "{@cause}. The file may have the move all the same." }
}

// A save can fail at its last sync, when it has already replaced the file. The board then refuses
// the move, so the earlier file has to be put back.
pub fn save_timetable(folder: Path, board: Board) {
  claim if succeeds {
    last io.save(to, contents, is_durable) returned _
      and to == sheet_path(folder, :timetable)
      and contents == timetable.encode(board).bytes
      and is_durable
  }

  path = sheet_path(folder, :timetable)
  earlier = read_if_there(path)
  io.save(path, timetable.encode(board)) catch cause {
    restore(path, earlier) catch _ { fail NotRestored { cause } }
    fail cause
  }
}

fn read_if_there(path: Path) -> List<u8>? {
  contents = io.read(path) catch io.Error { reason: :missing, .. } { return none }
  contents
}

fn restore(path: Path, earlier: List<u8>?) {
  if read_if_there(path) == earlier { return }
  if earlier is some(contents) { io.save(path, contents) } else { io.remove(path) }
}

// Returns where it was saved.
pub fn save_report(folder: Path, printout: Str) -> Path {
  path: Path = "{folder}/report.txt"
  io.save(path, printout)
  path
}

// Writes a new school. It refuses a folder that has any of a school's files.
pub fn create(folder: Path, files: Files, board: Board) {
  io.make_folders(folder)
  for sheet in Sheet.all {
    if io.exists(sheet_path(folder, sheet)) { fail io.error(sheet_path(folder, sheet), :exists) }
  }

  io.save_new(sheet_path(folder, :periods), files.periods)
  io.save_new(sheet_path(folder, :teachers), files.teachers)
  io.save_new(sheet_path(folder, :rooms), files.rooms)
  io.save_new(sheet_path(folder, :sections), files.sections)
  io.save_new(sheet_path(folder, :requests), files.requests)
  io.save_new(sheet_path(folder, :timetable), timetable.encode(board))
}
