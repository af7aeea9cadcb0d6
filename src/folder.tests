import file_details
import system { FakeDisk }
import ./helpers { board_of, trio_files }

with Fs, Disk, FileInfo, FileControl = FakeDisk.new()

test "taking back a failed save spares an edit that was made during it" {
  earlier: List<u8>? = if each(true, false) { copy "earlier".bytes } else { none }
  io.save("./timetable.csv", "edited")
  restore("./timetable.csv", earlier, copy "written".bytes)
  expect io.read_text("./timetable.csv") == "edited"
}

// Makes a school in which every section is placed and a period is closed, and then sets one file
// aside as aside.csv.
fn create_without(sheet: Sheet) {
  files = trio_files("school,,4")
  create(".", files, board_of(files, [0, 0, 1]))
  io.rename(sheet_path(".", sheet), "./aside.csv")
}

// Capitalizes the letters whose bits are set.
fn respelled(name: Str, capitals: u16) -> Text {
  var spelling = ""
  for at, byte in name.bytes {
    spelling.push_char(Char(if (capitals >> at) & 1 == 1 { byte.upper_ascii() } else { byte }))
  }

  spelling
}

test "a file in any other case is read where case doesn't count, and otherwise stops the load" (
  capitals: u16,
  ignores_case: Bool,
) {
  sheet = each(Sheet.unavailable, Sheet.timetable)
  Fs.ignores_case = ignores_case
  create_without(sheet)
  spelling = respelled(sheet.file, capitals)
  io.rename("./aside.csv", "./{spelling}")
  is_found = ignores_case or spelling == sheet.file
  board = load(".").board catch e {
    expect not is_found and "{e}".contains(sheet.file) and "{e}".contains(spelling)
    return
  }

  expect is_found and board.lanes == [0, 0, 1] and board.school.closures.size == 1
}

// Ways for a link to lead nowhere.
type Breakage = no_file | no_folder | through_a_file | broken_link | circle

fn make_broken_link(sheet: Sheet, breakage: Breakage) {
  if breakage is :broken_link { file_details.make_symlink("gone.csv", "./next.csv") }
  if breakage is :circle { file_details.make_symlink("next.csv", "./next.csv") }
  target: Path = match breakage {
    :no_file => "gone.csv"
    :no_folder => "gone/draft.csv"
    :through_a_file => "aside.csv/draft.csv"
    :broken_link | :circle => "next.csv"
  }

  file_details.make_symlink(target, sheet_path(".", sheet))
}

test "however a link is broken, the load stops and names it" {
  sheet = each(Sheet.unavailable, Sheet.timetable)
  create_without(sheet)
  make_broken_link(sheet, each(Breakage.all))
  _ = load(".") catch e {
    expect "{e}" == "{sheet.file} is a link that leads nowhere"
    return
  }

  panic("it was loaded")
}

test "a broken link or a Timetable.csv that appears while the board is open counts as a change" {
  create_without(:timetable)
  var opened = load(".")
  if each(true, false) {
    make_broken_link(:timetable, each(Breakage.all))
  } else {
    io.rename("./aside.csv", "./Timetable.csv")
  }

  names = io.list_names(".")
  expect save_timetable(".", opened.board, edit opened.snapshot) fails Changed {}
  expect io.list_names(".") == names
}

// Links timetable.csv to drafts/a.csv, by way of another link or not.
fn link_to_a_draft(is_chained: Bool) {
  create_without(:timetable)
  io.make_folders("./drafts")
  io.rename("./aside.csv", "./drafts/a.csv")
  file_details.make_symlink("a.csv", "./drafts/latest.csv")
  target: Path = if is_chained { "drafts/latest.csv" } else { "./drafts/../drafts/a.csv" }
  file_details.make_symlink(target, "./timetable.csv")
}

fn links() -> List<List<u8>> {
  [file_details.link_target("./timetable.csv"), file_details.link_target("./drafts/latest.csv")]
}

test "whichever step fails, a linked file has the move just if it was saved, and its links stay" {
  link_to_a_draft(is_chained: each(true, false))
  var opened = load(".")
  (earlier, earlier_links) = (io.read_text("./drafts/a.csv"), links())
  opened.board.unplace(0)
  failing_call: Int? =
    each(List<Int?>.filled_by(80, call => if call == 0 { none } else { call - 1 }))
  if failing_call is some(call) { Disk.failing_calls = [call] }
  var was_saved = true
  save_timetable(".", opened.board, edit opened.snapshot) catch _ { was_saved = false }
  Disk.failing_calls = []

  expect was_saved or failing_call is not none
  expect io.read_text("./drafts/a.csv")
    == if was_saved { earlier.replace("ALG-1,1\r\n", "") } else { earlier }
  expect links() == earlier_links
}

test "a link that leads out of the folder is refused, by a load and by a save" {
  files = trio_files()
  create("./school", files, board_of(files, [0, 0, 1]))
  var opened = load("./school")
  io.rename("./school/timetable.csv", "./outside.csv")
  file_details.make_symlink("../outside.csv", "./school/timetable.csv")
  earlier = io.read("./outside.csv")
  opened.board.unplace(0)

  expect load("./school") fails io.Error { reason: :denied, .. }
  expect save_timetable("./school", opened.board, edit opened.snapshot) fails io.Error {
    reason: :denied,
    ..,
  }

  expect io.read("./outside.csv") == earlier
}
