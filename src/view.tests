import io
import random { Rng }
import system { FakeDisk }
import extra/tui { Frame }
import ./board { Board }
import ./helpers { board_of, clashing_board, pair_files, tiny_board, tiny_files, trio_files }
import ./sample
import ./school { Files }

with Fs, Disk, FileInfo, FileControl = FakeDisk.new()

test "the board has a row for each teacher, with a double across two lanes and clashes marked" {
  var screen = Screen(clashing_board(), (56, 12))
  frame = screen.press("")
  expect frame.text().lines()[1..6].map(line => line.trim_end()).join("\n") == """
          │Unplaced │Period 1 │Period 2 │Period 3 │Period 4
    ──────┼─────────┼─────────┼─────────┼─────────┼─────────
    Adams │         │CHEM═══════════════│         │ART
    Baker │         │         │         │BAND!    │
    Chen  │ALG-2!   │         │         │ALG-1!   │
    """
}

test "the section under the cursor is described" {
  var screen = Screen(clashing_board())
  frame = screen.press(right + down)
  expect frame.text().contains("1 of 3 students can get every class")
  expect ui.highlighted_text(frame).words().list() == ["Board", "BAND!", "2/2"]
  expect frame.text().contains("BAND: Band, Baker, room Hall, period 3")
  expect frame.text().contains("About 2 students for 2 seats")
  expect frame.text().contains("Clashes for 2 students, as in Band (3) + Algebra (3)")
}

test "a small screen scrolls to the cursor" {
  var screen = Screen(clashing_board(), (26, 9))
  frame = screen.press("ljj")
  expect ui.highlighted_text(frame).words().list() == ["Board", "ALG-1!"]
    and frame.text().contains("←↑")
}

test "a school with no sections can be shown" {
  var screen =
    Screen(board_of(Files { ..tiny_files(), sections: "section,course,teacher,room" }, []))
  expect screen.press("jl").text().contains("0 of 3 students")
}

test "each lane shows its gain or loss before the drop, which then saves the move" {
  var screen = Screen(clashing_board(), (56, 12))
  held = screen.press(pick_up_algebra + right).text()
  expect held.contains("┼ -1 ─────┼ +1 ─────┼ +1 ─────┼ now ────┼ +1 ─────")
  expect held.contains("+1 here: 2 would get every class (2 helped, 1 hurt)")
  expect held.contains("1 of 3 students") and Fs.files.is_empty()

  expect screen.press("\r").text().contains("2 of 3 students")
  expect saved_lanes() == [0, 2, 3, 3, none]
}

test "Esc puts a section back, and so does dropping it where it was" {
  var screen = Screen(clashing_board())
  _ = screen.press(pick_up_algebra + "l" + each(escape, "h\r"))
  expect screen.app.carry is none and screen.app.board().lanes == clashing_board().lanes
}

test "a trade is shown before it's made" {
  var screen = Screen(clashing_board())
  expect screen.press("\rll").text().contains("↔ ART moves to period 1")
  _ = screen.press("\r")
  expect saved_lanes() == [2, 2, 0, 2, none]
}

// The first of 40 teachers has a double in periods 1-2. Four sections, which is the most there can
// be, are in its way in periods 3-4, and two of them are far down the board.
fn board_with_four_in_the_way(last_name: Str = "PHYS-101") -> Board {
  teachers = "teacher\n" + List.filled_by(40, n => "Teacher {n + 1}\n").join("")
  sections = """
    section,course,teacher,room,length
    APCHEM-1,AP Chemistry,Teacher 1,Lab,2
    CHEM-101,Chemistry,Teacher 1,Hall,1
    CHEM-102,Chemistry,Teacher 1,Hall,1
    BIOL-101,Biology,Teacher 39,Lab,1
    {last_name},Physics,Teacher 40,Lab,1
    """
  board_of(Files { ..tiny_files(), teachers, sections }, [0, 2, 3, 2, 3])
}

// A trade may wrap onto more rows, so spaces and line breaks don't count.
fn shows_four_trades(frame: Frame, last_name: Str = "PHYS-101") -> Bool {
  shown = frame.text().words().list().join("")
  trades = [("CHEM-101", 1), ("CHEM-102", 2), ("BIOL-101", 1), (last_name, 2)]
  trades.all(((name, period)) => shown.contains("{name} moves to period {period}".replace(" ", "")))
}

test "every section in a trade is shown, even if it's far down the board or has a long name" {
  name = each("PHYS-101", "Physics with a lab ".repeat(6) + "101", "物理".repeat(50))
  var screen = Screen(board_with_four_in_the_way(name))
  frame = screen.press("\rll")
  expect shows_four_trades(frame, name) and frame.text().contains("Enter drop")
  _ = screen.press("\r")
  expect screen.app.board().lanes == [2, 0, 1, 0, 1]
}

test "in a window of any size, a trade is made if all of it is shown, and only then" {
  var screen = Screen(board_with_four_in_the_way(), (each(0, 1, 7, 27, 28, 80), each(0..25)))
  is_shown = shows_four_trades(screen.press("\rll"))
  _ = screen.press("\r")
  expect screen.app.board().lanes == if is_shown { [2, 0, 1, 0, 1] } else { [0, 2, 3, 2, 3] }
}

test "a trade that the window can't show waits for a larger one" {
  var screen = Screen(board_with_four_in_the_way(), (80, 8))
  expect screen.press("\rll\r").text().contains("Enlarge the window")
  expect screen.app.board().lanes == [0, 2, 3, 2, 3] and Fs.files.is_empty()
  screen.session.resize((80, 9))
  expect shows_four_trades(screen.press(""))
  _ = screen.press("\r")
  expect screen.app.board().lanes == [2, 0, 1, 0, 1]
}

test "a drop that would book a teacher twice is refused, with the reason" {
  var screen = Screen(clashing_board())
  text = screen.press("hjj\rlll\r").text()
  expect text.contains("Not here: Chen teaches ALG-1 in period 3")
  expect text.contains("ALG-2 can't go there") and not screen.press("l").text().contains("can't go")
  expect screen.app.board().lanes == clashing_board().lanes
}

test "a screen of any size can be drawn" (columns: u8, rows: u8) {
  var screen = Screen(clashing_board(), (Int(columns), Int(rows)))
  _ = screen.press("\rlllhhhh\r\t\t")
}

test "u undoes each move in turn, with any trade, and saves that" {
  var screen = Screen(clashing_board())
  _ = screen.press("\rll\rj\rh\r")
  expect saved_lanes() == [2, 1, 0, 2, none]
  expect screen.press("u").text().contains("Undid the move of BAND")
  expect screen.press("uu").text().contains("no move to undo")
  expect saved_lanes() == clashing_board().lanes
}

test "whatever is typed, the board is the saved one and each drop gains what it showed" (
  steps: List<Keystrokes>,
) {
  var screen = open_clashing_board()
  for step in steps {
    before = screen.app.report.served()
    shown = if screen.app.carry is some(held) and held.outcome() is :allowed(previewed) {
      previewed.gain
    } else {
      0
    }

    _ = screen.press(step.keys)
    if step.keys.starts_with("\r") { expect screen.app.report.served() == before + shown }
    expect saved_lanes() == screen.app.board().lanes
  }
}

test "the list of clashes names the students, and leads to the scarcest course" {
  var screen = Screen(clashing_board())
  text = screen.press("\t").text()
  expect text.contains("2 Band (3) + Algebra (3)") and text.contains("S1, S2")
  expect screen.press("\r").text().contains("BAND: Band, Baker")
}

test "n goes round the sections that are part of a clash" {
  var screen = Screen(clashing_board())
  for name in ["BAND", "ALG-1", "ALG-2", "BAND"] {
    expect screen.press("n").text().contains("{name}: ")
  }
}

test "the list of crowded sections leads to each one" {
  requests = "student,course\nA,Art\nB,Art\nC,Art"
  var screen = Screen(board_of(Files { ..tiny_files(), requests }, [0, 2, 3]))
  expect screen.press("\t").text().contains("No student has a clash.")
  expect screen.press("\t").text().contains("about 3 for 2 seats")
  expect screen.press("\r").text().contains("* About 3 students for 2 seats")
}

test "p saves the report, or says that it can't" {
  var screen = Screen(clashing_board())
  expect screen.press("p").text().contains("report.txt")
  expect io.read_text("./report.txt") == screen.app.report.printout()
  Fs.free_bytes = 0
  expect screen.press("p").text().contains("can't be saved")
}

test "f places the unplaced sections, and one undo takes them all back" {
  var screen = Screen(tiny_board([0]))
  expect screen.press("f").text().contains("Placed 4 sections")
  expect screen.press("f").text().contains("no unplaced section")
  _ = screen.press("u")
  expect saved_lanes() == [0, none, none, none, none]
}

test "a large class's size doesn't cut its section's name short" {
  rooms = "room,seats\nLab,24\nHall,2\n101,120\n"
  requests = "student,course\n" + List.filled_by(300, n => "S{n},Algebra\n").join("")
  board = board_of(Files { ..tiny_files(), rooms, requests }, [none, none, none, 0, 1])
  var screen = Screen(board, (76, 12))
  cards = screen.press("").text()
  expect cards.contains("│ALG-1*") and cards.contains("│ALG-2*")
}

test "a long course and room don't cut a crowded section's name, period or numbers" {
  course = "AP United States Government and Politics"
  room = "Humanities Lecture Hall 204"
  files = Files {
    ..pair_files(),
    rooms: "room,seats\n{room},120",
    sections: """
      section,course,teacher,room
      APGOV-101,{course},Ames,{room}
      APGOV-102,{course},Ames,{room}
      """,
    requests: "student,course\n" + List.filled_by(300, n => "S{n},{course}\n").join(""),
  }

  var screen = Screen(board_of(files, [0, 1]))
  lines = screen.press("\t\t").text().lines()
  for (name, when) in [("APGOV-101", "period 1"), ("APGOV-102", "period 2")] {
    expect lines.count(
      line => [name, when, "about 150 for 120 seats"].all(cell => line.contains(cell))
    ) == 1
  }
}

fn draw_name(edit rng: Rng, number: Int, max_letters: Int) -> Text {
  "{number}{["x", "物"][rng.below(2)].repeat(rng.below(max_letters))}"
}

// Each of six sections is crowded, in a period and a room of its own.
fn draw_crowded_board(edit rng: Rng) -> Board {
  var files = Files {
    periods: "period\n",
    teachers: "teacher\nAmes\n",
    rooms: "room,seats\n",
    sections: "section,course,teacher,room\n",
    requests: "student,course\n",
  }

  for id in 0..6 {
    (course, room, seats) =
      (draw_name(edit rng, id, 50), draw_name(edit rng, id, 30), 1 + rng.below(12))
    files.periods.add("{draw_name(edit rng, id, 8)}\n")
    files.rooms.add("{room},{seats}\n")
    files.sections.add("{draw_name(edit rng, id, 10)},{course},Ames,{room}\n")
    for student in 0..=seats { files.requests.add("S{id}-{student},{course}\n") }
  }

  board_of(files, [0, 1, 2, 3, 4, 5])
}

test "a crowded section's name, period and size are whole in any window that has room for them" (
  seed: Int,
  scrolls: Bool,
) {
  var rng = random.new(seed)
  var screen = Screen(draw_crowded_board(edit rng))
  report = screen.app.report
  rows = report.crowded.map(id => report.crowded_cells(id))
  widths = [0, 2, 4].map(column => rows.map(row => tui.display_width(row[column])).max() else 0)
  narrowest = widths.sum() + 2  // with the two gaps

  _ = screen.press("\t\t")
  for row in rows {
    for spare in [0, 1, rng.below(15), rng.below(100), 200] {
      screen.session.resize((narrowest + spare, if scrolls { 9 } else { 24 }))

      // A list keeps its last column for a scroll bar, which can cut the word after the numbers.
      size: Text = if spare == 0 { row[4].cut_text("seat").0 } else { row[4] }
      whole = if spare == 200 { copy row } else { [row[0], row[2], size] }
      expect screen.press("").text().lines().any(line => whole.all(cell => line.contains(cell)))
    }

    _ = screen.press(down)
  }
}

test "the line of keys has b and x, and is whole at 80 columns" {
  var screen = Screen(clashing_board())
  expect screen.press("")
    .text()
    .contains("Enter move  b best  x pin  n clash  f fill  u undo  p print  Tab lists  q quit")
}

test "a course with no placed section clashes for everyone who asked for it" {
  var screen = open_trio(saved: "section,period\nCHE-1,2\n")
  shown = screen.press("").text()
  expect shown.contains("ALG-1!") and shown.contains("BIO-1!") and not shown.contains("CHE-1!")
  algebra = "! Clashes for 3 students, as in Algebra (unplaced)\n"
  expect shown.contains(algebra)
  expect screen.press("n").text().contains("! Clashes for 2 students, as in Biology (unplaced)\n")
  expect screen.press("n").text().contains(algebra)

  listed = screen.press("\t").text()
  expect listed.contains("Clashes 1") and listed.contains("3 Algebra (unplaced)")
  expect listed.contains("\ns1, s2, s3\n")
}

test "before the sample has a timetable, English 9 clashes for all 100 who asked for it" {
  var screen = Screen(board_of(sample.make_files(400, 1), []))
  expect screen.press("").text().contains("! Clashes for 100 students, as in English 9 (unplaced)")
}

test "n finds an unplaced section whose students are all listed under another course" {
  requests = "student,course\ns1,Algebra\ns1,Art\ns2,Algebra\ns2,Art\n"
  var screen = open_trio(Files { ..trio_files(), requests }, "section,period\nBIO-1,1\nCHE-1,2\n")
  expect screen.press("jjll").text().contains("CHE-1: Chemistry")
  shown = screen.press("n").text()
  expect shown.contains("ALG-1!") and shown.contains("ALG-1: Algebra")
  expect shown.contains("! Clashes for 2 students, as in Algebra (unplaced)")

  placed = screen.press("\rlll\rn").text()
  expect placed.starts_with("0 of 2") and not placed.contains("!")
  expect placed.contains("No section is part of a clash.")
}
