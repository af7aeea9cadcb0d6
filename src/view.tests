import io
import random { Rng }
import system { FakeDisk }
import extra/tui
import ./board { Board }
import ./helpers { board_of, clashing_board, pair_files, tiny_files, trio_files }
import ./sample
import ./school { Files }

with Fs, Disk, FileInfo, FileControl = FakeDisk.new()

test "the board has a row for each teacher, with a double across two lanes and clashes marked" {
  var screen = Screen(clashing_board(), (56, 12))
  frame = screen.press("")
  expect frame.text().lines()[1..6].map(line => line.trim_end()).join("\n") == """
          │Unplaced │Period 1 │Period 2 │Period 3 │Period 4
    ──────┼─────────┼─────────┼─────────┼─────────┼─────────
    Adams │         │CHEM═══════════════│         │ART
    Baker │         │         │         │BAND!    │
    Chen  │ALG-2!   │         │         │ALG-1!   │
    """
}

test "the section under the cursor is described" {
  var screen = Screen(clashing_board())
  frame = screen.press(right + down)
  expect frame.text().contains("1 of 3 students can get every class")
  expect ui.highlighted_text(frame).words().list() == ["Board", "BAND!", "2/2"]
  expect frame.text().contains("BAND: Band, Baker, room Hall, period 3")
  expect frame.text().contains("About 2 students for 2 seats")
  expect frame.text().contains("Clashes for 2 students, as in Band (3) + Algebra (3)")
}

test "a small screen scrolls to the cursor" {
  var screen = Screen(clashing_board(), (26, 9))
  frame = screen.press("ljj")
  expect ui.highlighted_text(frame).words().list() == ["Board", "ALG-1!"]
    and frame.text().contains("←↑")
}

test "a school with no sections can be shown" {
  var screen =
    Screen(board_of(Files { ..tiny_files(), sections: "section,course,teacher,room" }, []))
  expect screen.press("jl").text().contains("0 of 3 students")
}

test "a screen of any size can be drawn" (columns: u8, rows: u8) {
  var screen = Screen(clashing_board(), (Int(columns), Int(rows)))
  _ = screen.press("\rlllhhhh\r\t\t")
}

test "the list of clashes names the students, and leads to the scarcest course" {
  var screen = Screen(clashing_board())
  text = screen.press("\t").text()
  expect text.contains("2 Band (3) + Algebra (3)") and text.contains("S1, S2")
  expect screen.press("\r").text().contains("BAND: Band, Baker")
}

test "n goes round the sections that are part of a clash" {
  var screen = Screen(clashing_board())
  for name in ["BAND", "ALG-1", "ALG-2", "BAND"] {
    expect screen.press("n").text().contains("{name}: ")
  }
}

test "the list of crowded sections leads to each one" {
  requests = "student,course\nA,Art\nB,Art\nC,Art"
  var screen = Screen(board_of(Files { ..tiny_files(), requests }, [0, 2, 3]))
  expect screen.press("\t").text().contains("No student has a clash.")
  expect screen.press("\t").text().contains("about 3 for 2 seats")
  expect screen.press("\r").text().contains("* About 3 students for 2 seats")
}

test "p saves the report, or says that it can't" {
  var screen = Screen(clashing_board())
  expect screen.press("p").text().contains("report.txt")
  expect io.read_text("./report.txt") == screen.app.report.printout()
  Fs.free_bytes = 0
  expect screen.press("p").text().contains("can't be saved")
}

test "a large class's size doesn't cut its section's name short" {
  rooms = "room,seats\nLab,24\nHall,2\n101,120\n"
  requests = "student,course\n" + List.filled_by(300, n => "S{n},Algebra\n").join("")
  board = board_of(Files { ..tiny_files(), rooms, requests }, [none, none, none, 0, 1])
  var screen = Screen(board, (76, 12))
  cards = screen.press("").text()
  expect cards.contains("│ALG-1*") and cards.contains("│ALG-2*")
}

test "a long course and room don't cut a crowded section's name, period or numbers" {
  course = "AP United States Government and Politics"
  room = "Humanities Lecture Hall 204"
  files = Files {
    ..pair_files(),
    rooms: "room,seats\n{room},120",
    sections: """
      section,course,teacher,room
      APGOV-101,{course},Ames,{room}
      APGOV-102,{course},Ames,{room}
      """,
    requests: "student,course\n" + List.filled_by(300, n => "S{n},{course}\n").join(""),
  }

  var screen = Screen(board_of(files, [0, 1]))
  lines = screen.press("\t\t").text().lines()
  for (name, when) in [("APGOV-101", "period 1"), ("APGOV-102", "period 2")] {
    expect lines.count(
      line => [name, when, "about 150 for 120 seats"].all(cell => line.contains(cell))
    ) == 1
  }
}

fn draw_name(edit rng: Rng, number: Int, max_letters: Int) -> Text {
  "{number}{["x", "物"][rng.below(2)].repeat(rng.below(max_letters))}"
}

// Each of six sections is crowded, in a period and a room of its own.
fn draw_crowded_board(edit rng: Rng) -> Board {
  var files = Files {
    periods: "period\n",
    teachers: "teacher\nAmes\n",
    rooms: "room,seats\n",
    sections: "section,course,teacher,room\n",
    requests: "student,course\n",
  }

  for id in 0..6 {
    (course, room, seats) =
      (draw_name(edit rng, id, 50), draw_name(edit rng, id, 30), 1 + rng.below(12))
    files.periods.add("{draw_name(edit rng, id, 8)}\n")
    files.rooms.add("{room},{seats}\n")
    files.sections.add("{draw_name(edit rng, id, 10)},{course},Ames,{room}\n")
    for student in 0..=seats { files.requests.add("S{id}-{student},{course}\n") }
  }

  board_of(files, [0, 1, 2, 3, 4, 5])
}

test "a crowded section's name, period and size are whole in any window that has room for them" (
  seed: Int,
  scrolls: Bool,
) {
  var rng = random.new(seed)
  var screen = Screen(draw_crowded_board(edit rng))
  report = screen.app.report
  rows = report.crowded.map(id => report.crowded_cells(id))
  widths = [0, 2, 4].map(column => rows.map(row => tui.display_width(row[column])).max() else 0)
  narrowest = widths.sum() + 2  // with the two gaps

  _ = screen.press("\t\t")
  for row in rows {
    for spare in [0, 1, rng.below(15), rng.below(100), 200] {
      screen.session.resize((narrowest + spare, if scrolls { 9 } else { 24 }))

      // A list keeps its last column for a scroll bar, which can cut the word after the numbers.
      size: Text = if spare == 0 { row[4].cut_text("seat").0 } else { row[4] }
      whole = if spare == 200 { copy row } else { [row[0], row[2], size] }
      expect screen.press("").text().lines().any(line => whole.all(cell => line.contains(cell)))
    }

    _ = screen.press(down)
  }
}

test "the line of keys has b and x, and is whole at 80 columns" {
  var screen = Screen(clashing_board())
  expect screen.press("")
    .text()
    .contains("Enter move  b best  x pin  n clash  f fill  u undo  p print  Tab lists  q quit")
}

test "a course with no placed section clashes for everyone who asked for it" {
  var screen = open_trio(saved: "section,period\nCHE-1,2\n")
  shown = screen.press("").text()
  expect shown.contains("ALG-1!") and shown.contains("BIO-1!") and not shown.contains("CHE-1!")
  algebra = "! Clashes for 3 students, as in Algebra (unplaced)\n"
  expect shown.contains(algebra)
  expect screen.press("n").text().contains("! Clashes for 2 students, as in Biology (unplaced)\n")
  expect screen.press("n").text().contains(algebra)

  listed = screen.press("\t").text()
  expect listed.contains("Clashes 1") and listed.contains("3 Algebra (unplaced)")
  expect listed.contains("\ns1, s2, s3\n")
}

test "before the sample has a timetable, English 9 clashes for all 100 who asked for it" {
  var screen = Screen(board_of(sample.make_files(400, 1), []))
  expect screen.press("").text().contains("! Clashes for 100 students, as in English 9 (unplaced)")
}

test "n finds an unplaced section whose students are all listed under another course" {
  requests = "student,course\ns1,Algebra\ns1,Art\ns2,Algebra\ns2,Art\n"
  var screen = open_trio(Files { ..trio_files(), requests }, "section,period\nBIO-1,1\nCHE-1,2\n")
  expect screen.press("jjll").text().contains("CHE-1: Chemistry")
  shown = screen.press("n").text()
  expect shown.contains("ALG-1!") and shown.contains("ALG-1: Algebra")
  expect shown.contains("! Clashes for 2 students, as in Algebra (unplaced)")

  placed = screen.press("\rlll\rn").text()
  expect placed.starts_with("0 of 2") and not placed.contains("!")
  expect placed.contains("No section is part of a clash.")
}
