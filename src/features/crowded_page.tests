// The Crowded page.
import random { Rng }
import extra/tui
import ../board { Board }
import ../helpers { board_of, pair_files, tiny_files }
import ../school { Files }
import ../view { Screen, down }

test "the list of crowded sections leads to each one" with view {
  requests = "student,course\nA,Art\nB,Art\nC,Art"
  var screen = Screen(board_of(Files { ..tiny_files(), requests }, [0, 2, 3]))
  expect screen.press("\t").text().contains("No student has a clash.")
  expect screen.press("\t").text().contains("about 3 for 2 seats")
  expect screen.press("\r").text().contains("* About 3 students for 2 seats")
}

test "a long course and room don't cut a crowded section's name, period or numbers" with view {
  course = "AP United States Government and Politics"
  room = "Humanities Lecture Hall 204"
  files = Files {
    ..pair_files(),
    rooms: "room,seats\n{room},120",
    sections: """
      section,course,teacher,room
      APGOV-101,{course},Ames,{room}
      APGOV-102,{course},Ames,{room}
      """,
    requests: "student,course\n" + List.filled_by(300, n => "S{n},{course}\n").join(""),
  }

  var screen = Screen(board_of(files, [0, 1]))
  lines = screen.press("\t\t").text().lines()
  for (name, when) in [("APGOV-101", "period 1"), ("APGOV-102", "period 2")] {
    expect lines.count(
      line => [name, when, "about 150 for 120 seats"].all(cell => line.contains(cell))
    ) == 1
  }
}

fn draw_name(edit rng: Rng, number: Int, max_letters: Int) -> Text {
  "{number}{["x", "物"][rng.below(2)].repeat(rng.below(max_letters))}"
}

// Each of six sections is crowded, in a period and a room of its own.
fn draw_crowded_board(edit rng: Rng) -> Board {
  var files = Files {
    periods: "period\n",
    teachers: "teacher\nAmes\n",
    rooms: "room,seats\n",
    sections: "section,course,teacher,room\n",
    requests: "student,course\n",
  }

  for id in 0..6 {
    (course, room, seats) =
      (draw_name(edit rng, id, 50), draw_name(edit rng, id, 30), 1 + rng.below(12))
    files.periods.add("{draw_name(edit rng, id, 8)}\n")
    files.rooms.add("{room},{seats}\n")
    files.sections.add("{draw_name(edit rng, id, 10)},{course},Ames,{room}\n")
    for student in 0..=seats { files.requests.add("S{id}-{student},{course}\n") }
  }

  board_of(files, [0, 1, 2, 3, 4, 5])
}

test "a crowded section's name, period and size are whole in any window that has room for them" (
  seed: Int,
  scrolls: Bool,
) with view {
  var rng = random.new(seed)
  var screen = Screen(draw_crowded_board(edit rng))
  report = screen.app.report
  rows = report.crowded.map(id => report.crowded_cells(id))
  needed = rows.map(row => [row.section, row.when, row.students])
  widths = [0, 1, 2].map(at => needed.map(cells => tui.display_width(cells[at])).max() else 0)
  narrowest = widths.sum() + 2  // with the two gaps

  _ = screen.press("\t\t")
  for row in rows {
    for spare in [0, 1, rng.below(15), rng.below(100), 200] {
      screen.session.resize((narrowest + spare, if scrolls { 9 } else { 24 }))

      // A list keeps its last column for a scroll bar, which can cut the word after the numbers.
      size: Text = if spare == 0 { row.students.cut_text("seat").0 } else { row.students }
      var whole: List<Text> = [row.section, row.when, size]
      if spare == 200 { whole.append([row.course, row.room]) }
      expect screen.press("").text().lines().any(line => whole.all(cell => line.contains(cell)))
    }

    _ = screen.press(down)
  }
}
