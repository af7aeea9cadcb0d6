// The Clashes page, the count below the board, and n.
import ../helpers { board_of, clashing_board, trio_files }
import ../sample
import ../school { Files }
import ../view { Screen, down, open_trio }

test "the list of clashes names the students, and leads to the scarcest course" with view {
  var screen = Screen(clashing_board())
  text = screen.press("\t").text()
  expect text.contains("2 Band (3) + Algebra (3)") and text.contains("S1, S2")
  expect screen.press("\r").text().contains("BAND: Band, Baker")
}

test "the list of clashes goes by the arrows, and can't lead to a course with no section"
    with view {
  var screen = open_trio(Files { ..trio_files(), requests: trio_files().requests + "s4,Art\n" })
  listed = screen.press("\t").text()
  (_, some(below)) = listed.cut_text("Algebra (1) + Biology (1)") else panic("it isn't listed")
  expect below.contains("Art (no sections)") and below.contains("\ns1, s2\n")
  expect screen.press("j").text() == listed
  expect screen.press(down).text().contains("\ns4\n")
  expect screen.press("\r").text().contains("Art has no section in sections.csv.")
  expect screen.app.page is :clashes
}

test "n goes round the sections that are part of a clash" with view {
  var screen = Screen(clashing_board())
  for name in ["BAND", "ALG-1", "ALG-2", "BAND"] {
    expect screen.press("n").text().contains("{name}: ")
  }
}

test "a course with no placed section clashes for everyone who asked for it" with view {
  var screen = open_trio(saved: "section,period\nCHE-1,2\n")
  shown = screen.press("").text()
  expect shown.contains("ALG-1!") and shown.contains("BIO-1!") and not shown.contains("CHE-1!")
  algebra = "! Clashes for 3 students, as in Algebra (unplaced)\n"
  expect shown.contains(algebra)
  expect screen.press("n").text().contains("! Clashes for 2 students, as in Biology (unplaced)\n")
  expect screen.press("n").text().contains(algebra)

  listed = screen.press("\t").text()
  expect listed.contains("Clashes 1") and listed.contains("3 Algebra (unplaced)")
  expect listed.contains("\ns1, s2, s3\n")
}

test "before the sample has a timetable, English 9 clashes for all 100 who asked for it" with view {
  var screen = Screen(board_of(sample.make_files(400, 1), []))
  expect screen.press("").text().contains("! Clashes for 100 students, as in English 9 (unplaced)")
}

test "n finds an unplaced section whose students are all listed under another course" with view {
  requests = "student,course\ns1,Algebra\ns1,Art\ns2,Algebra\ns2,Art\n"
  var screen = open_trio(Files { ..trio_files(), requests }, "section,period\nBIO-1,1\nCHE-1,2\n")
  expect screen.press("jjll").text().contains("CHE-1: Chemistry")
  shown = screen.press("n").text()
  expect shown.contains("ALG-1!") and shown.contains("ALG-1: Algebra")
  expect shown.contains("! Clashes for 2 students, as in Algebra (unplaced)")

  placed = screen.press("\rlll\rn").text()
  expect placed.starts_with("0 of 2") and not placed.contains("!")
  expect placed.contains("No section is part of a clash.")
}
