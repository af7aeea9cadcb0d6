import ./clashes { clashing_students }

test "a made-up school of any size loads" (extra_students: u8, seed: Int) {
  made_up = school.parse(make_files(1 + Int(extra_students), seed))
  expect first_draft(made_up).school.students.size == 1 + Int(extra_students)
}

test "the seed decides the school" {
  expect make_files(50, 1) == make_files(50, 1) and make_files(50, 1) != make_files(50, 2)
}

test "the first draft suits most students, and leaves some clashes to mend" {
  board = first_draft(school.parse(make_files(400, 1)))
  expect board.school.sections.any(section => section.length == 2)
  expect 10 < clashing_students(board).size < 200
}
