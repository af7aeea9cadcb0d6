import ./helpers { board_of, tiny_board, tiny_files }
import ./model { draw_long_day, draw_restricted_school, draw_school }
import ./school { Files }

test "the printout has the timetable, the clashes and the crowded sections" {
  requests = tiny_files().requests + "\nS4,Band\nS4,Latin"
  board = board_of(Files { ..tiny_files(), requests }, [0, 2, none, 2, 1])
  expect Report(board).printout() == """
    1 of 4 students can get every class.

    TIMETABLE

    Period 1
      CHEM  Chemistry  Adams  Lab  double, periods 1-2

    Period 2
      CHEM   Chemistry  Adams  Lab  double, periods 1-2
      ALG-2  Algebra    Chen   101

    Period 3
      BAND   Band     Baker  Hall
      ALG-1  Algebra  Chen   101

    Period 4
      None

    Unplaced
      ART  Art  Adams  Hall

    CLASHES

      Chemistry (1-2) + Band (3) + Algebra (2, 3)
        1 student: S1
      Art (unplaced)
        1 student: S3
      Latin (no sections)
        1 student: S4

    LIKELY TO BE CROWDED

      BAND  Band  period 3  Hall  about 3 for 2 seats

    """
}

test "a finished board says that nothing is left" {
  printout = Report(tiny_board([0, 2, 3, 2, 3])).printout()
  expect printout.starts_with("3 of 3 students") and not printout.contains("Unplaced")
  expect printout.ends_with("CLASHES\n\n  None\n\nLIKELY TO BE CROWDED\n\n  None\n")
}

test "a drawn school's printout counts and names just the students who have a clash" (seed: Int) {
  model = draw_school(seed)
  printout = Report(model.board()).printout()
  expect printout.starts_with("{model.served()} of {model.pupils.size} student")
  clashing = model.clashing()
  for pupil in model.pupils {
    expect printout.count(pupil.name) == Int(clashing.has(pupil.name))
  }
}

test "a drawn school's crowded sections are those with more students than seats, worst first" (
  seed: Int,
) {
  model = draw_school(seed)
  report = Report(model.board())
  seating = crowding.trial_seating(report.board)
  (_, some(printed)) =
    report.printout().cut_text("LIKELY TO BE CROWDED") else panic("a part is missing")
  var spare_seats = List<Int>()
  for id, class in model.classes {
    size = seating.count(classes => classes.has(id))
    seats = model.seats_by_room[class.room]
    lines = printed.lines().filter(line => line.contains(class.name))
    expect lines.size == Int(size > seats)
    expect lines.all(line => line.contains("about {size} for {seats} seat"))
    spare_seats.push(seats - size)
  }

  expect report.crowded.map(id => spare_seats[id]).is_sorted()
}

test "a long day of single periods is reported in good time, whether or not its courses fit" (
  seed: Int,
  has_clash: Bool,
) {
  expect Report(draw_long_day(seed, has_clash).board()).served() == Int(not has_clash)
}

test "a pinned section says so in each of its rows of the timetable, and no other does" (
  seed: Int,
) {
  model = draw_restricted_school(seed)
  rows = Report(model.board()).printout().cut_text("CLASHES").0.lines().map(row => "{row}")
  for class in model.classes {
    expect rows.count(row => row.contains(class.name) and row.ends_with(" pinned"))
      == if class.is_pinned { class.length } else { 0 }
  }
}
