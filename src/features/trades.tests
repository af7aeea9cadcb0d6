// A trade is made only once all of it has been shown.
import extra/tui { Frame }
import ../board { Board }
import ../helpers { board_of, clashing_board, tiny_files }
import ../school { Files }
import ../view { Screen, saved_lanes }

test "a trade is shown before it's made" with view {
  var screen = Screen(clashing_board())
  expect screen.press("\rll").text().contains("↔ ART moves to period 1")
  _ = screen.press("\r")
  expect saved_lanes() == [2, 2, 0, 2, none]
}

// The first of 40 teachers has a double in periods 1-2. Four sections, which is the most there can
// be, are in its way in periods 3-4, and two of them are far down the board.
fn board_with_four_in_the_way(last_name: Str = "PHYS-101") -> Board {
  teachers = "teacher\n" + List.filled_by(40, n => "Teacher {n + 1}\n").join("")
  sections = """
    section,course,teacher,room,length
    APCHEM-1,AP Chemistry,Teacher 1,Lab,2
    CHEM-101,Chemistry,Teacher 1,Hall,1
    CHEM-102,Chemistry,Teacher 1,Hall,1
    BIOL-101,Biology,Teacher 39,Lab,1
    {last_name},Physics,Teacher 40,Lab,1
    """
  board_of(Files { ..tiny_files(), teachers, sections }, [0, 2, 3, 2, 3])
}

// A trade may wrap onto more rows, so spaces and line breaks don't count.
fn shows_four_trades(frame: Frame, last_name: Str = "PHYS-101") -> Bool {
  shown = frame.text().words().list().join("")
  trades = [("CHEM-101", 1), ("CHEM-102", 2), ("BIOL-101", 1), (last_name, 2)]
  trades.all(((name, period)) => shown.contains("{name} moves to period {period}".replace(" ", "")))
}

test "every section in a trade is shown, even if it's far down the board or has a long name"
    with view {
  name = each("PHYS-101", "Physics with a lab ".repeat(6) + "101", "物理".repeat(50))
  var screen = Screen(board_with_four_in_the_way(name))
  frame = screen.press("\rll")
  expect shows_four_trades(frame, name) and frame.text().contains("Enter drop")
  _ = screen.press("\r")
  expect screen.app.board().lanes == [2, 0, 1, 0, 1]
}

test "in a window of any size, a trade is made if all of it is shown, and only then" with view {
  var screen = Screen(board_with_four_in_the_way(), (each(0, 1, 7, 27, 28, 80), each(0..25)))
  is_shown = shows_four_trades(screen.press("\rll"))
  _ = screen.press("\r")
  expect screen.app.board().lanes == if is_shown { [2, 0, 1, 0, 1] } else { [0, 2, 3, 2, 3] }
}

test "a trade that the window can't show waits for a larger one" with view {
  var screen = Screen(board_with_four_in_the_way(), (80, 8))
  expect screen.press("\rll\r").text().contains("Enlarge the window")
  expect screen.app.board().lanes == [0, 2, 3, 2, 3] and Fs.files.is_empty()
  screen.session.resize((80, 9))
  expect shows_four_trades(screen.press(""))
  _ = screen.press("\r")
  expect screen.app.board().lanes == [2, 0, 1, 0, 1]
}
