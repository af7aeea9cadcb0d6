// A Session runs the view with no terminal.
import extra/tui { Frame }
import ./board { Board }
import ./helpers { board_of, tiny_board, tiny_files }
import ./school { Files }

const down = "\x1b[B"
const right = "\x1b[C"

type Screen { app: App, session: ui.Session }

fn Screen.new(take board: Board, size: (Int, Int) = (80, 24)) -> Screen {
  Screen { app: App(board), session: ui.Session.new(size) }
}

fn Screen.press(edit self, keys: Str) -> Frame {
  @session.send_keys(keys, uses_alt: false)
  @session.render((edit provider) => with ui.View = edit provider { show(edit @app) })
}

// Band and the only placed section of Algebra are both in period 3.
fn clashing_board() -> Board { tiny_board([0, 2, 3, 2, none]) }

test "the board has a row for each teacher, with a double across two lanes and clashes marked" {
  var screen = Screen(clashing_board(), (56, 12))
  frame = screen.press("")
  expect frame.text().lines()[1..6].map(line => line.trim_end()).join("\n") == """
          │Unplaced │Period 1 │Period 2 │Period 3 │Period 4
    ──────┼─────────┼─────────┼─────────┼─────────┼─────────
    Adams │         │CHEM═══════════════│         │ART
    Baker │         │         │         │BAND!    │
    Chen  │ALG-2!   │         │         │ALG-1!   │
    """
}

test "the section under the cursor is described" {
  var screen = Screen(clashing_board())
  frame = screen.press(right + down)
  expect frame.text().contains("1 of 3 students can get every class")
  expect ui.highlighted_text(frame).words().list() == ["BAND!", "2/2"]
  expect frame.text().contains("BAND: Band, Baker, room Hall, period 3")
  expect frame.text().contains("About 2 students for 2 seats")
  expect frame.text().contains("Clashes for 2 students, as in Band (3) + Algebra (3)")
}

test "a small screen scrolls to the cursor" {
  var screen = Screen(clashing_board(), (26, 9))
  frame = screen.press("ljj")
  expect ui.highlighted_text(frame).trim() == "ALG-1!" and frame.text().contains("←↑")
}

test "a school with no sections can be shown" {
  var screen =
    Screen(board_of(Files { ..tiny_files(), sections: "section,course,teacher,room" }, []))
  expect screen.press("jl").text().contains("0 of 3 students")
}
