// Alt with a letter that would change the timetable acts as Esc alone.
import tasks
import server/scenarios { read_file, write_file }
import ../helpers { both_in_period_1, lunch_files, trio_files, trio_timetable }
import ../main { open_school, press, press_and_pause, timetable_file, with_school, with_trio }
import ../view { Keystrokes, escape, open_clashing_board, right, saved_text }

test "Alt-b, Alt-x and Alt-u change nothing" with scenarios {
  with_trio(() => {
    process = open_school()
    for keys in ["\x1bb", "\x1bx"] {
      expect press_and_pause(process, keys).starts_with("1 of 3")
      expect read_file(timetable_file) == trio_timetable
    }

    press(process, "b", "Saved.")
    saved = read_file(timetable_file)
    expect press_and_pause(process, "\x1bu").contains("ALG-1: Algebra, Ames, room R1, period 3")
    expect read_file(timetable_file) == saved
  })
}

test "Alt-f fills nothing" with scenarios {
  with_school(trio_files(), () => {
    write_file(timetable_file, both_in_period_1)
    expect press_and_pause(open_school(), "\x1bf").contains("Cruz │CHE-1!")
    expect read_file(timetable_file) == both_in_period_1
  })
}

test "Alt-b puts a section back, but Esc and j are two keys, as are Esc and a later b"
    with scenarios {
  with_trio(() => {
    process = open_school()
    press(process, "\rl", "+1 here")
    expect press_and_pause(process, "\x1bb").contains("\nALG-1: Algebra, Ames, room R1, period 1")
    press(process, "\rl", "+1 here")
    expect press_and_pause(process, "\x1bj").contains("\nBIO-1: Biology, Bell, room R2, period 1")
    expect read_file(timetable_file) == trio_timetable

    _ = press_and_pause(process, "\x1b")
    press(process, "b", "BIO-1: now period 2 (+2). Saved.")
  })
}

test "Alt-b only dismisses the warnings, in any window, and even if its two bytes arrive apart"
    with scenarios {
  with_school(lunch_files(), () => {
    saved = "section,period\nALG-1,Lunch\nBIO-1,1\n"
    write_file(timetable_file, saved)
    process = open_school()
    process.resize(each(1, 80), each(1, 24))
    process.type_text("\x1b")
    _ = tasks.sleep(each(0ms, 30ms))
    _ = press_and_pause(process, "b")
    expect read_file(timetable_file) == saved

    process.resize(80, 24)
    press(process, "b", "ALG-1: now period 2 (+1). Saved.")
  })
}

type FewKeystrokes = List<Keystrokes> where it.size <= 5

// Types the steps on a new board, and then these keys. Returns the screen and timetable.csv.
fn outcome_of(steps: [Keystrokes], last_keys: [Text]) -> (Text, Text) {
  var screen = open_clashing_board()
  for keys in steps.map(step => "{step.keys}") + last_keys { _ = screen.press(keys) }
  (screen.press("").text(), saved_text())
}

test "whatever was typed before, Alt with any letter leaves timetable.csv as Esc would" (
  steps: FewKeystrokes,
) with view {
  letter = Char(u8(each(97..=122)))
  expect outcome_of(steps, ["{escape}{letter}"]).1 == outcome_of(steps, [escape]).1
}

test "Alt with b, f, u or x is Esc alone, and Esc with any other key is two keys" (
  steps: FewKeystrokes,
  next: Keystrokes,
) with view {
  key = each("b", "f", "u", "x", "B", "h", "j", "n", "p", " ", "\r", "\t", escape, right, "jx")
  apart: List<Text> = if key is "b" | "f" | "u" | "x" { [escape] } else { [escape, key] }

  // The key after them shows that nothing else is lost. After Esc, it could be Alt's own letter.
  after = if key == escape { "j" } else { next.keys }
  expect outcome_of(steps, [escape + key + after]) == outcome_of(steps, apart + [after])
}
