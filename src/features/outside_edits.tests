// The board never saves over a change that something else has made to timetable.csv.
import file_details
import io
import server/scenarios { read_file, write_file }
import ../helpers { both_in_period_1, pair_files, trio_files, trio_timetable }
import ../main {
  changed_message, open_school, press, reopen, screen_of, timetable_file, with_school, with_trio,
}

test "a drop and an undo are refused while timetable.csv has an edit" with scenarios {
  with_school(pair_files(), () => {
    write_file(timetable_file, both_in_period_1)
    process = open_school()
    press(process, "\rl\r", "Saved.")
    saved = read_file(timetable_file) else panic("it was just saved")
    edited = saved.replace("BIO-1,1", "BIO-1,3")
    write_file(timetable_file, edited)

    press(process, "\rl", "0 here: 1 would get every class")
    press(process, "\r", changed_message)
    press(process, "\x1b", "u undo")
    press(process, "u", changed_message)
    expect screen_of(process).contains("ALG-1: Algebra, Ames, room R1, period 2")
    press(process, "jh", "BIO-1: Biology, Bell, room R2, period 1")
    press(process, "p", "The report is ready")
    expect read_file(timetable_file) == edited

    write_file(timetable_file, saved)
    press(process, "u", "Undid the move of ALG-1. Saved.")
    expect read_file(timetable_file) == "section,period\r\nALG-1,1\r\nBIO-1,1\r\n"
  })
}

test "a timetable.csv that has appeared or vanished counts as changed" with scenarios {
  with_school(pair_files(), () => {
    first = open_school()
    write_file(timetable_file, "section,period\nBIO-1,3\n")
    press(first, "f", changed_message)
    expect read_file(timetable_file) == "section,period\nBIO-1,3\n"

    second = reopen(first)
    press(second, "f", "Placed 1 section")
    press(second, "jlll", "BIO-1: Biology, Bell, room R2, period 3")
    scenarios.main_host().edit_disk(disk => { _ = disk.files.swap_remove(timetable_file) })
    press(second, "u", changed_message)
    expect read_file(timetable_file) is none
  })
}

test "an edit to one of the other files doesn't stop a move" with scenarios {
  with_school(pair_files(), () => {
    process = open_school()
    for name in ["periods", "teachers", "rooms", "sections", "requests", "unavailable"] {
      write_file("school/{name}.csv", "")
    }

    press(process, "\rl\r", "ALG-1: now period 1 (0). Saved.")
  })
}

fn link_timetable_to(draft: Path) {
  io.remove("school/timetable.csv")
  file_details.make_symlink(draft, "school/timetable.csv")
}

test "a link can be pointed at another draft, but only one with the same bytes" with scenarios {
  with_school(trio_files(), () => {
    for draft in ["school/draft-a.csv", "school/draft-b.csv"] { write_file(draft, trio_timetable) }
    link_timetable_to("draft-a.csv")
    process = open_school()
    link_timetable_to("draft-b.csv")
    press(process, "b", "ALG-1: now period 3 (+2). Saved.")

    link_timetable_to("draft-a.csv")
    press(process, "u", changed_message)
    expect read_file("school/draft-a.csv") == trio_timetable
    expect read_file("school/draft-b.csv") == "section,period\r\nALG-1,3\r\nBIO-1,1\r\nCHE-1,2\r\n"
  })
}

test "if the whole folder is removed, nothing is saved, and it isn't made again" with scenarios {
  with_trio(() => {
    process = open_school()
    io.remove_tree("school")
    press(process, "b", changed_message)
    press(process, "p", "\nThe report can't be saved:")
    expect not io.exists("school")
  })
}
