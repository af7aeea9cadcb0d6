import system { FakeDisk }

with Fs, Disk, FileInfo, FileControl = FakeDisk.new()

test "taking back a failed save spares an edit that was made during it" {
  earlier: List<u8>? = if each(true, false) { copy "earlier".bytes } else { none }
  io.save("./timetable.csv", "edited")
  restore("./timetable.csv", earlier, copy "written".bytes)
  expect io.read_text("./timetable.csv") == "edited"
}
