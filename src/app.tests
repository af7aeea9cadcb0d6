// Plays whole sessions on drawn schools, beside the plain model. Like the scheduler, these tests
// see only the screen and the files.
import csv
import io
import random { Rng }
import system { FakeDisk }
import ./model { Class, Model, draw_restricted_school, draw_school }
import ./view { Screen }

with Fs, Disk, FileInfo, FileControl = FakeDisk.new()

// `undoable` has the model as it was before each change since the board was opened.
type Sitting { screen: Screen, model: Model, columns: List<Column>, undoable: List<Model> = [] }

// A column of timetable.csv. An extra one has a cell for each of the model's classes.
data Column { heading: Text, content: Content }
type Content = sections | periods | pins | notes(List<Text>)

test "in a drawn school, what's shown before a drop is what happens and what's saved" (
  seed: Int,
  any_note: Text,
) {
  play_session(draw_school(seed), seed, any_note)
}

test "with closed periods and pins too, what's shown is what happens and what's saved" (
  seed: Int,
  any_note: Text,
) {
  play_session(draw_restricted_school(seed), seed, any_note, uses_pins: true)
}

fn play_session(model: Model, seed: Int, any_note: Text, uses_pins: Bool = false) {
  var rng = random.new(seed +% 1)
  folder.create(".", model.files(), model.board())
  columns = draw_columns(edit rng, model, any_note)
  io.save("./timetable.csv", with_every_cell_quoted(timetable_cells(model, columns)))
  var sitting = Sitting.open(model, columns, edit rng)
  for _ in 0..25 {
    match rng.below(if uses_pins { 16 } else { 12 }) {
      0 => sitting = Sitting.open(sitting.model, sitting.columns, edit rng)
      1 => sitting.fill()
      2 | 3 => sitting.undo()
      12..=15 => sitting.toggle_a_pin(edit rng)
      else => sitting.carry_a_section(edit rng)
    }

    if rng.below(8) == 0 { sitting.type_while_the_file_differs(edit rng) }
    sitting.expect_model_is_shown_and_saved()
    if rng.below(3) == 0 {
      sitting.send_a_section_to_its_best(edit rng)
      sitting.expect_model_is_shown_and_saved()
    }
  }
}

test "a window that's large enough shows each section once, in its lane" (seed: Int) {
  model = draw_school(seed)
  var screen = Screen(model.board(), (160, 40))
  shown = screen.press("").text()
  cards = shown.lines().filter(line => line.contains("│")).join("\n")
  expect model.classes.all(class => cards.count(class.name) == 1)
  expect_cards(shown, model)
}

test "each section's mark, color, count and turn for n go by the students that it holds up" (
  seed: Int,
) {
  model = draw_school(seed)
  var screen = Screen(model.board(), (160, 40))
  counts = model.classes.map(class => {
    model.clash_count(class.course, students_listed(screen.app.report.printout(), class.course))
  })

  for id, class in model.classes {
    screen.app.select(id)
    frame = screen.press("")
    card = frame.runs().flat_map(row => row).first_where(run => run.text.starts_with(class.name))
      else panic("it's in view")
    expect card.text.contains("!") == (counts[id] > 0)
    expect (card.style.color == :red) == (counts[id] > 0)
    expect frame.text().contains("! Clashes") == (counts[id] > 0)
    if counts[id] == 0 { continue }

    example: Text = if model.fits([class.course]) { "" } else { "{class.course} (unplaced)\n" }
    expect frame.text().contains("! Clashes for {counts[id].with_noun("student")}, as in {example}")
  }

  round =
    screen.app.school().section_ids().filter(id => counts[id] > 0).sorted_by(id => -counts[id])
  if round.last() is some(last) { screen.app.select(last) }
  for id in round {
    expect screen.press("n").text().contains("\n{model.classes[id].name}: ")
  }

  expect screen.press("n").text().contains("No section is part of a clash.") == round.is_empty()
}

// Counts the students whom a printout lists under this course.
fn students_listed(printout: Str, course: Str) -> Int {
  lines = printout.lines()
  var listed = 0
  for at, line in lines {
    if line.contains(" {course} (") { listed += lines[at + 1].count(",") + 1 }
  }

  listed
}

fn draw_columns(edit rng: Rng, model: Model, any_note: Text) -> List<Column> {
  headings: List<Text> = ["", "note", " Note", "who,\nwhen", "\u{feff}"]
  notes: List<Text> = [any_note, " ", " 007 ", "=A1", "lab, \"wet\"", "a\r\nb\nc\r", "Français"]
  var columns: List<Column> = [
    Column { heading: ["section", "Section "][rng.below(2)], content: :sections },
    Column { heading: ["period", " PERIOD"][rng.below(2)], content: :periods },
  ]
  for _ in 0..rng.below(4) {
    cells: List<Text> =
      model.classes.map(_ => if rng.below(2) == 0 { "" } else { notes[rng.below(notes.size)] })
    columns.push(Column { heading: headings[rng.below(headings.size)], content: :notes(cells) })
  }

  if model.classes.any(class => class.is_pinned) {
    columns.push(Column { heading: ["pinned", " Pinned"][rng.below(2)], content: :pins })
  }

  rng.shuffle(edit columns)
  columns
}

// Returns the rows that timetable.csv should have, starting with its headings.
fn timetable_cells(model: Model, columns: [Column]) -> List<List<Text>> {
  var rows: List<List<Text>> = [columns.map(column => column.heading)]
  for id, class in model.classes {
    has_note = columns.any(column => column.content is :notes(notes) and notes[id] != "")
    if class.first is none and not has_note { continue }
    rows.push(columns.map(column => match column.content {
      :sections => class.name
      :periods => if class.first is some(first) { "{first + 1}" } else { "" }
      :pins => if class.is_pinned { "yes" } else { "" }
      :notes(notes) => notes[id]
    }))
  }

  rows
}

fn with_every_cell_quoted(rows: [List<Text>]) -> Text {
  rows.map(row => row.map(cell => "\"{cell.replace("\"", "\"\"")}\"").join(",")).join("\n")
}

// The narrower and shorter windows have to scroll.
fn Sitting.open(model: Model, columns: [Column], edit rng: Rng) -> Sitting {
  loaded = folder.load(".")
  expect loaded.warnings == []
  Sitting { screen: Screen(loaded.board, (70 + rng.below(70), 14 + rng.below(16))), model, columns }
}

fn Sitting.press(edit self, keys: Str) -> Text { @screen.press(keys).text() }

fn Sitting.expect_model_is_shown_and_saved(edit self) {
  shown = @press("")
  expect shown.starts_with("{@model.served()} of {@model.pupils.size} student")
  expect_cards(shown, @model)
  expect csv.rows(io.read_text("./timetable.csv"), ',') == timetable_cells(@model, @columns)
}

fn Sitting.undo(edit self) {
  expect @press("u").contains("Undid") == not @undoable.is_empty()
  if @undoable.pop() is some(earlier) { @model = earlier }
}

// A draft may go anywhere, so the model takes it from the file, and checks it.
fn Sitting.fill(edit self) {
  _ = @press("f")
  var filled = copy @model
  for id, lane in folder.load(".").board.lanes {
    expect @model.classes[id].first is none or @model.classes[id].first == lane
    filled.classes[id].first = lane
  }

  for id, class in filled.classes {
    if class.first is not none { continue }
    for first in 0..filled.periods { expect filled.after_drop(id, first) is none }
  }

  if filled != @model { @undoable.push(replace(edit @model, filled)) }
}

fn Sitting.toggle_a_pin(edit self, edit rng: Rng) {
  id = @wander_to_a_section(edit rng) else return
  if @model.classes[id].first is none {
    expect @press("x").contains("{@model.classes[id].name} is unplaced")
    return
  }

  was_pinned = @model.classes[id].is_pinned
  if rng.below(4) == 0 {
    Fs.free_bytes = 0
    expect @press("x").contains(if was_pinned { "Not unpinned" } else { "Not pinned" })
    Fs.free_bytes = 1 << 20
    return
  }

  expect @press("x").contains("Saved.")
  @undoable.push(@model)
  @model.classes[id].is_pinned = not was_pinned
  if not @columns.any(column => column.content is :pins) {
    @columns.push(Column { heading: "pinned", content: :pins })
  }
}

fn Sitting.carry_a_section(edit self, edit rng: Rng) {
  id = @wander_to_a_section(edit rng) else return
  if @model.classes[id].is_pinned {
    refused = @press(["\r", " "][rng.below(2)])
    expect refused.contains("{@model.classes[id].name} is pinned")
      and not refused.contains("Moving")
    return
  }

  from = if @model.classes[id].first is some(first) { first } else { -1 }
  to = rng.below(@model.periods + 1) - 1  // -1 stands for the Unplaced lane.
  shown = @press("\r" + (if to < from { "h" } else { "l" }).repeat((to - from).abs()))
  expect_lane_labels(shown, @model, id)
  after = @model.after_drop(id, Size.of(to)) else {
    expect shown.contains("Not here: ") and @press("\r").contains("can't go there")
    _ = @press("\x1b")
    return
  }

  if to == from {
    expect not @press("\r").contains("Moving")
    return
  }

  expect_drop_details(shown, @model, after, id)
  match rng.below(8) {
    0 => _ = @press("\x1b")
    1 => {
      Fs.free_bytes = 0
      expect @press("\r").contains("Not moved")
      Fs.free_bytes = 1 << 20
      _ = @press("\x1b")
    }
    else => {
      expect @press("\r")
        .contains("now {place_of(after.classes[id])} ({gain(@model, after)}). Saved.")
      @undoable.push(replace(edit @model, after))
    }
  }
}

fn Sitting.send_a_section_to_its_best(edit self, edit rng: Rng) {
  id = @wander_to_a_section(edit rng) else return
  name = @model.classes[id].name
  is_disk_full = rng.below(6) == 0
  if is_disk_full { Fs.free_bytes = 0 }
  var shown = @press("b")
  Fs.free_bytes = 1 << 20

  after = @model.after_best_drop(id) else {
    message = if @model.classes[id].is_pinned {
      "{name} is pinned"
    } else {
      "No better period for {name}."
    }

    expect shown.contains(message) and not shown.contains("Moving")
    return
  }

  if not @model.traded(after, id).is_empty() {
    expect_drop_details(shown, @model, after, id)
    if rng.below(3) == 0 {
      _ = @press("\x1b")
      return
    }

    shown = @press("\r")
  } else if is_disk_full {
    expect shown.contains("Not moved") and not shown.contains("Moving")
    return
  }

  expect shown.contains("{name}: now {place_of(after.classes[id])} ({gain(@model, after)}). Saved.")
  expect shown.contains("\n{name}: {after.classes[id].course}")  // The cursor has followed it.
  @undoable.push(replace(edit @model, after))
}

// No key may write over the change. Once the bytes are put back, the session goes on from the same
// model, which shows that the board and its undo history were left alone too.
fn Sitting.type_while_the_file_differs(edit self, edit rng: Rng) {
  saved = io.read("./timetable.csv")
  edited = draw_edit(edit rng, saved)
  if edited is some(contents) {
    io.save("./timetable.csv", contents)
  } else {
    io.remove("./timetable.csv")
  }

  keys = ["u", "f", "b", "x", "p", "n", "j", "k", "\rl\r", " h ", "\t\r"]
  for _ in 0..4 {
    expect not @press(keys[rng.below(keys.size)]).contains("Saved.")
    expect Fs.files.get("timetable.csv") == edited
    _ = @press("\x1b")
  }

  io.save("./timetable.csv", saved)
}

// Returns other contents for a file, or none to remove it.
fn draw_edit(edit rng: Rng, take contents: List<u8>) -> List<u8>? {
  at = rng.below(contents.size)
  match rng.below(4) {
    0 => return none
    1 => contents.truncate(at * rng.below(2))
    2 => contents.push('\n')
    else => contents[at] ^= u8(1 + rng.below(255))
  }

  contents
}

// Moves the cursor at random, until a section is described below the board.
fn Sitting.wander_to_a_section(edit self, edit rng: Rng) -> Size? {
  for _ in 0..6 {
    shown = @press(["h", "j", "k", "l", "n"][rng.below(5)].repeat(1 + rng.below(2)))
    if @model.classes.find_where(class => shown.contains("\n{class.name}: {class.course}"))
        is some(id) {
      return id
    }
  }

  none
}

fn gain(before: Model, after: Model) -> Text {
  change = after.served() - before.served()
  if change > 0 { "+{change}" } else { "{change}" }
}

fn place_of(class: Class) -> Text {
  match class.periods() {
    [only] => "period {only + 1}"
    [first, second] => "periods {first + 1}-{second + 1}"
    else => "unplaced"
  }
}

// Returns the lane whose title is above this column of the screen.
fn lane_under_title(shown: Str, x: Int) -> Size? {
  titles = shown.lines()[1]
  borders = titles.char_list().first_items(x).count(char => char == '│')
  title = titles.split_text("│").list()[borders].trim()
  if title == "Unplaced" { return none }
  (title.trim_prefix("Period ").to_int() else panic("a lane has no title")) - 1
}

fn expect_lane_labels(shown: Str, model: Model, id: Size) {
  parts = shown.lines()[2].split_text("┼").list()
  expect parts.size > min(model.periods + 1, 5)
  var x = parts[0].char_count() + 1
  for label in parts[1..] {
    lane = lane_under_title(shown, x)
    expect label.replace("─", "").trim() == match model.after_drop(id, lane) {
      none => "no"
      some(after) if after == model => "now"
      some(after) if model.traded(after, id).is_empty() => gain(model, after)
      some(after) => "{gain(model, after)} ↔"
    }

    x += label.char_count() + 1
  }
}

fn expect_drop_details(shown: Str, before: Model, after: Model, id: Size) {
  changes = "{before.better_off_in(after)} helped, {after.better_off_in(before)} hurt"
  expect shown.contains(
    "\n{gain(before, after)} here: {after.served()} would get every class ({changes})"
  )
  traded = before.traded(after, id).map(other => after.classes[other])
  expect shown.lines().filter(line => line.starts_with("↔")).map(line => "{line.trim()}")
    == traded.map(class => "↔ {class.name} moves to {place_of(class)}")
  expect_cards(shown, after)
}

// Each card that's in view is in a lane that the model has it in.
fn expect_cards(shown: Str, model: Model) {
  for line in shown.lines().filter(line => line.contains("│")) {
    for class in model.classes {
      (left, some(_)) = line.cut_text(class.name) else continue
      match lane_under_title(shown, left.char_count()) {
        some(period) => expect class.meets_in([period])
        none => expect class.first is none
      }
    }
  }
}
