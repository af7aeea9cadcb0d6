// Schools drawn at random, and a slow, plain version of the rules to hold the program against.
// The rules here are written from SPEC.md and NOTES.md. They mustn't call the program's code, or
// one slip would change both.
import random { Rng }
import ./board { Board }
import ./helpers { board_of }
import ./school { Files }

pub data Class {
  name: Text,
  course: Text,
  teacher: Int,
  room: Int,
  length: Int,
  first: Size?,
  is_pinned: Bool = false,
}

pub data Pupil { name: Text, courses: List<Text> }

// A row of unavailable.csv.
pub data Closed { kind: Text, name: Text, period: Int }

// A class's position is its section's id on the board.
pub data Model {
  periods: Int,
  teachers: Int,
  seats_by_room: List<Int>,
  classes: List<Class> = [],
  pupils: List<Pupil> = [],
  closed: List<Closed> = [],
}

pub const course_names: List<Text> = ["Art", "Band", "Chem", "Drama", "Econ", "French", "Greek"]

// There are few teachers, rooms and seats, so that sections get in each other's way and fill up.
pub fn draw_school(seed: Int) -> Model {
  var rng = random.new(seed)
  var model = Model {
    periods: 1 + rng.below(8),
    teachers: 1 + rng.below(5),
    seats_by_room: List.filled_by(1 + rng.below(5), _ => 1 + rng.below(4)),
  }

  courses = course_names[..1 + rng.below(course_names.size)]
  for _ in 0..1 + rng.below(3 * model.periods) { model.draw_class(edit rng, courses) }
  for number in 0..rng.below(13) {
    var wanted = copy courses
    rng.shuffle(edit wanted)
    wanted.truncate(1 + rng.below(4))
    model.pupils.push(Pupil { name: "S{number.zero_pad(2)}", courses: wanted })
  }

  model
}

// The same school with closed periods and pins. A class that was in a closed period is unplaced.
pub fn draw_restricted_school(seed: Int) -> Model {
  var rng = random.new(~seed), model = draw_school(seed)
  for _ in 0..rng.below(2 * model.periods) {
    (kind, name) = model.classes[rng.below(model.classes.size)].kinds_and_names()[rng.below(4)]
    model.closed.push(Closed { kind, name, period: rng.below(model.periods) })
  }

  for id in 0..model.classes.size {
    if not model.is_well_placed(id) { model.classes[id].first = none }
    model.classes[id].is_pinned = model.classes[id].first is not none and rng.below(4) == 0
  }

  model
}

// A class that finds no free place in three tries stays unplaced.
fn Model.draw_class(edit self, edit rng: Rng, courses: [Text]) {
  course = courses[rng.below(courses.size)]
  id = @classes.size
  @classes.push(Class {
    name: "{course.upper_ascii()}-{100 + id}",
    course,
    teacher: rng.below(@teachers),
    room: rng.below(@seats_by_room.size),
    length: if rng.below(4) == 0 { 2 } else { 1 },
    first: none,
  })

  for _ in 0..3 {
    @classes[id].first = rng.below(@periods)
    if @is_well_placed(id) { return }
  }

  @classes[id].first = none
}

// Returns a day that's too long to try every choice in, with one pupil and no doubles. Each course
// has a period of its own among others, so they all fit. Some of them meet only in each other's
// periods, and if `has_clash` they lose one of those, which leaves them too few.
pub fn draw_long_day(seed: Int, has_clash: Bool) -> Model {
  var rng = random.new(seed)
  var model = Model { periods: 20 + rng.below(11), teachers: 0, seats_by_room: [] }
  var own_periods: List<Size> = List.filled_by(model.periods, period => period)
  rng.shuffle(edit own_periods)
  course_count = model.periods - rng.below(4)
  hemmed_in = 1 + rng.below(course_count)
  var pupil = Pupil { name: "S00", courses: List.filled_by(course_count, course => "C{course}") }
  for at, course in pupil.courses {
    allowed = if at < hemmed_in { own_periods[..hemmed_in] } else { own_periods[..] }
    periods = List.filled_by(4 + rng.below(8), _ => allowed[rng.below(allowed.size)])
    for period in periods + [own_periods[at]] {
      is_lost = has_clash and at < hemmed_in and period == own_periods[0]
      model.add_single(course, if is_lost { none } else { period })
    }
  }

  rng.shuffle(edit model.classes)
  model.pupils.push(pupil)
  model
}

// The class has a teacher and a room to itself.
pub fn Model.add_single(edit self, course: Str, first: Size?) {
  @classes.push(Class {
    name: "{course}-{@classes.size}",
    course,
    teacher: @teachers,
    room: @seats_by_room.size,
    length: 1,
    first,
  })

  @teachers += 1
  @seats_by_room.push(30)
}

pub fn Model.files(self) -> Files {
  var files = Files {
    periods: "period\n",
    teachers: "teacher\n",
    rooms: "room,seats\n",
    sections: "section,course,teacher,room,length\n",
    requests: "student,course\n",
  }

  for period in 1..=@periods { files.periods.add("{period}\n") }
  for teacher in 0..@teachers { files.teachers.add("T{teacher}\n") }
  for room, seats in @seats_by_room { files.rooms.add("R{room},{seats}\n") }
  for class in @classes {
    files.sections.add(
      "{class.name},{class.course},T{class.teacher},R{class.room},{class.length}\n"
    )
  }

  for pupil in @pupils {
    for course in pupil.courses { files.requests.add("{pupil.name},{course}\n") }
  }

  for row in @closed {
    files.unavailable.add("{row.kind},{row.name},{row.period + 1}\n")
  }

  files
}

pub fn Model.lanes(self) -> List<Size?> { @classes.map(class => class.first) }

pub fn Model.board(self) -> Board {
  var board = board_of(@files(), @lanes())
  for id, class in @classes {
    if class.is_pinned { board.set_pinned(id, true) }
  }

  board
}

pub fn Class.periods(self) -> List<Int> {
  first = @first else return []
  List.filled_by(@length, half => first + half)
}

pub fn Class.meets_in(self, periods: [Int]) -> Bool {
  @periods().any(period => periods.has(period))
}

// Returns each way in which a row of unavailable.csv can apply to this class.
fn Class.kinds_and_names(self) -> List<(Text, Text)> {
  [("teacher", "T{@teacher}"), ("room", "R{@room}"), ("course", @course), ("school", "")]
}

fn Model.rows_against(self, class: Class) -> List<Closed> {
  @closed.filter(
    row => class.meets_in([row.period]) and class.kinds_and_names().has((row.kind, row.name))
  )
}

// Returns the other classes that have this one's teacher or room while it meets.
fn Model.in_the_way_of(self, id: Size) -> List<Size> {
  class = @classes[id]
  var found = List<Size>()
  for other_id, other in @classes {
    shares = other.teacher == class.teacher or other.room == class.room
    if other_id != id and shares and other.meets_in(class.periods()) { found.push(other_id) }
  }

  found
}

fn Model.is_well_placed(self, id: Size) -> Bool {
  @is_open_to(@classes[id]) and @in_the_way_of(id).is_empty()
}

pub fn Model.is_open_to(self, class: Class) -> Bool {
  class.periods().all(period => period < @periods) and @rows_against(class).is_empty()
}

// Tries every choice of sections.
pub fn Model.fits(self, courses: [Text], busy: [Int] = []) -> Bool {
  course = courses.first() else return true
  @classes.any(class => {
    class.course == course
      and class.first is not none
      and not class.meets_in(busy)
      and @fits(courses[1..], busy + class.periods())
  })
}

// Returns the names of the pupils who can't get every class, in order.
pub fn Model.clashing(self) -> List<Text> {
  @pupils.filter(pupil => not @fits(pupil.courses)).map(pupil => pupil.name)
}

pub fn Model.served(self) -> Int { @pupils.size - @clashing().size }

// Returns the number that a course is shown as clashing for, given how many are listed under it.
pub fn Model.clash_count(self, course: Str, listed: Int) -> Int {
  if @fits([course]) { listed } else { @pupils.count(pupil => pupil.courses.has(course)) }
}

// Returns the school after a class is dropped in a lane, or none if that's refused.
pub fn Model.after_drop(self, id: Size, lane: Size?) -> Model? {
  var after = copy self
  after.classes[id].first = lane
  left = @classes[id].periods().filter(period => not after.classes[id].meets_in([period]))
  in_the_way = after.in_the_way_of(id)
  if (in_the_way + [id]).any(moved => @classes[moved].is_pinned) { return none }
  for other in in_the_way { after.classes[other].first = none }
  if not after.is_well_placed(id) { return none }

  for other in in_the_way { after = try after.with_class_in(other, left) }
  after
}

// Returns the school after a class is dropped in its best period, or none if no period gains.
pub fn Model.after_best_drop(self, id: Size) -> Model? {
  var best = copy self
  for first in 0..@periods {
    if @after_drop(id, first) is some(after) and after.served() > best.served() { best = after }
  }

  if best == self { none } else { best }
}

// Returns the reason for a drop that's refused, or none if the only reason is a booking.
pub fn Model.reason_against(self, id: Size, lane: Size?) -> Text? {
  if @classes[id].is_pinned { return "{@classes[id].name} is pinned" }
  var after = copy self
  after.classes[id].first = lane
  if after.classes[id].meets_in([@periods]) {
    return "a double period can't start in the last period"
  }

  row = @rows_against(after.classes[id]).first() else {
    pinned = try after.in_the_way_of(id).first_where(other => @classes[other].is_pinned)
    return "{@classes[pinned].name} is pinned"
  }

  match row.kind {
    "school" => "there are no classes in period {row.period + 1}"
    "room" => "room {row.name} is unavailable in period {row.period + 1}"
    else => "{row.name} is unavailable in period {row.period + 1}"
  }
}

// Gives a class the earliest free, open place that uses one of these periods.
fn Model.with_class_in(self, id: Size, periods: [Int]) -> Model? {
  var after = copy self
  for first in 0..@periods {
    after.classes[id].first = first
    if after.classes[id].meets_in(periods) and after.is_well_placed(id) { return after }
  }

  none
}

// Returns the classes, other than the carried one, that are somewhere else in `after`.
pub fn Model.traded(self, after: Model, carried: Size) -> List<Size> {
  ids: List<Size> = List.filled_by(@classes.size, id => id)
  ids.filter(id => id != carried and after.classes[id].first != @classes[id].first)
}

// Counts the pupils who have a clash here, and none in `other`.
pub fn Model.better_off_in(self, other: Model) -> Int {
  @pupils.count(pupil => not @fits(pupil.courses) and other.fits(pupil.courses))
}

// Returns the courses that a pupil is seated in: each that still fits, from the scarcest on. Of two
// with as many sections, the one that sections.csv names first goes first.
pub fn Model.kept_courses(self, pupil: Pupil) -> List<Text> {
  scarcest_first = pupil.courses.sorted_by(
    course => (
      @classes.count(class => class.course == course),
      @classes.find_where(class => class.course == course) else @classes.size,
    )
  )

  var kept = List<Text>()
  for course in scarcest_first {
    if @fits(kept + [course]) { kept.push(course) }
  }

  kept
}
