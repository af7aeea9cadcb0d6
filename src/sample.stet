// Makes up a school, with a rough first timetable for the scheduler to improve.
import random { Rng }
import ./board { Board }
import ./draft
import ./school { Files, School }

const period_count = 7
const periods_per_teacher = 5

// Every student takes one course from each core department, and fills the day from the others.
table Department | is_core: Bool | room: Str | seats: Int | periods_per_room: Int {
  english        | true          | "E"       | 30         | 5
  math           | true          | "M"       | 30         | 5
  science        | true          | "Lab "    | 26         | 5
  history        | true          | "H"       | 32         | 5
  languages      | false         | "L"       | 28         | 5
  arts           | false         | "Studio " | 26         | 6
  technical      | false         | "Shop "   | 24         | 6
  sports         | false         | "Gym "    | 40         | 6
}

// `demand` is a course's weight among the others, in grades 9 to 12.
table Subject  | code: Str | title: Str           | department: Department | length: Int | demand: [u8; 4] {
  english_9    | "EN9"     | "English 9"          | :english               | 1           | [9, 0, 0, 0]
  english_10   | "EN10"    | "English 10"         | :english               | 1           | [0, 9, 0, 0]
  english_11   | "EN11"    | "English 11"         | :english               | 1           | [0, 0, 9, 0]
  english_12   | "EN12"    | "English 12"         | :english               | 1           | [0, 0, 0, 8]
  literature   | "APLT"    | "AP Literature"      | :english               | 1           | [0, 0, 0, 2]
  algebra_1    | "ALG1"    | "Algebra 1"          | :math                  | 1           | [8, 1, 0, 0]
  geometry     | "GEOM"    | "Geometry"           | :math                  | 1           | [2, 7, 1, 0]
  algebra_2    | "ALG2"    | "Algebra 2"          | :math                  | 1           | [0, 2, 7, 1]
  precalculus  | "PREC"    | "Precalculus"        | :math                  | 1           | [0, 0, 2, 4]
  statistics   | "STAT"    | "Statistics"         | :math                  | 1           | [0, 0, 0, 3]
  calculus     | "CALC"    | "AP Calculus"        | :math                  | 1           | [0, 0, 0, 2]
  biology      | "BIO"     | "Biology"            | :science               | 1           | [9, 1, 0, 0]
  ap_biology   | "APBI"    | "AP Biology"         | :science               | 2           | [0, 0, 2, 2]
  chemistry    | "CHEM"    | "Chemistry"          | :science               | 1           | [0, 9, 1, 0]
  ap_chemistry | "APCH"    | "AP Chemistry"       | :science               | 2           | [0, 0, 1, 1]
  physics      | "PHYS"    | "Physics"            | :science               | 1           | [0, 0, 6, 2]
  ecology      | "ECOL"    | "Ecology"            | :science               | 1           | [0, 0, 0, 5]
  geography    | "GEOG"    | "Geography"          | :history               | 1           | [9, 0, 0, 0]
  world        | "WHIS"    | "World History"      | :history               | 1           | [0, 9, 0, 0]
  us_history   | "USH"     | "US History"         | :history               | 1           | [0, 0, 9, 0]
  government   | "GOV"     | "Government"         | :history               | 1           | [0, 0, 0, 9]
  spanish_1    | "SPA1"    | "Spanish 1"          | :languages             | 1           | [8, 3, 0, 0]
  spanish_2    | "SPA2"    | "Spanish 2"          | :languages             | 1           | [0, 5, 5, 2]
  french       | "FREN"    | "French"             | :languages             | 1           | [2, 2, 2, 1]
  latin        | "LAT"     | "Latin"              | :languages             | 1           | [0, 0, 1, 1]
  drawing      | "DRAW"    | "Drawing"            | :arts                  | 1           | [6, 4, 4, 4]
  band         | "BAND"    | "Band"               | :arts                  | 1           | [1, 1, 1, 1]
  choir        | "CHOR"    | "Choir"              | :arts                  | 1           | [1, 1, 0, 0]
  drama        | "DRAM"    | "Drama"              | :arts                  | 1           | [0, 0, 1, 1]
  programming  | "PROG"    | "Programming"        | :technical             | 1           | [2, 2, 3, 4]
  woodwork     | "WOOD"    | "Woodwork"           | :technical             | 1           | [2, 2, 3, 3]
  robotics     | "ROBO"    | "Robotics"           | :technical             | 1           | [0, 0, 1, 1]
  fitness      | "PE"      | "Physical Education" | :sports                | 1           | [9, 9, 6, 6]
}

// The same seed always gives the same school.
pub fn make_files(students: Int, seed: Int) -> Files {
  var rng = random.new(seed), demand = List.filled(Subject.all.size, 0)
  var files = Files {
    periods: "period\n",
    teachers: "teacher\n",
    rooms: "room,seats\n",
    sections: "section,course,teacher,room,length\n",
    requests: "student,course\n",
  }

  for period in 1..=period_count { files.periods.add("{period}\n") }
  for student in 1..=students {
    for subject in pick_requests(edit rng, grade: student % 4) {
      files.requests.add("S{student.zero_pad(3)},{subject.title}\n")
      demand[Int(subject)] += 1
    }
  }

  var hired = 0
  for department in Department.all { add_department(edit files, edit hired, department, demand) }
  files
}

// About a third of the students leave a period free.
fn pick_requests(edit rng: Rng, grade: Int) -> List<Subject> {
  var picked = List<Subject>()
  for department in Department.all.filter(each => each.is_core) {
    picked.push(pick(edit rng, grade, Subject.all.filter(each => each.department == department)))
  }

  periods = if rng.below(3) == 0 { period_count - 1 } else { period_count }
  while picked.sum(subject => subject.length) < periods {
    electives = Subject.all.filter(each => not each.department.is_core and not picked.has(each))
    picked.push(pick(edit rng, grade, electives))
  }

  picked
}

fn pick(edit rng: Rng, grade: Int, subjects: [Subject]) -> Subject {
  weights = subjects.map(subject => F64(subject.demand[grade]))
  subjects[rng.weighted(weights) else panic("every grade has enough courses to pick from")]
}

// Opens about enough sections for the demand, and adds teachers and rooms as they fill up.
fn add_department(edit files: Files, edit hired: Int, department: Department, demand: [Int]) {
  var teacher_periods_left = 0, rooms = 0, room_periods_left = 0
  for subject in Subject.all.filter(each => each.department == department) {
    // A school doesn't open another section for the last two students.
    count = max(demand[Int(subject)] - 2, 1).ceil_div(department.seats)
    for number in 1..=count {
      if teacher_periods_left < subject.length {
        files.teachers.add("{teacher_name(hired)}\n")
        hired += 1
        teacher_periods_left = periods_per_teacher
      }

      if room_periods_left < subject.length {
        rooms += 1
        files.rooms.add("{department.room}{rooms},{department.seats}\n")
        room_periods_left = department.periods_per_room
      }

      teacher_periods_left -= subject.length
      room_periods_left -= subject.length
      name = if count == 1 { "{subject.code}" } else { "{subject.code}-{number}" }
      teacher = teacher_name(hired - 1)
      room = "{department.room}{rooms}"
      files.sections.add("{name},{subject.title},{teacher},{room},{subject.length}\n")
    }
  }
}

const surnames = """
  Abbott Baker Chen Diaz Evans Fofana Garcia Haddad Ito Jones Kim Lopez Murphy Nguyen Okafor Patel
  Quinn Rossi Singh Torres Usman Vogel Walsh Xu Young Zhang Adler Brooks Cohen Dubois Ellis Flores
  """

fn teacher_name(index: Int) -> Text {
  names = surnames.words().list()
  name = names[index % names.size]
  if index < names.size { "{name}" } else { "{name} {index / names.size + 1}" }
}

pub fn first_draft(take school: School) -> Board { draft.fill(Board.new(school)) }
