// The periods that unavailable.csv closes, and to which sections.
import ./school { CourseId, RoomId, School, Section, TeacherId }
import ./span { Period, Span }

// Whose sections a period is closed to.
pub type Scope = teacher(TeacherId) | room(RoomId) | course(CourseId) | school

pub data Closure { scope: Scope, period: Period }

// Some row closes a period that the section would meet in, if it were to start in `first`.
pub spec fn meets_when_closed(school: School, section: Section, first: Int) -> Bool {
  any closure in school.closures {
    first <= closure.period < first + section.length
      and (closure.scope == :school
        or closure.scope == :teacher(section.teacher)
        or closure.scope == :room(section.room)
        or closure.scope == :course(section.course))
  }
}

// Returns the first row that stops a section from starting in `first`.
pub fn first_closure(school: School, section: Section, first: Period) -> Closure? {
  claim (result is not none) == meets_when_closed(school, section, first)

  span = Span { first, length: section.length }
  school.closures.first_where(
    closure => span.covers(closure.period) and closure.scope.includes(section)
  )
}

fn Scope.includes(self, section: Section) -> Bool {
  match self {
    :teacher(teacher) => section.teacher == teacher
    :room(room) => section.room == room
    :course(course) => section.course == course
    :school => true
  }
}

// A row for a room or a course doesn't count, even if that's all that the teacher has.
pub fn is_closed_to_teacher(school: School, teacher: TeacherId, period: Period) -> Bool {
  school.closures.has(Closure { scope: :school, period })
    or school.closures.has(Closure { scope: :teacher(teacher), period })
}

pub fn Closure.reason(self, school: School) -> Text {
  when = school.span_phrase(Span { first: @period, length: 1 })
  match @scope {
    :teacher(id) => "{school.teachers[id]} is unavailable in {when}"
    :room(id) => "room {school.rooms[id].name} is unavailable in {when}"
    :course(id) => "{school.courses[id].name} is unavailable in {when}"
    :school => "there are no classes in {when}"
  }
}
