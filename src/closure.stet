// The periods that unavailable.csv closes, and to which sections.
import ./school { CourseId, RoomId, TeacherId }
import ./span { Period }

// Whose sections a period is closed to.
pub type Scope = teacher(TeacherId) | room(RoomId) | course(CourseId) | school

pub data Closure { scope: Scope, period: Period }
