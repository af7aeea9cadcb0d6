// The kinds of change that the scheduler can make to the board, and the words for each.
import ./board { Board }
import ./moves { signed }
import ./school { SectionId }

pub type Change =
  | move(SectionId, gain: Int)
  | fill(first: SectionId, count: Size)
  | pin(SectionId)
  | unpin(SectionId)

pub type Step = make(Change) | undo(Change)

// Where the cursor goes once the step has been taken.
pub fn Step.section(self) -> SectionId {
  match self {
    :make(change) | :undo(change) => match change {
      :move(id, _) | :fill(id, _) | :pin(id) | :unpin(id) => id
    }
  }
}

// Says what the step did, given the board that it led to.
pub fn Step.summary(self, after: Board) -> Text {
  name = after.school.sections[@section()].name
  match self {
    :make(:move(id, gain)) => "{name}: now {after.whereabouts(id)} ({signed(gain)})"
    :make(:fill(_, count)) => "Placed {count.with_noun("section")}, as a rough draft"
    :make(:pin(_)) => "Pinned {name}"
    :make(:unpin(_)) => "Unpinned {name}"
    :undo(:move(_, _)) => "Undid the move of {name}"
    :undo(:fill(_, count)) => "Undid the placing of {count.with_noun("section")}"
    :undo(:pin(_)) => "Undid the pinning of {name}"
    :undo(:unpin(_)) => "Undid the unpinning of {name}"
  }
}

// Says what didn't happen, when the step is refused.
pub fn Step.refusal(self) -> Str {
  match self {
    :make(:move(_, _) | :fill(_, _)) | :undo(:move(_, _) | :fill(_, _)) => "Not moved"
    :make(:pin(_)) | :undo(:unpin(_)) => "Not pinned"
    :make(:unpin(_)) | :undo(:pin(_)) => "Not unpinned"
  }
}
