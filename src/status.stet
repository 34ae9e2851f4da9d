// What the public is told about a beach, given the staff's decision and the samples.
import ./advisory { Water }

pub type Status = open | advisory | closed

pub type Note = Text where it.char_count() <= 500, "must be at most 500 characters"

// It stands until staff make another. `note` is for the public.
pub data Decision { status: Status, note: Note, decided_at: Moment }

// The stricter of the two wins, so staff can't lift an advisory that the samples raised, and a
// sample can't undo what staff decided.
pub fn status_of(decision: Decision?, water: Water) -> Status {
  claim (result is :closed) == (decision?.status == :closed)
  claim (result is :open)
    == (water.advisory is none and (decision is none or decision?.status == :open))

  decided = decision?.status else :open
  if decided is :open and water.advisory is not none { :advisory } else { decided }
}
