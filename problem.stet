// Why a call was refused. A call that's refused changes nothing.
pub type Problem =
  | invalid_tile
  | empty_area
  | overlapping_area
  | invalid_settings
  | invalid_urgency
  | unknown_volunteer
  // The assignment ran out, was already reported, or was never theirs.
  | not_held
  // A tracer gave a review's result, or a reviewer a tracer's.
  | wrong_outcome
  // The tile is outside the project, has been split, or is only part of a square.
  | unknown_square
  | too_small_to_split
  // The assignment is void, so it can't be renewed.
  | imagery_lost
  | damaged_save
