// What's known about one square, and about the volunteer who has it out.

// The id of one of the server's accounts.
pub type VolunteerId = Int

pub type Stage = to_trace | tracing | to_review | reviewing | finished | no_imagery
pub type Task = trace | review

pub data Square {
  stage: Stage = :to_trace,
  // Everyone who was ever handed this ground to trace. Even one who gave up may have saved edits.
  authors: List<VolunteerId> = [],
  // Who last said that it was traced, and so answers for it in a review.
  traced_by: VolunteerId? = none,
  was_rejected: Bool = false,
  is_crowded: Bool = false,
}

pub data Lease { volunteer: VolunteerId, task: Task, serial: Int, due: Moment }
