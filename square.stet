// What's known about one square, and about the volunteer who has it out.

part terms/square

import bytes { Bytes }
import ./ground { Ground, no_ground }
import ./tile { Tile }

// The id of one of the server's accounts.
pub type VolunteerId = Int

pub type Stage = to_trace | tracing | to_review | reviewing | finished | no_imagery
pub type Task = trace | review

pub data Square {
  stage: Stage = :to_trace,
  // Everyone who was ever handed this ground to trace. Even one who gave up may have saved edits.
  authors: List<VolunteerId> = [],
  // Who last said that it was traced, and so answers for it in a review.
  traced_by: VolunteerId? = none,
  // It was rejected, or lost its imagery before its review, so whatever is traced next is reviewed.
  is_owed_review: Bool = false,
  is_crowded: Bool = false,
  // Who last rejected it, until it's approved. They're kept off the repair, so they can review it.
  rejected_by: VolunteerId? = none,
  // The part of it whose imagery was lost, and hasn't been regained since.
  lost: Ground = no_ground,
  // Whose approval finished it, for as long as it stays finished.
  approved_by: VolunteerId? = none,
  // Those who may never review this ground, since a recall of their work took away their approval.
  barred: List<VolunteerId> = [],
}

pub Square is Bytes { is_owed_review as "was_rejected" }

// Whether it was picked for review, rejected or recalled, and hasn't been approved since.
pub fn Square.needs_approval(self) -> Bool { @is_owed_review or @stage is :to_review | :reviewing }

pub data Lease { volunteer: VolunteerId, task: Task, serial: Int, due: Moment }
