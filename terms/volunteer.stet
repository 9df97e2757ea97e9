// The terms that volunteer.stet's claims are written in.

part of volunteer

pub spec fn Volunteer.with_experience(self, experience: Experience) -> Volunteer {
  Volunteer { ..self, experience }
}

// Whether the next square that they trace is picked for review.
pub spec fn Volunteer.is_due_for_review(self) -> Bool { @owed + @review_percent() >= 100 }

// Their share is added to what they owe, less the review that it may have brought on.
pub spec fn Volunteer.has_traced_one_more(self, earlier: Volunteer) -> Bool {
  paid = if earlier.is_due_for_review() { 100 } else { 0 }
  @owed + paid == earlier.owed + earlier.review_percent()
    and @review_percent() == earlier.review_percent()
    and @penalty == earlier.penalty
}

// The same squares of theirs will be picked for review as before.
pub spec fn Volunteer.stands_as(self, earlier: Volunteer) -> Bool {
  @penalty == earlier.penalty and @owed == earlier.owed
}

// They're some way back toward their usual share, and no review that they owed is let off.
pub spec fn Volunteer.has_earned_trust(self, earlier: Volunteer) -> Bool {
  (@penalty < earlier.penalty or @penalty == 0) and @owed == earlier.owed
}
