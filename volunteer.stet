// What's known about a volunteer, and how much of their work goes for review.

part terms/volunteer

must only panic explicitly

import bytes { Bytes }
import ./tile { Tile }

pub type Percent = Int where 0 <= it <= 100

pub table Experience | review_percent: Percent | may_review: Bool {
  newcomer           | 25                      | false
  experienced        | 10                      | true
}

// Trust is lost faster than it's won back.
const penalty_for_mistake = 30
const relief_for_approval = 10

// What's owed when any share at all picks the next square.
const next_is_picked = 99

pub type Volunteer {
  pub experience: Experience,
  pub skipped: Set<Tile> = Set(),
  // What mistakes have added to the share that their experience sets.
  penalty: Percent = 0,
  // Each traced square adds the share, and each full 100 is a review. Unlike a random draw, this
  // can't let a long run of squares go unseen.
  owed: Percent = next_is_picked,
} where owed < 100

pub Volunteer is Bytes

pub fn Volunteer.new(experience: Experience) -> Volunteer {
  claim result.is_due_for_review()

  Volunteer { experience }
}

pub fn Volunteer.review_percent(self) -> Percent {
  // Nobody is ever beyond review.
  claim result >= 10

  min(@experience.review_percent + @penalty, 100)
}

// Counts a square that they traced, and returns whether it's picked for review.
pub fn Volunteer.count_traced(edit self) -> Bool {
  claim result == (old self).is_due_for_review()
  claim @has_traced_one_more(old self)

  owed = @owed + @review_percent()
  @owed = owed % 100
  owed >= 100
}

pub fn Volunteer.count_mistake(edit self) {
  claim @review_percent() > (old self).review_percent() or @review_percent() == 100
  claim @is_due_for_review()

  @penalty = min(@penalty + penalty_for_mistake, 100)
  @owed = next_is_picked
}

pub fn Volunteer.count_approval(edit self) {
  claim @review_percent() <= (old self).review_percent()
  claim @has_earned_trust(old self)

  @penalty = max(@penalty - relief_for_approval, 0)
}
