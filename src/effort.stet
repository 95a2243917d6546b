// Planning is NP-hard, so a search gives up after so many dead ends. Counting those, and not
// seconds, makes every run give the same answer, and never stops a large search that's going well.

// An amount of searching, whether allowed or spent. One unit is a dead end in a timetable.
pub type Effort = distinct Int

// What each search is allowed for each level of --effort, apart from those that get a share below.
pub const base_effort: Effort = 500_000

// Fewer credits matter less than the date, and a search for them often has to give up.
pub fn Effort.share_for_credits(self) -> Effort { self / 4 }

// A second try at a date comes on top of a search that has used all of its effort.
pub fn Effort.share_for_second_try(self) -> Effort { self / 20 }

// How a message ends when it owns up to a search that gave up.
pub const effort_advice = "A higher --effort searches longer."

pub data GaveUp {}

pub fn Effort.spend(edit self, cost: Effort) {
  if cost > self { fail GaveUp {} }
  self -= cost
}
