// Planning is NP-hard, so a search gives up after so many dead ends. Counting those, and not
// seconds, makes every run give the same answer, and never stops a large search that's going well.

pub data GaveUp {}

pub data Effort { left: Int }

pub fn Effort.spend(edit self, amount: Size) {
  if amount > @left { fail GaveUp {} }
  @left -= amount
}
