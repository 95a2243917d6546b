// Which totals can be made from some credit values. All are in hundredths of a credit.

// The totals in rising order. The first is 0.
pub type Sums { totals: List<Int> }

// The totals up to `limit` that use each value at most once.
pub fn Sums.new(values: [Int], limit: Int) -> Sums {
  var sums = Sums { totals: [0] }, exhausted: Int? = none
  for value in values.sorted() {
    if value == exhausted { continue }
    count = sums.totals.size
    sums.add(value, limit)

    // If one more of this value made no new total, no further one will.
    if sums.totals.size == count { exhausted = value }
  }

  sums
}

fn Sums.add(edit self, value: Int, limit: Int) {
  raised = @totals.map(total => total + value).filter(total => total <= limit)
  @totals.append(raised)
  @totals.sort()
  @totals.dedup()
}

pub fn Sums.largest_within(self, room: Int) -> Int {
  require room >= 0

  @totals[@totals.partition_point(total => total <= room) - 1]
}
