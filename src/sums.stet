// Which totals can be made from some credit values. All are in hundredths of a credit.

// A total, and the smallest of the values that make it.
data Sum { total: Int, last_value: Int }

// The totals are in rising order, and the first is 0.
pub type Sums { sums: List<Sum> }

// The totals up to `limit` that use each value at most once.
pub fn Sums.new(values: [Int], limit: Int) -> Sums {
  var sums: List<Sum> = [Sum { total: 0, last_value: 0 }], exhausted: Int? = none
  for _, value in reverse values.sorted() {
    if value == exhausted { continue }
    count = sums.size
    raised = sums.map(sum => Sum { total: sum.total + value, last_value: value })
    sums.append(raised.filter(sum => sum.total <= limit))
    sums.sort_by_int(sum => sum.total)
    sums.dedup_by(sum => sum.total)

    // If one more of this value made no new total, no further one will.
    if sums.size == count { exhausted = value }
  }

  Sums { sums }
}

fn Sums.last_within(self, room: Int) -> Sum {
  require room >= 0

  @sums[@sums.partition_point(sum => sum.total <= room) - 1]
}

pub fn Sums.largest_within(self, room: Int) -> Int { @last_within(room).total }

// The values that reach `wanted` with the least excess, or else come closest to it. Where there's
// a choice, it keeps the small values for later.
pub fn Sums.values_for(self, wanted: Int) -> List<Int> {
  var sum = @sums[min(@sums.partition_point(sum => sum.total < wanted), @sums.size - 1)]
  var values = List<Int>()
  while sum.total > 0 {
    values.push(sum.last_value)
    sum = @last_within(sum.total - sum.last_value)
  }

  values
}
