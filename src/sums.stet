// Which totals can be made from some credit values. All are in hundredths of a credit.

pub type Sums {
  unit: Int,  // Every total is a multiple of this.
  // For each multiple, the smallest of the values that make it, or 0 if none do.
  last_values: List<Int>,
}

// The totals up to `limit` that use each value at most once.
pub fn Sums.new(values: [Int], limit: Int) -> Sums {
  usable = values.filter(value => 0 < value <= limit).sorted()
  var unit = usable.first() else 1
  for value in usable { unit = unit.gcd(value) }

  var last_values = List.filled(min(limit, usable.sum()) / unit + 1, 0)
  var reached = List.filled(last_values.size.ceil_div(64), u64(0)), exhausted = 0
  reached[0] = 1
  for _, value in reverse usable {
    if value == exhausted { continue }

    // If one more of this value makes no new total, no further one will.
    exhausted = value
    add_shifted(edit reached, value / unit, multiple => {
      if multiple >= last_values.size { return }
      last_values[multiple] = value
      exhausted = 0
    })
  }

  Sums { unit, last_values }
}

// Sets each bit that's `distance` above a set one, and reports those that are new.
fn add_shifted(edit words: [u64], distance: Int, on_new: fn(Int)) {
  whole = distance / 64
  part = distance % 64
  for at in reverse whole..words.size {
    var shifted = words[at - whole] <<% part
    if part > 0 and at > whole { shifted |= words[at - whole - 1] >> (64 - part) }
    var fresh = shifted & ~words[at]
    words[at] |= fresh
    while fresh != 0 {
      on_new(64 * at + fresh.trailing_zeros())
      fresh &= fresh - 1
    }
  }
}

pub fn Sums.largest_within(self, room: Int) -> Int {
  require room >= 0

  multiple = @last_values.first_items(room / @unit + 1).find_last_where(value => value > 0) else 0
  multiple * @unit
}

// The values that reach `wanted` with the least excess, or else come closest to it. Where there's
// a choice, it keeps the small values for later.
pub fn Sums.values_for(self, wanted: Int) -> List<Int> {
  largest = @largest_within(@last_values.size * @unit)
  var multiple = min(wanted, largest).ceil_div(@unit)
  while multiple > 0 and @last_values[multiple] == 0 { multiple += 1 }

  var values = List<Int>()
  while multiple > 0 {
    values.push(@last_values[multiple])
    multiple -= @last_values[multiple] / @unit
  }

  values
}
