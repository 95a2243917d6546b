type Value = Int where 0 <= it <= 6
type Values = List<Value> where it.size <= 7

test "agrees with trying every subset" (values: Values, room: Value) {
  var totals: List<Int> = [0]
  for value in values { totals = totals + totals.map(total => total + value) }

  sums = Sums(values.map(value => Int(value)), 20)
  expect sums.largest_within(3 * room) == totals.filter(total => total <= 3 * room).max()
}

test "picks values that reach a total with the least excess" (values: Values, wanted: Value) {
  var totals: List<Int> = [0]
  for value in values { totals = totals + totals.map(total => total + value) }
  totals.retain(total => total <= 12)

  picked = Sums(values.map(value => Int(value)), 12).values_for(2 * wanted)
  expect picked.sum() == (totals.filter(total => total >= 2 * wanted).min() else totals.max())
  expect picked.all(value => picked.count(v => v == value) <= values.count(v => v == value))
}

type Hundredths = Int where 0 <= it <= 400
type ManyHundredths = List<Hundredths> where it.size <= 7

test "agrees with trying every subset of large values" (values: ManyHundredths, limit: Hundredths) {
  var totals: List<Int> = [0]
  for value in values { totals = totals + totals.map(total => total + value) }

  sums = Sums(values.map(value => Int(value)), 3 * limit)
  for room in 0..=3 * limit {
    expect sums.largest_within(room) == totals.filter(total => total <= room).max()
    if totals.has(room) { expect sums.values_for(room).sum() == room }
  }
}
