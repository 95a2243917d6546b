// The college's courses and its calendar.
import ./rules

// The limit is far above any degree's total. It keeps sums from overflowing.
pub type Credits = CreditTotal where 0 <= it <= 10_000
pub type CreditTotal = Decimal(2)

// A position in `Catalog.courses`.
pub type CourseId = Int

// A position in `Catalog.seasons`.
pub type Season = Size

pub data Course {
  code: Text,
  title: Text,
  credits: Credits,
  offered: List<Season>,
  // She needs one course from each of these lists of alternatives.
  prerequisites: List<List<CourseId>>,
  tags: List<Text>,
  // The names of the requirements that it may count toward on top of one other.
  also_counts_toward: List<Text>,
}

pub data Catalog {
  seasons: List<Text>,  // The terms of one calendar year, in order.
  courses: List<Course>,
}

pub fn Catalog.credits_of(self, ids: [CourseId]) -> CreditTotal {
  claim result.units == rules.hundredths(self, ids)

  ids.sum(id => CreditTotal(@courses[id].credits))
}
