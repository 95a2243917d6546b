// What the student asks: a catalog, the degree that she wants, and where she stands now.
import ./catalog { Catalog, Course, CourseId, CreditTotal, Credits, Season }
import ./rules

// At least so many courses, and at least so many credits, from among some courses.
pub data Quota {
  among: List<CourseId>,
  min_courses: Size,
  min_credits: Credits,
  needs_all: Bool = false,  // The degree gives no amount, so it asks for each of the courses.
  tag: Text? = none,        // It takes any course with this tag that counts toward the requirement.
}

// "Three courses from this list, one of them advanced" has two quotas. A course that counts toward
// a requirement counts toward each of its quotas that lists it.
pub data Requirement { name: Text, eligible: List<CourseId>, quotas: List<Quota> }

pub fn Quota.is_met_by(self, courses: [CourseId], catalog: Catalog) -> Bool {
  claim result == rules.meets_quota(catalog, self, courses)

  listed = Set.of(@among)
  counting = courses.filter(id => listed.has(id))
  counting.size >= @min_courses and catalog.credits_of(counting) >= @min_credits
}

pub fn Requirement.is_met_by(self, courses: [CourseId], catalog: Catalog) -> Bool {
  claim result == every quota in @quotas { rules.meets_quota(catalog, quota, courses) }

  @quotas.all(quota => quota.is_met_by(courses, catalog))
}

// Whether counting the course toward this requirement leaves it free for another one.
pub fn may_share(course: Course, requirement: Requirement) -> Bool {
  course.also_counts_toward.has(requirement.name)
}

pub data Degree { name: Text, total_credits: Credits, requirements: List<Requirement> }

// One thing that she asks of her plan, beyond earning the degree.
pub type Choice =
  | taking(course: CourseId)
  | pinning(course: CourseId, term: Term)
  | avoiding(course: CourseId)
  | away(term: Term)

// The course that she has to pass because of this choice, if any.
pub fn Choice.wish(self) -> CourseId? {
  match self {
    :taking(id) | :pinning(id, _) => id
    :avoiding(_) | :away(_) => none
  }
}

pub data Student {
  completed: List<CourseId>,
  // How often her file lists each completed course that it has more than once.
  repeats: Map<CourseId, Int> = Map(),
  other_credits: Credits,  // These count only toward the degree's total.
  first_year: Int,
  first_season: Season,
  max_credits: List<Credits?>,  // For each season. It's none if she doesn't attend then.
  // For each of her first terms, a limit that replaces its season's, if it has one.
  dated_limits: List<Credits?> = [],
  choices: Set<Choice> = Set(),  // In the order that she's told about them.
  // For each course that's replaced, the completed one that her adviser has approved in its place.
  substitute_for: Map<CourseId, CourseId> = Map(),
}

// The courses that she has chosen to take, in any term or a pinned one.
pub fn Student.wishes(self) -> List<CourseId> { @choices.filter_map(choice => choice.wish()) }

pub fn Student.pins(self) -> Map<CourseId, Term> {
  var pins = Map<CourseId, Term>()
  for choice in @choices {
    if choice is :pinning(id, term) { pins[id] = term }
  }

  pins
}

pub data Problem { catalog: Catalog, degree: Degree, student: Student }

pub fn Problem.without(self, dropped: [Choice]) -> Problem {
  claim every choice: Choice {
    result.student.choices.has(choice) == (@student.choices.has(choice) and not dropped.has(choice))
  }

  claim identical(result, Problem {
    ..self,
    student: Student { ..@student, choices: result.student.choices },
  })

  choices = @student.choices.difference(Set.of(dropped))
  Problem { ..self, student: Student { ..@student, choices } }
}

// Terms are numbered from 0, her first term, and include those that she doesn't attend.
pub type Term = Int

pub fn Problem.season_of(self, term: Term) -> Season {
  (@student.first_season + term) % @catalog.seasons.size
}

pub fn Problem.limit_in(self, term: Term) -> Credits? {
  if @student.dated_limits.get(term) is some(some(limit)) { return limit }
  @student.max_credits[@season_of(term)]
}

pub fn Problem.attends(self, term: Term) -> Bool {
  @limit_in(term) is not none and not @student.choices.has(:away(term))
}

// From this term on, every year is like the last.
pub fn Problem.first_usual_term(self) -> Size {
  var first: Size = @student.dated_limits.size
  for choice in @student.choices {
    if choice is :pinning(_, term) | :away(term) { first = max(first, term + 1) }
  }

  first
}

// So many terms are enough to follow any plan of so many courses, at one a year once the years are
// alike.
pub fn Problem.time_enough(self, course_count: Size) -> Size {
  @first_usual_term() + course_count * @catalog.seasons.size
}

// The most that she may take in any one term of each season. It's none if she never attends then.
pub fn Problem.highest_limits(self) -> List<Credits?> {
  var highest = copy @student.max_credits
  for term, dated in @student.dated_limits {
    limit = dated else continue
    season = @season_of(term)
    highest[season] = max(limit, highest[season] else limit)
  }

  highest
}

pub fn Problem.year_of(self, term: Term) -> Int {
  @student.first_year + (@student.first_season + term) / @catalog.seasons.size
}

pub fn Problem.term_name(self, term: Term) -> Text {
  "{@catalog.seasons[@season_of(term)]} {@year_of(term)}"
}

pub fn Problem.earned_credits(self) -> CreditTotal {
  @catalog.credits_of(@student.completed) + @student.other_credits
}
