// A plan, and the check that every plan has to pass. The check shares no code with the search.
import ./catalog { Course, CourseId, CreditTotal }
import ./problem { Problem, Term, may_share }

pub data Plan {
  terms: List<List<CourseId>>,    // She graduates at the end of the last one.
  counted: List<List<CourseId>>,  // The courses that count toward each requirement.
}

pub fn Plan.courses(self) -> List<CourseId> { @terms.flatten() }

pub fn Plan.term_of(self, id: CourseId) -> Term {
  @terms.find_where(courses => courses.has(id)) else panic("the course is in the plan")
}

// The credits that she'll have when she graduates.
pub fn Plan.total_credits(self, problem: Problem) -> CreditTotal {
  problem.earned_credits() + problem.catalog.credits_of(@courses())
}

fn has_no_repeats(ids: [CourseId]) -> Bool {
  var seen = Set<CourseId>()
  for id in ids {
    if seen.has(id) { return false }
    seen.add(id)
  }

  true
}

fn fits_term(problem: Problem, term: Term, courses: [CourseId]) -> Bool {
  season = problem.season_of(term)
  limit = problem.student.max_credits[season] else return courses.is_empty()
  problem.catalog.credits_of(courses) <= limit
    and courses.all(id => problem.catalog.courses[id].offered.has(season))
}

fn has_prerequisites(course: Course, passed: Set<CourseId>) -> Bool {
  course.prerequisites.all(choices => choices.any(id => passed.has(id)))
}

fn can_be_followed(problem: Problem, terms: [List<CourseId>]) -> Bool {
  var passed = Set.of(problem.student.completed)
  for term, courses in terms {
    if not fits_term(problem, term, courses) { return false }
    if not courses.all(id => has_prerequisites(problem.catalog.courses[id], passed)) {
      return false
    }

    passed.extend(courses)
  }

  true
}

fn counts_nothing_twice(problem: Problem, counted: [List<CourseId>]) -> Bool {
  var used_up = Set<CourseId>()
  for index, courses in counted {
    for id in courses {
      if may_share(problem.catalog.courses[id], problem.degree.requirements[index]) { continue }
      if used_up.has(id) { return false }
      used_up.add(id)
    }
  }

  true
}

fn meets_requirements(problem: Problem, counted: [List<CourseId>], taken: [CourseId]) -> Bool {
  if counted.size != problem.degree.requirements.size { return false }
  for index, requirement in problem.degree.requirements {
    courses = counted[index]
    if not has_no_repeats(courses) { return false }
    if not courses.all(id => taken.has(id) and requirement.eligible.has(id)) { return false }
    if not requirement.is_met_by(courses, problem.catalog) { return false }
  }

  true
}

pub fn Plan.is_valid(self, problem: Problem) -> Bool {
  taken = problem.student.completed + @courses()
  has_no_repeats(taken)
    and can_be_followed(problem, @terms)
    and meets_requirements(problem, @counted, taken)
    and counts_nothing_twice(problem, @counted)
    and @total_credits(problem) >= problem.degree.total_credits
}
