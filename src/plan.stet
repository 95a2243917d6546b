// A plan, and the check that every plan has to pass. The check shares no code with the search.
import ./catalog { Course, CourseId, CreditTotal }
import ./problem { Choice, Problem, Term, may_share }
import ./rules

pub data Plan {
  terms: List<List<CourseId>>,    // She graduates at the end of the last one.
  counted: List<List<CourseId>>,  // The courses that count toward each requirement.
}

pub fn Plan.courses(self) -> List<CourseId> { @terms.flatten() }

// Whether the course counts toward any requirement.
pub fn Plan.counts(self, id: CourseId) -> Bool { @counted.any(ids => ids.has(id)) }

// The credits that she'll have when she graduates.
pub fn Plan.total_credits(self, problem: Problem) -> CreditTotal {
  claim result.units
    == rules.hundredths(problem.catalog, problem.student.completed + @terms.flatten())
      + problem.student.other_credits.units

  problem.earned_credits() + problem.catalog.credits_of(@courses())
}

fn has_no_repeats(ids: [CourseId]) -> Bool {
  claim if result { rules.are_distinct(ids) }

  var seen = Set<CourseId>()
  for id in ids {
    if seen.has(id) { return false }
    seen.add(id)
  }

  true
}

pub fn fits_term(problem: Problem, term: Term, courses: [CourseId]) -> Bool {
  claim result == rules.suits_term(problem, term, courses)

  season = problem.season_of(term)
  limit = problem.limit_in(term) else return courses.is_empty()
  problem.catalog.credits_of(courses) <= limit
    and courses.all(id => problem.catalog.courses[id].offered.has(season))
}

pub fn has_prerequisites(course: Course, passed: Set<CourseId>) -> Bool {
  course.prerequisites.all(alternatives => alternatives.any(id => passed.has(id)))
}

fn can_be_followed(problem: Problem, terms: [List<CourseId>]) -> Bool {
  claim if result {
    every term, ids in terms {
      rules.suits_term(problem, term, ids) and rules.follows_prerequisites(problem, terms, term)
    }
  }

  var passed = Set.of(problem.student.completed)
  for term, courses in terms {
    invariant every id: CourseId {
      if passed.has(id) { rules.is_passed_before(problem, terms, term, id) }
    }

    if not fits_term(problem, term, courses) { return false }
    if not courses.all(id => has_prerequisites(problem.catalog.courses[id], passed)) {
      return false
    }

    passed.extend(courses)
  }

  true
}

fn counts_nothing_twice(problem: Problem, counted: [List<CourseId>]) -> Bool {
  claim if result { rules.counts_twice_only_if_allowed(problem, counted) }

  var users = Map<CourseId, Int>()  // The requirement that uses up each course.
  for index, courses in counted {
    for at, id in courses {
      invariant every done in 0..index {
        every other in counted[done] {
          rules.catalog_allows_extra(problem, other, done) or users.get(other) == done
        }
      }

      invariant every other in courses[..at] {
        rules.catalog_allows_extra(problem, other, index) or users.get(other) == index
      }

      if may_share(problem.catalog.courses[id], problem.degree.requirements[index]) { continue }
      if users.has(id) { return false }
      users[id] = index
    }
  }

  true
}

fn meets_requirements(problem: Problem, counted: [List<CourseId>], taken: [CourseId]) -> Bool {
  claim if result {
    counted.size == problem.degree.requirements.size
      and every index, ids in counted { rules.fulfills(problem, index, ids, taken) }
  }

  if counted.size != problem.degree.requirements.size { return false }
  for index, requirement in problem.degree.requirements {
    courses = counted[index]
    if not has_no_repeats(courses) { return false }
    if not courses.all(id => taken.has(id) and requirement.eligible.has(id)) { return false }
    if not requirement.is_met_by(courses, problem.catalog) { return false }
  }

  true
}

// Whether she could follow the plan and graduate, if she had made no choices.
pub fn Plan.earns_degree(self, problem: Problem) -> Bool {
  spec all_courses = problem.student.completed + @terms.flatten()
  claim if result { rules.are_distinct(all_courses) }
  claim if result { rules.has_none_replaced(problem, all_courses) }
  claim if result {
    every term, ids in @terms {
      rules.suits_term(problem, term, ids) and rules.follows_prerequisites(problem, @terms, term)
    }
  }

  claim if result {
    every index in 0..problem.degree.requirements.size {
      rules.fulfills(problem, index, @counted[index], all_courses)
    }
  }

  claim if result { rules.counts_twice_only_if_allowed(problem, @counted) }
  claim if result {
    rules.hundredths(problem.catalog, all_courses) + problem.student.other_credits.units
      >= problem.degree.total_credits.units
  }

  claim if result { rules.earns_degree(problem, self) }

  taken = problem.student.completed + @courses()
  has_no_repeats(taken)
    and not taken.any(id => problem.student.substitute_for.has(id))
    and can_be_followed(problem, @terms)
    and meets_requirements(problem, @counted, taken)
    and counts_nothing_twice(problem, @counted)
    and @total_credits(problem) >= problem.degree.total_credits
}

pub fn Plan.keeps(self, problem: Problem, choice: Choice) -> Bool {
  claim result == rules.keeps(problem, self, choice)

  match choice {
    :taking(id) => problem.student.completed.has(id) or @terms.any(ids => ids.has(id))
    :pinning(id, term) => @terms.get(term) is some(ids) and ids.has(id)
    :avoiding(id) => not @terms.any(ids => ids.has(id))
    :away(term) => @terms.get(term)?.is_empty() else true
  }
}

pub fn Plan.is_valid(self, problem: Problem) -> Bool {
  claim if result {
    rules.earns_degree(problem, self) and rules.keeps_choices(problem, self)
  }

  @earns_degree(problem) and problem.student.choices.all(choice => @keeps(problem, choice))
}
