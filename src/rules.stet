// The rules that a plan has to keep, in the spec's own terms. These never run: `Plan.is_valid` is
// proved to accept only plans that keep them.
import ./catalog { Catalog, CourseId }
import ./problem { Problem, Term }

// The exact credits of some courses. An id that isn't in the catalog earns none.
pub spec fn hundredths(catalog: Catalog, ids: [CourseId]) -> Int {
  ids.sum(id => if catalog.courses.get(id) is some(course) { course.credits.units } else { 0 })
}

pub spec fn is_passed_before(
  problem: Problem,
  terms: [List<CourseId>],
  term: Term,
  id: CourseId,
) -> Bool {
  problem.student.completed.has(id) or any earlier in 0..term { terms[earlier].has(id) }
}

pub spec fn follows_prerequisites(problem: Problem, terms: [List<CourseId>], term: Term) -> Bool {
  every id in terms[term] {
    problem.catalog.courses.get(id) is some(course) and every choices in course.prerequisites {
      any other in choices { is_passed_before(problem, terms, term, other) }
    }
  }
}

// Each course is offered, she attends, and the load is within her limit.
pub spec fn suits_term(problem: Problem, term: Term, ids: [CourseId]) -> Bool {
  if problem.catalog.seasons.size == 0 { return false }
  season = (problem.student.first_season + term) % problem.catalog.seasons.size
  attendance = problem.student.max_credits.get(season) else return false
  limit = attendance else return ids.size == 0
  hundredths(problem.catalog, ids) <= limit.units and every id in ids {
    problem.catalog.courses.get(id) is some(course) and course.offered.has(season)
  }
}

pub spec fn catalog_allows_extra(problem: Problem, id: CourseId, requirement: Int) -> Bool {
  course = problem.catalog.courses.get(id) else return false
  named = problem.degree.requirements.get(requirement) else return false
  course.also_counts_toward.has(named.name)
}

pub spec fn counts_twice_only_if_allowed(problem: Problem, counted: [List<CourseId>]) -> Bool {
  every second in 0..counted.size {
    every first in 0..second {
      every id in counted[second] {
        if counted[first].has(id) {
          catalog_allows_extra(problem, id, first) or catalog_allows_extra(problem, id, second)
        }
      }
    }
  }
}

pub spec fn are_distinct(ids: [CourseId]) -> Bool {
  every second in 0..ids.size {
    every first in 0..second { ids[first] != ids[second] }
  }
}

// The courses are different ones that she takes, and there are enough for each quota.
pub spec fn fulfills(
  problem: Problem,
  requirement: Int,
  ids: [CourseId],
  taken: [CourseId],
) -> Bool {
  are_distinct(ids)
    and (every id in ids { taken.has(id) })
    and every quota in problem.degree.requirements[requirement].quotas {
      counting = ids.filter(id => quota.among.has(id))
      counting.size >= quota.min_courses
        and hundredths(problem.catalog, counting) >= quota.min_credits.units
    }
}
