// The rules that a plan has to keep, in the spec's own terms. These never run, and call none of
// the program's code. `Plan.is_valid` is proved to accept only plans that keep `earns_degree` and
// `keeps_choices`.
import ./catalog { Catalog, CourseId, Credits }
import ./plan { Plan }
import ./problem { Choice, Problem, Quota, Term }

// The exact credits of some courses. An id that isn't in the catalog earns none.
pub spec fn hundredths(catalog: Catalog, ids: [CourseId]) -> Int {
  ids.sum(id => if catalog.courses.get(id) is some(course) { course.credits.units } else { 0 })
}

pub spec fn is_passed_before(
  problem: Problem,
  terms: [List<CourseId>],
  term: Term,
  id: CourseId,
) -> Bool {
  problem.student.completed.has(id) or any earlier in 0..term { terms[earlier].has(id) }
}

pub spec fn follows_prerequisites(problem: Problem, terms: [List<CourseId>], term: Term) -> Bool {
  every id in terms[term] {
    problem.catalog.courses.get(id) is some(course) and every alternatives in course.prerequisites {
      any other in alternatives { is_passed_before(problem, terms, term, other) }
    }
  }
}

pub spec fn are_offered_within(
  catalog: Catalog,
  season: Int,
  limit: Credits,
  ids: [CourseId],
) -> Bool {
  hundredths(catalog, ids) <= limit.units and every id in ids {
    catalog.courses.get(id) is some(course) and course.offered.has(season)
  }
}

// Each course is offered, she attends, and the load is within her limit for that very term.
pub spec fn suits_term(problem: Problem, term: Term, ids: [CourseId]) -> Bool {
  if problem.catalog.seasons.size == 0 { return false }
  season = (problem.student.first_season + term) % problem.catalog.seasons.size
  if problem.student.dated_limits.get(term) is some(some(dated)) {
    return are_offered_within(problem.catalog, season, dated, ids)
  }

  attendance = problem.student.max_credits.get(season) else return false
  limit = attendance else return ids.size == 0
  are_offered_within(problem.catalog, season, limit, ids)
}

pub spec fn catalog_allows_extra(problem: Problem, id: CourseId, requirement: Int) -> Bool {
  course = problem.catalog.courses.get(id) else return false
  named = problem.degree.requirements.get(requirement) else return false
  course.also_counts_toward.has(named.name)
}

pub spec fn counts_twice_only_if_allowed(problem: Problem, counted: [List<CourseId>]) -> Bool {
  every second in 0..counted.size {
    every first in 0..second {
      every id in counted[second] {
        if counted[first].has(id) {
          catalog_allows_extra(problem, id, first) or catalog_allows_extra(problem, id, second)
        }
      }
    }
  }
}

pub spec fn are_distinct(ids: [CourseId]) -> Bool {
  every second in 0..ids.size {
    every first in 0..second { ids[first] != ids[second] }
  }
}

pub spec fn meets_quota(catalog: Catalog, quota: Quota, ids: [CourseId]) -> Bool {
  counting = ids.filter(id => quota.among.has(id))
  counting.size >= quota.min_courses and hundredths(catalog, counting) >= quota.min_credits.units
}

pub spec fn meets(problem: Problem, requirement: Int, ids: [CourseId]) -> Bool {
  named = problem.degree.requirements.get(requirement) else return false
  every quota in named.quotas { meets_quota(problem.catalog, quota, ids) }
}

// The courses are different ones that she takes, and there are enough for each quota.
pub spec fn fulfills(
  problem: Problem,
  requirement: Int,
  ids: [CourseId],
  taken: [CourseId],
) -> Bool {
  are_distinct(ids) and (every id in ids { taken.has(id) }) and meets(problem, requirement, ids)
}

// She can't have credit for both a substitute and the course that it replaces.
pub spec fn has_none_replaced(problem: Problem, taken: [CourseId]) -> Bool {
  every id in taken { not problem.student.substitute_for.has(id) }
}

// She can follow the plan, and then she graduates.
pub spec fn earns_degree(problem: Problem, plan: Plan) -> Bool {
  taken = problem.student.completed + plan.terms.flatten()
  are_distinct(taken)
    and has_none_replaced(problem, taken)
    and (every term, ids in plan.terms {
      suits_term(problem, term, ids) and follows_prerequisites(problem, plan.terms, term)
    })
    and plan.counted.size == problem.degree.requirements.size
    and (every index, ids in plan.counted { fulfills(problem, index, ids, taken) })
    and counts_twice_only_if_allowed(problem, plan.counted)
    and hundredths(problem.catalog, taken) + problem.student.other_credits.units
      >= problem.degree.total_credits.units
}

// She passes the course at some time.
pub spec fn passes(problem: Problem, plan: Plan, id: CourseId) -> Bool {
  is_passed_before(problem, plan.terms, plan.terms.size, id)
}

pub spec fn keeps(problem: Problem, plan: Plan, choice: Choice) -> Bool {
  match choice {
    :taking(id) => passes(problem, plan, id)
    :pinning(id, term) => plan.terms.get(term) is some(ids) and ids.has(id)
    :avoiding(id) => every ids in plan.terms { not ids.has(id) }
    :away(term) => if plan.terms.get(term) is some(ids) { ids.size == 0 }
  }
}

pub spec fn keeps_choices(problem: Problem, plan: Plan) -> Bool {
  every choice in problem.student.choices { keeps(problem, plan, choice) }
}

pub spec fn finishes_without(problem: Problem, plan: Plan, dropped: [Choice]) -> Bool {
  earns_degree(problem, plan) and every choice in problem.student.choices {
    dropped.has(choice) or keeps(problem, plan, choice)
  }
}

// Up to the end of the term, she has passed just what the plan lists, apart from the failed course.
pub spec fn starts_with_failure(other: Plan, plan: Plan, term: Term, failed: CourseId) -> Bool {
  0 <= term < min(plan.terms.size, other.terms.size) and every done in 0..=term {
    other.terms[done] == plan.terms[done].filter(id => id != failed)
  }
}

// She still has to pass a pinned course, but in any term.
pub spec fn keeps_after_failure(problem: Problem, plan: Plan, choice: Choice) -> Bool {
  if choice is :pinning(id, _) { passes(problem, plan, id) } else { keeps(problem, plan, choice) }
}

// She can fail the course in that term, and still graduate within `term_count` terms in all.
pub spec fn can_recover(
  problem: Problem,
  plan: Plan,
  term: Term,
  failed: CourseId,
  term_count: Int,
) -> Bool {
  any other: Plan {
    earns_degree(problem, other)
      and (every choice in problem.student.choices { keeps_after_failure(problem, other, choice) })
      and starts_with_failure(other, plan, term, failed)
      and other.terms.size <= term_count
  }
}

// She can graduate within so many terms, and keep each of her choices that isn't dropped.
pub spec fn can_finish_without(problem: Problem, dropped: [Choice], term_count: Int) -> Bool {
  any other: Plan {
    finishes_without(problem, other, dropped) and other.terms.size <= term_count
  }
}

// The completed ones among these courses meet the requirement by themselves.
pub spec fn is_satisfied(problem: Problem, requirement: Int, ids: [CourseId]) -> Bool {
  meets(problem, requirement, ids.filter(id => problem.student.completed.has(id)))
}

pub spec fn is_satisfied_in(problem: Problem, plan: Plan, index: Int) -> Bool {
  plan.counted.get(index) is some(ids) and is_satisfied(problem, index, ids)
}

pub spec fn satisfies_all(problem: Problem, plan: Plan, requirements: [Int]) -> Bool {
  every index in requirements { is_satisfied_in(problem, plan, index) }
}

// What's left of the courses that count toward `other`, once `id` is reassigned to `to`.
pub spec fn left_after(
  problem: Problem,
  id: CourseId,
  to: Int,
  other: Int,
  ids: [CourseId],
) -> [CourseId] {
  if catalog_allows_extra(problem, id, to) or catalog_allows_extra(problem, id, other) {
    return ids
  }

  ids.filter(each_id => each_id != id)
}

// Reassigning this completed course would alone satisfy `to`, and leave satisfied all that are.
pub spec fn would_satisfy_another(
  problem: Problem,
  counted: [List<CourseId>],
  id: CourseId,
  to: Int,
) -> Bool {
  requirement = problem.degree.requirements.get(to) else return false
  ids = counted.get(to) else return false
  problem.student.completed.has(id)
    and requirement.eligible.has(id)
    and not ids.has(id)
    and not is_satisfied(problem, to, ids)
    and is_satisfied(problem, to, ids + [id])
    and every other, others in counted {
      if is_satisfied(problem, other, others) {
        is_satisfied(problem, other, left_after(problem, id, to, other, others))
      }
    }
}

// With the courses that are planned, some requirement would fall short after the reassignment.
pub spec fn would_break_one(
  problem: Problem,
  counted: [List<CourseId>],
  id: CourseId,
  to: Int,
) -> Bool {
  any other in 0..counted.size {
    left = left_after(problem, id, to, other, counted[other])
    counted[other].has(id) and not left.has(id) and not meets(problem, other, left)
  }
}

// "A completed course is reassigned whenever that alone would satisfy another requirement without
// breaking one."
pub spec fn leaves_nothing_to_reassign(problem: Problem, counted: [List<CourseId>]) -> Bool {
  every to in 0..counted.size {
    every id in problem.student.completed {
      if would_satisfy_another(problem, counted, id, to) {
        would_break_one(problem, counted, id, to)
      }
    }
  }
}
