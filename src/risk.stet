// Finds the courses where one failure would postpone graduation, by planning afresh after each.
import parallel
import ./catalog { CourseId }
import ./effort { Effort }
import ./plan { Plan }
import ./problem { Choice, Problem, Student, Term }
import ./rules
import ./search { Goal, allowance, attempt, find_plan }
import ./soonest { find_soonest, with_unlimited_time }

pub data Risk {
  course: CourseId,
  term: Term,
  is_certain: Bool,  // This is false if the search for a way to stay on time gave up.
  finish: Finish,
}

// The term in which she'd graduate after the failure.
pub type Finish = exactly(Term) | at_latest(Term) | unknown | no_way

// A course is safe only if a plan was found that makes up for it in time.
type Verdict = safe(recovery: Plan) | risky(Risk)

// After a failure, no pin keeps its term.
fn unpinned(choice: Choice) -> Choice {
  if choice is :pinning(id, _) { :taking(id) } else { choice }
}

// What's left of a choice after a failure, with terms counted from `next`.
fn carried_over(choice: Choice, next: Term) -> Choice? {
  :away(term) = choice else return unpinned(choice)
  if term >= next { :away(term - next) } else { none }
}

spec fn still_stands(problem: Problem, failed_in: Term, choice: Choice) -> Bool {
  any made in problem.student.choices {
    match made {
      :taking(id) | :pinning(id, _) => choice is :taking(same) and same == id
      :avoiding(id) => choice is :avoiding(same) and same == id
      :away(term) => choice is :away(later) and failed_in + 1 + later == term
    }
  }
}

// Where she stands when a term ends in which she failed one course, having passed all the others.
fn after_failing(problem: Problem, plan: Plan, term: Size, failed: CourseId) -> Problem {
  claim every id: CourseId {
    result.student.completed.has(id)
      == (problem.student.completed.has(id)
        or (id != failed and any done in 0..=term { plan.terms[done].has(id) }))
  }

  // Her new first term is the one after the failure, and nothing else has changed.
  claim every later: Size {
    result.season_of(later) == problem.season_of(term + 1 + later)
      and result.limit_in(later) == problem.limit_in(term + 1 + later)
  }

  // The search for a recovery is held to no choice but those that still stand.
  claim every choice in result.student.choices { still_stands(problem, term, choice) }

  claim result.catalog == problem.catalog and result.degree == problem.degree
  claim result.student.max_credits == problem.student.max_credits
    and result.student.other_credits == problem.student.other_credits
    and result.student.substitute_for == problem.student.substitute_for

  passed = plan.terms[..term + 1].flatten().filter(id => id != failed)
  dated_limits = problem.student.dated_limits
  student = Student {
    ..problem.student,
    completed: problem.student.completed + passed,
    first_year: problem.year_of(term + 1),
    first_season: problem.season_of(term + 1),
    dated_limits: dated_limits[min(term + 1, dated_limits.size)..].list(),
    choices: Set.of(problem.student.choices.filter_map(choice => carried_over(choice, term + 1))),
  }

  Problem { ..problem, student }
}

// Joins a recovery to the terms up to the failure, and checks the whole from her real first term.
fn check_recovery(problem: Problem, plan: Plan, term: Size, failed: CourseId, recovery: Plan) {
  claim rules.can_recover(problem, plan, term, failed, term + 1 + recovery.terms.size)

  history = plan.terms[..term + 1].map(ids => ids.filter(id => id != failed))
  whole = Plan { terms: history + recovery.terms, counted: recovery.counted }
  if not whole.earns_degree(problem) { panic("a recovery doesn't follow on from the failure") }
  if not problem.student.choices.all(choice => whole.keeps(problem, unpinned(choice))) {
    panic("a recovery breaks one of her choices")
  }
}

// The date after the failure, if it gives one, is later than the plan's and can be met.
pub spec fn has_feasible_date(problem: Problem, plan: Plan, risk: Risk) -> Bool {
  match risk.finish {
    :exactly(last) | :at_latest(last) =>
      last >= plan.terms.size and rules.can_recover(problem, plan, risk.term, risk.course, last + 1)
    :unknown | :no_way => true
  }
}

// A search that gave up is never taken to show that she can't stay on time, or can't graduate.
pub spec fn is_certain_with_reason(
  problem: Problem,
  plan: Plan,
  risk: Risk,
  effort: Effort,
) -> Bool {
  if not risk.is_certain { return risk.finish is not :no_way }
  if not 0 <= risk.term < plan.terms.size { return false }
  setback = after_failing(problem, plan, risk.term, risk.course)
  if risk.finish is :no_way { return with_unlimited_time(setback, effort) is :impossible }
  on_time = Goal { term_count: plan.terms.size - risk.term - 1 }
  find_plan(setback, on_time, effort) is :impossible
}

fn judge(problem: Problem, plan: Plan, term: Size, course: CourseId, effort: Effort) -> Verdict {
  claim if result is :safe(recovery) {
    recovery.is_valid(after_failing(problem, plan, term, course))
      and term + 1 + recovery.terms.size <= plan.terms.size
  }

  claim match result {
    :safe(_) => rules.can_recover(problem, plan, term, course, plan.terms.size)
    :risky(risk) =>
      risk.course == course and risk.term == term and has_feasible_date(problem, plan, risk)
  }

  claim if result is :risky(risk) { is_certain_with_reason(problem, plan, risk, effort) }
  claim before attempt(_, goal, given) { given == allowance(goal, effort) }

  setback = after_failing(problem, plan, term, course)
  terms_left = plan.terms.size - term - 1
  is_certain = match find_plan(setback, Goal { term_count: terms_left }, effort) {
    :found(recovery) => {
      check_recovery(problem, plan, term, course, recovery)
      return :safe(recovery)
    }
    :impossible => true
    :gave_up => false
  }

  later = find_soonest(setback, terms_left + 1, effort) catch reason {
    return :risky(match reason {
      :impossible => Risk { course, term, is_certain: true, finish: :no_way }
      :gave_up => Risk { course, term, is_certain, finish: :unknown }
    })
  }

  check_recovery(problem, plan, term, course, later.plan)
  term_count = later.plan.terms.size
  if term_count <= terms_left { return :safe(later.plan) }
  last = term + term_count
  finish: Finish = if later.min_terms == term_count { :exactly(last) } else { :at_latest(last) }
  :risky(Risk { course, term, is_certain, finish })
}

// She can fail the course and still graduate on time, or else it's flagged.
pub spec fn is_safe_or_flagged(
  problem: Problem,
  plan: Plan,
  risks: [Risk],
  term: Term,
  id: CourseId,
) -> Bool {
  rules.can_recover(problem, plan, term, id, plan.terms.size)
    or any risk in risks { risk.course == id and risk.term == term }
}

pub spec fn misses_no_risk(problem: Problem, plan: Plan, risks: [Risk]) -> Bool {
  every term, ids in plan.terms {
    every id in ids { is_safe_or_flagged(problem, plan, risks, term, id) }
  }
}

pub fn find_risks(problem: Problem, plan: Plan, effort: Effort) -> List<Risk> {
  claim misses_no_risk(problem, plan, result)
  claim every risk in result { has_feasible_date(problem, plan, risk) }
  claim every risk in result { is_certain_with_reason(problem, plan, risk, effort) }

  // Each flag is judged with all of the effort. A claim about calls can't see into a parallel loop.
  claim every risk in result {
    0 <= risk.term < plan.terms.size
      and judge(problem, plan, risk.term, risk.course, effort) == :risky(risk)
  }

  // A half-time student has many courses whose searches may give up, and none needs another's
  // answer.
  verdicts = parallel.filled_by(plan.terms.size, term => {
    parallel.map(plan.terms[term].sorted(), course => judge(problem, plan, term, course, effort))
  })

  var risks = List<Risk>()
  for term, courses in plan.terms {
    in_order = courses.sorted()
    for at in 0..in_order.size {
      invariant every done in 0..term {
        every id in plan.terms[done] { is_safe_or_flagged(problem, plan, risks, done, id) }
      }

      invariant every id in in_order[..at] { is_safe_or_flagged(problem, plan, risks, term, id) }

      if verdicts[term][at] is :risky(risk) { risks.push(risk) }
    }
  }

  risks
}
