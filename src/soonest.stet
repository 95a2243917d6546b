// Finds the fewest terms in which she can finish.
import ./catalog { Course }
import ./effort { Effort }
import ./outlook { Reach }
import ./plan { Plan }
import ./problem { Problem, Term }
import ./search { Goal, Outcome, find_plan }

// No plan has fewer than `min_terms` terms. This one has more only if a search gave up.
pub data Soonest { plan: Plan, min_terms: Size }

pub type NoPlan = impossible | gave_up

fn fits_usual_year(problem: Problem, course: Course) -> Bool {
  course.offered.any(
    season => problem.student.max_credits[season] is some(limit) and course.credits <= limit
  )
}

// Given time, she can take every patient course. So a plan exists exactly if there'd be one with
// those completed, and only the pressing ones need terms.
pub fn with_unlimited_time(problem: Problem, effort: Effort) -> Outcome {
  Reach { patient, pressing } = Reach(problem)
  var finished = copy problem
  finished.student.completed.append(patient)

  // A course that's out of reach has to stay so, though its prerequisites now seem to be in time.
  is_pressing = Set.of(pressing)
  for id in 0..problem.catalog.courses.size {
    if not is_pressing.has(id) { finished.catalog.courses[id].offered.clear() }
  }

  late_count = pressing.count(id => fits_usual_year(problem, problem.catalog.courses[id]))
  find_plan(finished, Goal { term_count: problem.time_enough(late_count) }, effort)
}

spec fn sits_out(problem: Problem, from: Term, to: Term) -> Bool {
  every term in from..to { not problem.attends(term) }
}

// Of the plans shorter than `min_terms`, the longest could have this many terms.
spec fn is_next_sooner(problem: Problem, term_count: Int, min_terms: Int) -> Bool {
  (term_count == 0 or problem.attends(term_count - 1))
    and sits_out(problem, term_count, min_terms - 1)
}

// The caller may have searched already for a plan with fewer than `floor` terms.
pub fn find_soonest(problem: Problem, floor: Size, effort: Effort) -> Soonest {
  claim if succeeds { result.plan.is_valid(problem) }

  // A search that gave up is never taken to show that there's no plan, or none that's sooner.
  claim if fails NoPlan.impossible { with_unlimited_time(problem, effort) is :impossible }
  claim if succeeds { result.min_terms <= result.plan.terms.size }
  claim if succeeds {
    every term_count in floor..result.min_terms {
      if is_next_sooner(problem, term_count, result.min_terms) {
        find_plan(problem, Goal { term_count }, effort) is :impossible
      }
    }
  }

  first = first_plan(problem, floor, effort)
  shortened(problem, first.plan, floor, effort, first.given_up)
}

// Sharing the courses out between the requirements can be the hard part, and more terms don't help
// with that. So if the search gives up, this makes a quick try with a way that's known to work.
fn find_within(problem: Problem, term_count: Size, known: Plan, effort: Effort) -> Outcome {
  outcome = find_plan(problem, Goal { term_count }, effort)
  if outcome is not :gave_up { return outcome }
  alike = Goal { term_count, only_counting: known.counted }
  if find_plan(problem, alike, effort.share_for_second_try()) is :found(plan) {
    return :found(plan)
  }

  :gave_up
}

// Asks for a plan with fewer terms until there's none. It doesn't ask again for the numbers of
// terms that have been `given_up` on.
pub fn shortened(
  problem: Problem,
  first: Plan,
  floor: Size,
  effort: Effort,
  given_up: [Size] = [],
) -> Soonest {
  claim if first.is_valid(problem) { result.plan.is_valid(problem) }
  claim result.min_terms <= result.plan.terms.size <= first.terms.size
  claim every term_count in floor..result.min_terms {
    if is_next_sooner(problem, term_count, result.min_terms) {
      find_plan(problem, Goal { term_count }, effort) is :impossible
    }
  }

  var best = copy first
  var min_terms = best.terms.size, term_count = best.terms.size
  while term_count > floor {
    invariant term_count <= min_terms <= best.terms.size

    // The counts that have been skipped since the last search all end in terms that she sits out.
    invariant sits_out(problem, term_count - 1, min_terms - 1)

    term_count -= 1

    // A plan never ends with a term that she sits out.
    if term_count > 0 and not problem.attends(term_count - 1) { continue }
    outcome: Outcome = if given_up.has(term_count) {
      :gave_up
    } else {
      find_within(problem, term_count, best, effort)
    }

    match outcome {
      :found(plan) => {
        term_count = plan.terms.size
        best = plan
      }
      :impossible => break
      :gave_up => {}
    }

    min_terms = term_count
  }

  Soonest { plan: best, min_terms }
}

// As many terms, less those at the end that she sits out.
fn up_to_last_attended(problem: Problem, term_count: Size) -> Size {
  var count = term_count
  while count > 0 and not problem.attends(count - 1) { count -= 1 }
  count
}

data FirstPlan { plan: Plan, given_up: List<Size> }

// Allows more and more terms until a plan turns up.
fn first_plan(problem: Problem, floor: Size, effort: Effort) -> FirstPlan {
  claim if succeeds { result.plan.is_valid(problem) }
  claim if fails NoPlan.impossible { with_unlimited_time(problem, effort) is :impossible }

  some_day = match with_unlimited_time(problem, effort) {
    :found(plan) => plan
    :impossible => fail NoPlan.impossible
    :gave_up => fail NoPlan.gave_up
  }

  enough = problem.time_enough(problem.catalog.courses.size)
  var extra = 0, given_up = List<Size>()
  loop {
    term_count = up_to_last_attended(problem, floor + extra)
    if term_count >= floor and not given_up.has(term_count) {
      match find_within(problem, term_count, some_day, effort) {
        :found(plan) => return FirstPlan { plan, given_up }
        :impossible => if extra >= enough { panic("a plan exists, and has time enough") }
        :gave_up => given_up.push(term_count)
      }
    }

    if extra >= enough { fail NoPlan.gave_up }
    extra = 2 * extra + 1
  }
}
