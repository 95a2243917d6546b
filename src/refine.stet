// Improves a plan without making it longer: it asks for fewer credits, and gets more from the old
// ones.
import ./catalog { CourseId }
import ./effort { Effort }
import ./old_credits
import ./plan { Plan }
import ./problem { Problem }
import ./rules
import ./search { Goal, find_plan }

// A move that would leave its old requirement short may still work with other courses, so this
// plans afresh for each requirement that old credits might satisfy. One pass is enough, since each
// success only makes the later tries harder.
pub fn refined(problem: Problem, plan: Plan, effort: Effort) -> Plan {
  claim result.is_valid(problem)
  claim every move in old_credits.moves(problem, result.counted) {
    not move.is_harmless(problem, result.counted)
  }

  claim rules.leaves_nothing_to_reassign(problem, result.counted)

  var best = lightest(problem, plan, [], effort)
  for requirement in 0..problem.degree.requirements.size {
    satisfied = old_credits.satisfied(problem, best.counted)
    if satisfied.has(requirement) { continue }

    goal = Goal { term_count: best.terms.size, by_old_credits: satisfied + [requirement] }
    if find_plan(problem, goal, effort) is :found(found) {
      best = lightest(problem, found, goal.by_old_credits, effort)
    }
  }

  if not best.is_valid(problem) { panic("tidying a plan broke a rule") }
  best
}

// Asks for a plan with fewer credits until there's none. This matters less than the date, and the
// last search often has to give up, so it gets a share of the effort.
fn lightest(problem: Problem, plan: Plan, by_old_credits: [Int], effort: Effort) -> Plan {
  claim every move in old_credits.moves(problem, result.counted) {
    not move.is_harmless(problem, result.counted)
  }

  claim rules.leaves_nothing_to_reassign(problem, result.counted)

  var best = tidied(problem, plan)
  loop {
    goal = Goal {
      term_count: best.terms.size,
      by_old_credits: by_old_credits.list(),
      max_credits: problem.catalog.credits_of(best.courses()) - 0.01,
    }

    :found(lighter) = find_plan(problem, goal, Effort { left: effort.left / 4 }) else return best
    best = tidied(problem, lighter)
  }
}

// Reassigns completed courses, and drops the planned ones that then serve no purpose.
fn tidied(problem: Problem, plan: Plan) -> Plan {
  claim every move in old_credits.moves(problem, result.counted) {
    not move.is_harmless(problem, result.counted)
  }

  claim rules.leaves_nothing_to_reassign(problem, result.counted)

  var tidy = Plan { terms: plan.terms, counted: old_credits.reassigned(problem, plan.counted) }
  for _, id in reverse plan.courses() {
    if tidy.counted.any(ids => ids.has(id)) { continue }
    shorter = without(tidy, id)
    if shorter.is_valid(problem) { tidy = shorter }
  }

  tidy
}

fn without(plan: Plan, id: CourseId) -> Plan {
  var terms = plan.terms.map(ids => ids.filter(other => other != id))
  while terms.last() is some(last) and last.is_empty() { terms.pop() }
  Plan { terms, counted: plan.counted }
}
