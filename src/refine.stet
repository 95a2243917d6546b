// Improves a plan without making it longer: it asks for fewer credits, and gets more from the old
// ones.
part refine/lighter, refine/full, refine/rivals

import ./catalog { CreditTotal }
import ./compact { compacted }
import ./effort { Effort }
import ./old_credits
import ./plan { Plan }
import ./problem { Problem }
import ./rules { is_satisfied_in, satisfies_all }
import ./search { Attempt, Goal, Outcome, attempt, find_plan }

// A plan, and the doubts that were left by the searches to improve it.
pub data Refined {
  plan: Plan,
  // The requirements that completed courses might satisfy too, where the search for a plan that
  // allows it gave up.
  unsettled: List<Int> = [],
  may_be_lighter: Bool = false,  // The search for a plan with fewer credits than this one gave up.
}

fn check_satisfies(problem: Problem, plan: Plan, requirements: [Int]) {
  claim satisfies_all(problem, plan, requirements)

  if not requirements.all(index => old_credits.is_satisfied(problem, index, plan.counted[index])) {
    panic("a plan lost a requirement that completed courses had to satisfy")
  }
}

// Of the full plans, this looks for one with the fewest new credits.
pub fn refined(problem: Problem, plan: Plan, effort: Effort) -> Refined {
  claim result.plan.is_valid(problem)
  claim result.plan.terms.size <= plan.terms.size
  claim old_credits.has_no_move_left(problem, result.plan.counted)

  // Completed courses leave a requirement unsatisfied only if a whole search found no other way to
  // count them, or else she's told.
  claim every to, ids in result.plan.counted {
    if not rules.is_satisfied(problem, to, ids) and not result.unsettled.has(to) {
      find_plan(problem, goal_to_satisfy(problem, result.plan, to), effort) is :impossible
    }
  }

  // She's told that fewer credits may do, unless a whole search found no such plan. That search
  // asked no more of her completed courses than this plan does.
  claim result.may_be_lighter or any kept: List<Int> {
    satisfies_all(problem, result.plan, kept)
      and find_lighter(problem, result.plan, kept, effort).outcome is :impossible
  }

  // The same goes for each other way to be full.
  claim result.may_be_lighter
    or any other: Plan { rules_out_rivals(problem, result.plan, other, effort) }

  first = lightened(problem, plan, [], effort)
  var best = made_full(problem, first, effort)

  // There can be very many ways to be full, so the searches among them share one allowance too.
  var shared_effort = effort
  loop {
    invariant best.plan.terms.size <= first.plan.terms.size

    if best.may_be_lighter { return best }

    // The first search let in every plan, full or not.
    if not first.may_be_lighter
        and new_credits(problem, best.plan) <= new_credits(problem, first.plan) {
      prove find_lighter(problem, first.plan, [], effort).outcome is :impossible
      prove every way: List<Int> { has_none_lighter(problem, first.plan, way, effort) }
      prove rules_out_rivals(problem, best.plan, first.plan, effort)
      return best
    }

    match find_rival(problem, best.plan, effort, edit shared_effort) {
      :found(rival) => best = made_full(problem, lightened_alike(problem, rival, effort), effort)
      :impossible => return best
      :gave_up => return Refined { ..best, may_be_lighter: true }
    }
  }
}
