// Saves credits: it looks for a plan as short that has fewer new ones.
part of refine

fn new_credits(problem: Problem, plan: Plan) -> CreditTotal {
  claim result.units == rules.hundredths(problem.catalog, plan.terms.flatten())

  problem.catalog.credits_of(plan.courses())
}

// Asks for a plan as short with fewer credits.
fn find_lighter(problem: Problem, plan: Plan, by_old_credits: [Int], effort: Effort) -> Attempt {
  // It lets in every such plan, even one that saves just a hundredth of a credit.
  claim before attempt(_, asked, _) {
    asked.term_count == plan.terms.size
      and asked.by_old_credits == by_old_credits
      and asked.only_counting is none
      and asked.max_credits is some(limit)
      and limit.units == rules.hundredths(problem.catalog, plan.terms.flatten()) - 1
  }

  goal = Goal {
    term_count: plan.terms.size,
    by_old_credits: by_old_credits.list(),
    max_credits: new_credits(problem, plan) - 0.01,
  }

  attempt(problem, goal, effort.share_for_credits())
}

// A whole search found no plan that's as short and lighter, though it asked no more of her
// completed courses than to satisfy these requirements.
spec fn has_none_lighter(
  problem: Problem,
  plan: Plan,
  requirements: [Int],
  effort: Effort,
) -> Bool {
  any kept: List<Int> {
    (every index in kept { requirements.has(index) })
      and find_lighter(problem, plan, kept, effort).outcome is :impossible
  }
}

// Reassigns completed courses, and does without the planned ones that then serve no purpose.
fn tidied(problem: Problem, plan: Plan) -> Plan {
  claim result.terms.size <= plan.terms.size
  claim old_credits.has_no_move_left(problem, result.counted)

  counted = old_credits.reassigned(problem, plan.counted)
  Plan { terms: compacted(problem, Plan { terms: plan.terms, counted }).terms, counted }
}

// Asks for a plan with fewer credits until there's none, or the search gives up.
fn lightened(problem: Problem, plan: Plan, by_old_credits: [Int], effort: Effort) -> Refined {
  claim result.plan.terms.size <= plan.terms.size
  claim old_credits.has_no_move_left(problem, result.plan.counted)
  claim satisfies_all(problem, result.plan, by_old_credits)
  claim result.may_be_lighter
    or find_lighter(problem, result.plan, by_old_credits, effort).outcome is :impossible

  var best = tidied(problem, plan)
  loop {
    check_satisfies(problem, best, by_old_credits)
    match find_lighter(problem, best, by_old_credits, effort).outcome {
      :found(lighter) => best = tidied(problem, lighter)
      :impossible => return Refined { plan: best, may_be_lighter: false }
      :gave_up => return Refined { plan: best, may_be_lighter: true }
    }
  }
}

// Lightens a plan, and keeps satisfied each requirement that its completed courses satisfy.
fn lightened_alike(problem: Problem, plan: Plan, effort: Effort) -> Refined {
  lightened(problem, plan, old_credits.satisfied(problem, plan.counted), effort)
}
