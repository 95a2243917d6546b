// Improves a plan without making it longer: it asks for fewer credits, and gets more from the old
// ones.
import ./compact { compacted }
import ./effort { Effort }
import ./old_credits
import ./plan { Plan }
import ./problem { Problem }
import ./rules
import ./search { Goal, Outcome, find_plan }

pub data Refined {
  plan: Plan,
  // The requirements that completed courses might satisfy too, where the search for a plan that
  // allows it gave up.
  unsettled: List<Int>,
  may_be_lighter: Bool,  // The search for a plan with fewer credits than this one gave up.
}

// A plan as short, in which completed courses satisfy one more requirement.
fn goal_to_satisfy(problem: Problem, plan: Plan, requirement: Int) -> Goal {
  claim result.term_count == plan.terms.size and result.max_credits is none
  claim result.only_counting is none
  claim every index in result.by_old_credits {
    index == requirement or rules.is_satisfied(problem, index, plan.counted[index])
  }

  satisfied = old_credits.satisfied(problem, plan.counted)
  Goal { term_count: plan.terms.size, by_old_credits: satisfied + [requirement] }
}

// Asks for a plan as short with fewer credits. This matters less than the date, and often has to
// give up, so it gets a share of the effort.
fn find_lighter(problem: Problem, plan: Plan, by_old_credits: [Int], effort: Effort) -> Outcome {
  // It lets in every such plan, even one that saves just a hundredth of a credit.
  claim before find_plan(_, asked, _) {
    asked.term_count == plan.terms.size
      and asked.by_old_credits == by_old_credits
      and asked.only_counting is none
      and asked.max_credits is some(limit)
      and limit.units == rules.hundredths(problem.catalog, plan.terms.flatten()) - 1
  }

  goal = Goal {
    term_count: plan.terms.size,
    by_old_credits: by_old_credits.list(),
    max_credits: problem.catalog.credits_of(plan.courses()) - 0.01,
  }

  find_plan(problem, goal, Effort { left: effort.left / 4 })
}

// A move that would leave its old requirement short may still work with other courses, so this
// plans afresh for each requirement that old credits might satisfy.
pub fn refined(problem: Problem, plan: Plan, effort: Effort) -> Refined {
  claim result.plan.is_valid(problem)
  claim result.plan.terms.size <= plan.terms.size
  claim every move in old_credits.moves(problem, result.plan.counted) {
    not move.is_harmless(problem, result.plan.counted)
  }

  claim rules.leaves_nothing_to_reassign(problem, result.plan.counted)

  // Completed courses leave a requirement unsatisfied only if a whole search found no other way to
  // count them, or else she's told.
  claim every to, ids in result.plan.counted {
    if not rules.is_satisfied(problem, to, ids) and not result.unsettled.has(to) {
      find_plan(problem, goal_to_satisfy(problem, result.plan, to), effort) is :impossible
    }
  }

  // She's told that fewer credits may do, unless a whole search found no such plan. That search
  // asked no more of her completed courses than this plan does.
  claim result.may_be_lighter or any kept: List<Int> {
    satisfies_all(problem, result.plan, kept)
      and find_lighter(problem, result.plan, kept, effort) is :impossible
  }

  var best = lightest(problem, plan, [], effort)

  // Each plan that's found here satisfies one more requirement, so this ends.
  loop {
    match review(problem, best.plan, effort) {
      :better(found) =>
        best = lightest(problem, found, old_credits.satisfied(problem, found.counted), effort)
      :final(unsettled) => {
        if not best.plan.is_valid(problem) { panic("tidying a plan broke a rule") }
        return Refined { plan: best.plan, unsettled, may_be_lighter: best.may_be_lighter }
      }
    }
  }
}

type Review = better(Plan) | final(unsettled: List<Int>)

// Looks for a plan as short in which completed courses satisfy any one more requirement.
fn review(problem: Problem, plan: Plan, effort: Effort) -> Review {
  claim if result is :better(found) { found.terms.size <= plan.terms.size }
  claim if result is :final(unsettled) {
    every to, ids in plan.counted {
      if not rules.is_satisfied(problem, to, ids) and not unsettled.has(to) {
        find_plan(problem, goal_to_satisfy(problem, plan, to), effort) is :impossible
      }
    }
  }

  var unsettled = List<Int>()
  for to, ids in plan.counted {
    if old_credits.is_satisfied(problem, to, ids) { continue }
    match find_plan(problem, goal_to_satisfy(problem, plan, to), effort) {
      :found(found) => return :better(found)
      :impossible => {}
      :gave_up => unsettled.push(to)
    }
  }

  :final(unsettled)
}

data Lightest { plan: Plan, may_be_lighter: Bool }

spec fn satisfies_all(problem: Problem, plan: Plan, requirements: [Int]) -> Bool {
  every index in requirements {
    plan.counted.get(index) is some(ids) and rules.is_satisfied(problem, index, ids)
  }
}

// Asks for a plan with fewer credits until there's none, or the search gives up.
fn lightest(problem: Problem, plan: Plan, by_old_credits: [Int], effort: Effort) -> Lightest {
  claim result.plan.terms.size <= plan.terms.size
  claim every move in old_credits.moves(problem, result.plan.counted) {
    not move.is_harmless(problem, result.plan.counted)
  }

  claim rules.leaves_nothing_to_reassign(problem, result.plan.counted)
  claim satisfies_all(problem, result.plan, by_old_credits)
  claim result.may_be_lighter
    or find_lighter(problem, result.plan, by_old_credits, effort) is :impossible

  var best = tidied(problem, plan)
  loop {
    if not by_old_credits.all(
      index => old_credits.is_satisfied(problem, index, best.counted[index])
    ) {
      panic("saving credits lost a requirement that completed courses satisfied")
    }

    match find_lighter(problem, best, by_old_credits, effort) {
      :found(lighter) => best = tidied(problem, lighter)
      :impossible => return Lightest { plan: best, may_be_lighter: false }
      :gave_up => return Lightest { plan: best, may_be_lighter: true }
    }
  }
}

// Reassigns completed courses, and does without the planned ones that then serve no purpose.
fn tidied(problem: Problem, plan: Plan) -> Plan {
  claim result.terms.size <= plan.terms.size
  claim every move in old_credits.moves(problem, result.counted) {
    not move.is_harmless(problem, result.counted)
  }

  claim rules.leaves_nothing_to_reassign(problem, result.counted)

  counted = old_credits.reassigned(problem, plan.counted)
  Plan { terms: compacted(problem, Plan { terms: plan.terms, counted }).terms, counted }
}
