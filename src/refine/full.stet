// Makes a plan full. A plan is full if no plan as short has completed courses satisfy the same
// requirements and another besides.
part of refine

// A plan as short has completed courses satisfy these requirements and another besides.
spec fn is_outdone(problem: Problem, term_count: Int, requirements: [Int]) -> Bool {
  any other: Plan {
    other.is_valid(problem)
      and other.terms.size <= term_count
      and satisfies_all(problem, other, requirements)
      and any index, ids in other.counted {
        not requirements.has(index) and rules.is_satisfied(problem, index, ids)
      }
  }
}

// A plan as short, in which completed courses satisfy one more requirement.
fn goal_to_satisfy(problem: Problem, plan: Plan, requirement: Int) -> Goal {
  claim result.term_count == plan.terms.size and result.max_credits is none
  claim result.only_counting is none
  claim result.by_old_credits.has(requirement) and every index in 0..plan.counted.size {
    if is_satisfied_in(problem, plan, index) { result.by_old_credits.has(index) }
  }

  claim every index in result.by_old_credits {
    index == requirement or rules.is_satisfied(problem, index, plan.counted[index])
  }

  satisfied = old_credits.satisfied(problem, plan.counted)
  Goal { term_count: plan.terms.size, by_old_credits: satisfied + [requirement] }
}

// The fuller plan that was found, or else the requirements whose searches gave up.
data Fuller { plan: Plan? = none, unsettled: List<Int> = [], cost: Effort = 0 }

// Looks for a plan as short in which completed courses satisfy any one more requirement.
fn find_fuller(problem: Problem, plan: Plan, effort: Effort) -> Fuller {
  claim if result.plan is some(found) { found.terms.size <= plan.terms.size }
  claim if result.plan is not none {
    every way: List<Int> {
      if satisfies_all(problem, plan, way) { is_outdone(problem, plan.terms.size, way) }
    }
  }

  claim if result.plan is none {
    every to, ids in plan.counted {
      if not rules.is_satisfied(problem, to, ids) and not result.unsettled.has(to) {
        find_plan(problem, goal_to_satisfy(problem, plan, to), effort) is :impossible
      }
    }
  }

  var unsettled = List<Int>(), cost = Effort(0)
  for to, ids in plan.counted {
    if old_credits.is_satisfied(problem, to, ids) { continue }
    goal = goal_to_satisfy(problem, plan, to)
    tried = attempt(problem, goal, effort)
    cost += tried.cost
    match tried.outcome {
      :found(found) => {
        check_satisfies(problem, found, goal.by_old_credits)
        return Fuller { plan: found, cost }
      }
      :impossible => {}
      :gave_up => unsettled.push(to)
    }
  }

  Fuller { unsettled, cost }
}

// A move that would leave its old requirement short may still work with other courses, so this
// plans afresh for each requirement that old credits might satisfy.
fn made_full(problem: Problem, first: Refined, effort: Effort) -> Refined {
  claim result.plan.terms.size <= first.plan.terms.size

  var best = copy first

  // Each plan that's found here satisfies one more requirement, so this ends.
  loop {
    fuller = find_fuller(problem, best.plan, effort)
    found = fuller.plan else {
      if not best.plan.is_valid(problem) { panic("tidying a plan broke a rule") }
      return Refined { ..best, unsettled: fuller.unsettled }
    }

    best = lightened_alike(problem, found, effort)
  }
}
