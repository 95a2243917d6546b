// Improves a plan without making it longer: it asks for fewer credits, and gets more from the old
// ones.
import ./catalog { CreditTotal }
import ./compact { compacted }
import ./effort { Effort }
import ./old_credits
import ./plan { Plan }
import ./problem { Problem }
import ./rules
import ./search { Attempt, Goal, Outcome, attempt, find_plan }

pub data Refined {
  plan: Plan,
  // The requirements that completed courses might satisfy too, where the search for a plan that
  // allows it gave up.
  unsettled: List<Int>,
  may_be_lighter: Bool,  // The search for a plan with fewer credits than this one gave up.
}

// A plan as short, in which completed courses satisfy one more requirement.
fn goal_to_satisfy(problem: Problem, plan: Plan, requirement: Int) -> Goal {
  claim result.term_count == plan.terms.size and result.max_credits is none
  claim result.only_counting is none
  claim result.by_old_credits.has(requirement) and every index in 0..plan.counted.size {
    if is_satisfied_in(problem, plan, index) { result.by_old_credits.has(index) }
  }

  claim every index in result.by_old_credits {
    index == requirement or rules.is_satisfied(problem, index, plan.counted[index])
  }

  satisfied = old_credits.satisfied(problem, plan.counted)
  Goal { term_count: plan.terms.size, by_old_credits: satisfied + [requirement] }
}

// Asks for a plan as short with fewer credits. This matters less than the date, and often has to
// give up, so it gets a share of the effort.
fn find_lighter(problem: Problem, plan: Plan, by_old_credits: [Int], effort: Effort) -> Attempt {
  // It lets in every such plan, even one that saves just a hundredth of a credit.
  claim before attempt(_, asked, _) {
    asked.term_count == plan.terms.size
      and asked.by_old_credits == by_old_credits
      and asked.only_counting is none
      and asked.max_credits is some(limit)
      and limit.units == rules.hundredths(problem.catalog, plan.terms.flatten()) - 1
  }

  goal = Goal {
    term_count: plan.terms.size,
    by_old_credits: by_old_credits.list(),
    max_credits: problem.catalog.credits_of(plan.courses()) - 0.01,
  }

  attempt(problem, goal, Effort { left: effort.left / 4 })
}

// A whole search found no plan that's as short and lighter, though it asked no more of her
// completed courses than to satisfy these requirements.
spec fn has_none_lighter(
  problem: Problem,
  plan: Plan,
  requirements: [Int],
  effort: Effort,
) -> Bool {
  any kept: List<Int> {
    (every index in kept { requirements.has(index) })
      and find_lighter(problem, plan, kept, effort).outcome is :impossible
  }
}

// A plan as short has completed courses satisfy these requirements and another besides.
spec fn is_outdone(problem: Problem, term_count: Int, requirements: [Int]) -> Bool {
  any other: Plan {
    other.is_valid(problem)
      and other.terms.size <= term_count
      and satisfies_all(problem, other, requirements)
      and any index, ids in other.counted {
        not requirements.has(index) and rules.is_satisfied(problem, index, ids)
      }
  }
}

// No plan whose completed courses satisfy just these requirements is both full and lighter.
spec fn is_no_rival(problem: Problem, plan: Plan, requirements: [Int], effort: Effort) -> Bool {
  has_none_lighter(problem, plan, requirements, effort)
    or is_outdone(problem, plan.terms.size, requirements)
}

spec fn is_satisfiable(problem: Problem, index: Int) -> Bool {
  problem.degree.requirements.get(index) is some(requirement)
    and rules.is_satisfied(problem, index, requirement.eligible)
}

// The searches for a plan that's lighter than `other`, which is no better than `plan`, cover every
// full plan whose completed courses satisfy a requirement that `plan`'s don't.
spec fn rules_out_rivals(problem: Problem, plan: Plan, other: Plan, effort: Effort) -> Bool {
  other.terms.size >= plan.terms.size
    and credits(problem, other) >= credits(problem, plan)
    and every way: List<Int> {
      if (every index in way { is_satisfiable(problem, index) })
          and not satisfies_all(problem, plan, way) {
        has_none_lighter(problem, other, way, effort) or is_outdone(problem, plan.terms.size, way)
      }
    }
}

// Of the full plans, this looks for one with the fewest new credits. A plan is full if no plan as
// short has completed courses satisfy the same requirements and another besides.
pub fn refined(problem: Problem, plan: Plan, effort: Effort) -> Refined {
  claim result.plan.is_valid(problem)
  claim result.plan.terms.size <= plan.terms.size
  claim old_credits.has_no_move_left(problem, result.plan.counted)

  // Completed courses leave a requirement unsatisfied only if a whole search found no other way to
  // count them, or else she's told.
  claim every to, ids in result.plan.counted {
    if not rules.is_satisfied(problem, to, ids) and not result.unsettled.has(to) {
      find_plan(problem, goal_to_satisfy(problem, result.plan, to), effort) is :impossible
    }
  }

  // She's told that fewer credits may do, unless a whole search found no such plan. That search
  // asked no more of her completed courses than this plan does.
  claim result.may_be_lighter or any kept: List<Int> {
    satisfies_all(problem, result.plan, kept)
      and find_lighter(problem, result.plan, kept, effort).outcome is :impossible
  }

  // The same goes for each other way to be full.
  claim result.may_be_lighter
    or any other: Plan { rules_out_rivals(problem, result.plan, other, effort) }

  first = lightest(problem, plan, [], effort)
  var best = filled(problem, first, effort)

  // There can be very many ways to be full, so the searches among them share one allowance too.
  var budget = effort.left
  loop {
    invariant best.plan.terms.size <= first.plan.terms.size

    if best.may_be_lighter { return best }

    // The first search let in every plan, full or not.
    if not first.may_be_lighter and credits(problem, best.plan) <= credits(problem, first.plan) {
      prove find_lighter(problem, first.plan, [], effort).outcome is :impossible
      prove every way: List<Int> { has_none_lighter(problem, first.plan, way, effort) }
      prove rules_out_rivals(problem, best.plan, first.plan, effort)
      return best
    }

    match find_rival(problem, best.plan, best.plan, [], satisfiable(problem), effort, edit budget) {
      :found(rival) => best = filled(problem, lightest_alike(problem, rival, effort), effort)
      :impossible => {
        prove rules_out_rivals(problem, best.plan, best.plan, effort)
        return best
      }
      :gave_up => return Refined { ..best, may_be_lighter: true }
    }
  }
}

fn credits(problem: Problem, plan: Plan) -> CreditTotal {
  claim result.units == rules.hundredths(problem.catalog, plan.terms.flatten())

  problem.catalog.credits_of(plan.courses())
}

// The requirements that her completed courses could satisfy, if no other wanted them.
fn satisfiable(problem: Problem) -> List<Int> {
  claim every index: Int {
    if is_satisfiable(problem, index) { result.has(index) }
  }

  old_credits.satisfied(
    problem,
    problem.degree.requirements.map(requirement => requirement.eligible),
  )
}

spec fn lies_between(required: [Int], way: [Int], open: [Int]) -> Bool {
  (every index in required { way.has(index) })
    and every index in way { required.has(index) or open.has(index) }
}

// Looks for a full plan with fewer credits than `best`. Its completed courses satisfy the
// `required` requirements, and no others but `open` ones. No such plan satisfies only ones that
// `beaten` does, so this asks for each of the rest in turn.
fn find_rival(
  problem: Problem,
  best: Plan,
  beaten: Plan,
  required: [Int],
  open: [Int],
  effort: Effort,
  edit budget: Int,
) -> Outcome {
  claim if result is :found(plan) { plan.terms.size <= best.terms.size }
  claim if result is :impossible {
    every way: List<Int> {
      if lies_between(required, way, open) and any index in open {
        way.has(index) and not is_satisfied_in(problem, beaten, index)
      } {
        is_no_rival(problem, best, way, effort)
      }
    }
  }

  var untried = open.list()
  for at, index in open {
    invariant every other in open {
      untried.has(other) or (open[..at].has(other) and not is_satisfied_in(problem, beaten, other))
    }

    invariant every way: List<Int> {
      if lies_between(required, way, open) and any done in open[..at] {
        way.has(done) and not is_satisfied_in(problem, beaten, done)
      } {
        is_no_rival(problem, best, way, effort)
      }
    }

    if old_credits.is_satisfied(problem, index, beaten.counted[index]) { continue }
    if budget <= 0 { return :gave_up }
    untried.retain(other => other != index)
    wanted = required + [index]
    tried = find_lighter(problem, best, wanted, effort)
    budget -= tried.work
    lighter = match tried.outcome {
      :found(plan) => tidied(problem, plan)
      :impossible => continue
      :gave_up => return :gave_up
    }

    // This happens only if her date was in doubt, and the date comes first.
    if lighter.terms.size < best.terms.size { return :found(lighter) }
    check_satisfies(problem, lighter, wanted)
    verdict = review(problem, lighter, effort)
    budget -= verdict.work
    if verdict.better is none {
      return if verdict.unsettled.is_empty() { :found(lighter) } else { :gave_up }
    }

    outcome = find_rival(problem, best, lighter, wanted, untried, effort, edit budget)
    if outcome is not :impossible { return outcome }
  }

  :impossible
}

// Makes a plan full. A move that would leave its old requirement short may still work with other
// courses, so this plans afresh for each requirement that old credits might satisfy.
fn filled(problem: Problem, first: Lightest, effort: Effort) -> Refined {
  claim result.plan.terms.size <= first.plan.terms.size

  var best = copy first

  // Each plan that's found here satisfies one more requirement, so this ends.
  loop {
    Review { better, unsettled, .. } = review(problem, best.plan, effort)
    found = better else {
      if not best.plan.is_valid(problem) { panic("tidying a plan broke a rule") }
      return Refined { plan: best.plan, unsettled, may_be_lighter: best.may_be_lighter }
    }

    best = lightest_alike(problem, found, effort)
  }
}

fn lightest_alike(problem: Problem, plan: Plan, effort: Effort) -> Lightest {
  lightest(problem, plan, old_credits.satisfied(problem, plan.counted), effort)
}

data Review { better: Plan? = none, unsettled: List<Int> = [], work: Int = 0 }

// Looks for a plan as short in which completed courses satisfy any one more requirement.
fn review(problem: Problem, plan: Plan, effort: Effort) -> Review {
  claim if result.better is some(found) { found.terms.size <= plan.terms.size }
  claim if result.better is not none {
    every way: List<Int> {
      if satisfies_all(problem, plan, way) { is_outdone(problem, plan.terms.size, way) }
    }
  }

  claim if result.better is none {
    every to, ids in plan.counted {
      if not rules.is_satisfied(problem, to, ids) and not result.unsettled.has(to) {
        find_plan(problem, goal_to_satisfy(problem, plan, to), effort) is :impossible
      }
    }
  }

  var unsettled = List<Int>(), work = 0
  for to, ids in plan.counted {
    if old_credits.is_satisfied(problem, to, ids) { continue }
    goal = goal_to_satisfy(problem, plan, to)
    tried = attempt(problem, goal, effort)
    work += tried.work
    match tried.outcome {
      :found(found) => {
        check_satisfies(problem, found, goal.by_old_credits)
        return Review { better: found, work }
      }
      :impossible => {}
      :gave_up => unsettled.push(to)
    }
  }

  Review { unsettled, work }
}

data Lightest { plan: Plan, may_be_lighter: Bool }

spec fn is_satisfied_in(problem: Problem, plan: Plan, index: Int) -> Bool {
  plan.counted.get(index) is some(ids) and rules.is_satisfied(problem, index, ids)
}

spec fn satisfies_all(problem: Problem, plan: Plan, requirements: [Int]) -> Bool {
  every index in requirements { is_satisfied_in(problem, plan, index) }
}

fn check_satisfies(problem: Problem, plan: Plan, requirements: [Int]) {
  claim satisfies_all(problem, plan, requirements)

  if not requirements.all(index => old_credits.is_satisfied(problem, index, plan.counted[index])) {
    panic("a plan lost a requirement that completed courses had to satisfy")
  }
}

// Asks for a plan with fewer credits until there's none, or the search gives up.
fn lightest(problem: Problem, plan: Plan, by_old_credits: [Int], effort: Effort) -> Lightest {
  claim result.plan.terms.size <= plan.terms.size
  claim old_credits.has_no_move_left(problem, result.plan.counted)
  claim satisfies_all(problem, result.plan, by_old_credits)
  claim result.may_be_lighter
    or find_lighter(problem, result.plan, by_old_credits, effort).outcome is :impossible

  var best = tidied(problem, plan)
  loop {
    check_satisfies(problem, best, by_old_credits)
    match find_lighter(problem, best, by_old_credits, effort).outcome {
      :found(lighter) => best = tidied(problem, lighter)
      :impossible => return Lightest { plan: best, may_be_lighter: false }
      :gave_up => return Lightest { plan: best, may_be_lighter: true }
    }
  }
}

// Reassigns completed courses, and does without the planned ones that then serve no purpose.
fn tidied(problem: Problem, plan: Plan) -> Plan {
  claim result.terms.size <= plan.terms.size
  claim old_credits.has_no_move_left(problem, result.counted)

  counted = old_credits.reassigned(problem, plan.counted)
  Plan { terms: compacted(problem, Plan { terms: plan.terms, counted }).terms, counted }
}
