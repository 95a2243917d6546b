// Compares the ways to be full. A way is the list of requirements that completed courses satisfy,
// and a rival is a full plan with fewer new credits than the best so far.
part of refine

spec fn is_satisfiable(problem: Problem, index: Int) -> Bool {
  problem.degree.requirements.get(index) is some(requirement)
    and rules.is_satisfied(problem, index, requirement.eligible)
}

// The requirements that her completed courses could satisfy, if no other wanted them.
fn satisfiable(problem: Problem) -> List<Int> {
  claim every index: Int {
    if is_satisfiable(problem, index) { result.has(index) }
  }

  old_credits.satisfied(
    problem,
    problem.degree.requirements.map(requirement => requirement.eligible),
  )
}

// No plan whose completed courses satisfy just these requirements is both full and lighter.
spec fn is_no_rival(problem: Problem, plan: Plan, requirements: [Int], effort: Effort) -> Bool {
  has_none_lighter(problem, plan, requirements, effort)
    or is_outdone(problem, plan.terms.size, requirements)
}

// The searches for a plan that's lighter than `other`, which is no better than `plan`, cover every
// full plan whose completed courses satisfy a requirement that `plan`'s don't.
spec fn rules_out_rivals(problem: Problem, plan: Plan, other: Plan, effort: Effort) -> Bool {
  other.terms.size >= plan.terms.size
    and new_credits(problem, other) >= new_credits(problem, plan)
    and every way: List<Int> {
      if (every index in way { is_satisfiable(problem, index) })
          and not satisfies_all(problem, plan, way) {
        has_none_lighter(problem, other, way, effort) or is_outdone(problem, plan.terms.size, way)
      }
    }
}

spec fn lies_between(required: [Int], way: [Int], open: [Int]) -> Bool {
  (every index in required { way.has(index) })
    and every index in way { required.has(index) or open.has(index) }
}

// Looks for a full plan with fewer credits than `best`. Its completed courses satisfy the
// `required` requirements, and no others but `open` ones. No such plan satisfies only ones that
// `beaten` does, so this asks for each of the rest in turn.
fn find_rival(
  problem: Problem,
  best: Plan,
  beaten: Plan,
  required: [Int],
  open: [Int],
  effort: Effort,
  edit budget: Int,
) -> Outcome {
  claim if result is :found(plan) { plan.terms.size <= best.terms.size }
  claim if result is :impossible {
    every way: List<Int> {
      if lies_between(required, way, open) and any index in open {
        way.has(index) and not is_satisfied_in(problem, beaten, index)
      } {
        is_no_rival(problem, best, way, effort)
      }
    }
  }

  var untried = open.list()
  for at, index in open {
    invariant every other in open {
      untried.has(other) or (open[..at].has(other) and not is_satisfied_in(problem, beaten, other))
    }

    invariant every way: List<Int> {
      if lies_between(required, way, open) and any done in open[..at] {
        way.has(done) and not is_satisfied_in(problem, beaten, done)
      } {
        is_no_rival(problem, best, way, effort)
      }
    }

    if old_credits.is_satisfied(problem, index, beaten.counted[index]) { continue }
    if budget <= 0 { return :gave_up }
    untried.retain(other => other != index)
    wanted = required + [index]
    tried = find_lighter(problem, best, wanted, effort)
    budget -= tried.work
    lighter = match tried.outcome {
      :found(plan) => tidied(problem, plan)
      :impossible => continue
      :gave_up => return :gave_up
    }

    // This happens only if her date was in doubt, and the date comes first.
    if lighter.terms.size < best.terms.size { return :found(lighter) }
    check_satisfies(problem, lighter, wanted)
    fuller = find_fuller(problem, lighter, effort)
    budget -= fuller.work
    if fuller.plan is none {
      return if fuller.unsettled.is_empty() { :found(lighter) } else { :gave_up }
    }

    outcome = find_rival(problem, best, lighter, wanted, untried, effort, edit budget)
    if outcome is not :impossible { return outcome }
  }

  :impossible
}
