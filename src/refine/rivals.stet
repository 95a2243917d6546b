// Compares the ways to be full. A way is the list of requirements that completed courses satisfy,
// and a rival is a full plan with fewer new credits than the best so far.
part of refine

spec fn is_satisfiable(problem: Problem, index: Int) -> Bool {
  problem.degree.requirements.get(index) is some(requirement)
    and rules.is_satisfied(problem, index, requirement.eligible)
}

// The requirements that her completed courses could satisfy, if no other wanted them.
fn satisfiable(problem: Problem) -> List<Int> {
  claim every index: Int {
    if is_satisfiable(problem, index) { result.has(index) }
  }

  old_credits.satisfied(
    problem,
    problem.degree.requirements.map(requirement => requirement.eligible),
  )
}

// No plan whose completed courses satisfy just these requirements is both full and lighter.
spec fn is_no_rival(problem: Problem, plan: Plan, requirements: [Int], effort: Effort) -> Bool {
  has_none_lighter(problem, plan, requirements, effort)
    or is_outdone(problem, plan.terms.size, requirements)
}

// The searches for a plan that's lighter than `other`, which is no better than `plan`, cover every
// full plan whose completed courses satisfy a requirement that `plan`'s don't.
spec fn rules_out_rivals(problem: Problem, plan: Plan, other: Plan, effort: Effort) -> Bool {
  other.terms.size >= plan.terms.size
    and new_credits(problem, other) >= new_credits(problem, plan)
    and every way: List<Int> {
      if (every index in way { is_satisfiable(problem, index) })
          and not satisfies_all(problem, plan, way) {
        has_none_lighter(problem, other, way, effort) or is_outdone(problem, plan.terms.size, way)
      }
    }
}

// Some of the ways to be full: those that have all of the `required` requirements, and no others
// but `open` ones. No rival among them satisfies only requirements that `beaten` does.
data Branch { required: [Int], open: [Int], beaten: read Plan }

spec fn lies_between(required: [Int], way: [Int], open: [Int]) -> Bool {
  (every index in required { way.has(index) })
    and every index in way { required.has(index) or open.has(index) }
}

// The way is in the branch, and has one of the `asked` requirements that `beaten` doesn't satisfy.
spec fn Branch.has(self, problem: Problem, way: [Int], asked: [Int]) -> Bool {
  lies_between(@required, way, @open) and any index in asked {
    way.has(index) and not is_satisfied_in(problem, @beaten, index)
  }
}

// Asks in turn for each open requirement that the branch's beaten plan doesn't satisfy. A lighter
// plan that turns out not to be full begins a smaller branch.
fn find_rival_in(
  problem: Problem,
  best: Plan,
  branch: Branch,
  effort: Effort,
  edit shared_effort: Effort,
) -> Outcome {
  claim if result is :found(plan) { plan.terms.size <= best.terms.size }
  claim if result is :impossible {
    every way: List<Int> {
      if branch.has(problem, way, branch.open) { is_no_rival(problem, best, way, effort) }
    }
  }

  Branch { required, open, beaten } = branch
  var untried = open.list()
  for at, index in open {
    invariant every other in open {
      untried.has(other) or (open[..at].has(other) and not is_satisfied_in(problem, beaten, other))
    }

    invariant every way: List<Int> {
      if branch.has(problem, way, open[..at]) { is_no_rival(problem, best, way, effort) }
    }

    if old_credits.is_satisfied(problem, index, beaten.counted[index]) { continue }
    if shared_effort <= 0 { return :gave_up }
    untried.retain(other => other != index)
    wanted = required + [index]

    // These are the only ways that this round has to rule out.
    prove every way: List<Int> {
      if branch.has(problem, way, open[..at + 1]) and not branch.has(problem, way, open[..at]) {
        lies_between(wanted, way, untried)
      }
    }

    tried = find_lighter(problem, best, wanted, effort)
    shared_effort -= tried.cost
    lighter = match tried.outcome {
      :found(plan) => tidied(problem, plan)
      :impossible => continue
      :gave_up => return :gave_up
    }

    // This happens only if her date was in doubt, and the date comes first.
    if lighter.terms.size < best.terms.size { return :found(lighter) }
    check_satisfies(problem, lighter, wanted)
    fuller = find_fuller(problem, lighter, effort)
    shared_effort -= fuller.cost
    if fuller.plan is none {
      return if fuller.unsettled.is_empty() { :found(lighter) } else { :gave_up }
    }

    smaller = Branch { required: wanted, open: untried, beaten: lighter }
    outcome = find_rival_in(problem, best, smaller, effort, edit shared_effort)
    if outcome is not :impossible { return outcome }
  }

  :impossible
}

// Looks for a rival that satisfies some requirement that `best` doesn't. That's the only kind left
// once `best` is full, and has been lightened.
//
// Each search is held only to its own part of `effort`. What it took comes off `shared_effort`
// afterward, and this gives up once that's gone.
fn find_rival(problem: Problem, best: Plan, effort: Effort, edit shared_effort: Effort) -> Outcome {
  claim if result is :found(plan) { plan.terms.size <= best.terms.size }
  claim if result is :impossible { rules_out_rivals(problem, best, best, effort) }

  every_way = Branch { required: [], open: satisfiable(problem), beaten: best }
  find_rival_in(problem, best, every_way, effort, edit shared_effort)
}
