// Works out what her choices cost: how soon she could finish without each one.
import ./culprits
import ./effort { Effort }
import ./plan { Plan }
import ./problem { Choice, Problem }
import ./rules
import ./search { allowance, attempt }
import ./soonest { Soonest, shortened }

// Without the choice, she could finish in so many terms.
pub data Delay { choice: Choice, term_count: Size }

pub data Delays {
  alone: List<Delay> = [],
  // The terms that she'd need with no choices at all, if that beats her plan and each delay.
  together: Size? = none,
  may_be_more: Bool = false,  // A search gave up.
}

// Checks the plan against the choices that she really made, apart from those that are dropped.
fn shortened_without(problem: Problem, dropped: [Choice], first: Plan, effort: Effort) -> Soonest {
  claim result.plan.terms.size <= first.terms.size
  claim rules.can_finish_without(problem, dropped, result.plan.terms.size)

  soonest = shortened(problem.without(dropped), first, 0, effort)
  kept = problem.student.choices.difference(Set.of(dropped))
  if not soonest.plan.earns_degree(problem)
      or not kept.all(choice => soonest.plan.keeps(problem, choice)) {
    panic("a plan without some of her choices breaks another rule")
  }

  soonest
}

// Each date that she's given can be met, and is sooner than her plan's.
pub spec fn has_feasible_dates(problem: Problem, term_count: Int, delays: Delays) -> Bool {
  (every delay in delays.alone {
    delay.term_count < term_count
      and rules.can_finish_without(problem, [delay.choice], delay.term_count)
  })
    and if delays.together is some(fewest) {
      fewest < term_count
        and rules.can_finish_without(problem, problem.student.choices.keys(), fewest)
    }
}

// Her plan has `term_count` terms.
pub fn find_delays(problem: Problem, term_count: Size, effort: Effort) -> Delays {
  claim has_feasible_dates(problem, term_count, result)

  // A choice goes unmentioned only if a whole search found nothing sooner without it, or she's told
  // that there may be more.
  claim if term_count > 0 and not result.may_be_more {
    every choice in problem.student.choices {
      (any delay in result.alone { delay.choice == choice })
        or culprits.is_cleared(problem, choice, term_count - 1, effort)
    }
  }

  claim before attempt(_, goal, given) {
    goal.max_credits is none and given == allowance(goal, effort)
  }

  choices = problem.student.choices.keys()
  if choices.is_empty() or term_count == 0 { return Delays {} }

  findings = culprits.sift(problem, choices, term_count - 1, effort)
  var delays = Delays { may_be_more: findings.may_be_more }
  for at, culprit in findings.culprits {
    invariant if findings.may_be_more { delays.may_be_more }
    invariant every done in findings.culprits[..at] {
      any delay in delays.alone { delay.choice == done.choice }
    }

    soonest = shortened_without(problem, [culprit.choice], culprit.plan, effort)
    delays.alone.push(Delay { choice: culprit.choice, term_count: soonest.plan.terms.size })
    if soonest.min_terms < soonest.plan.terms.size { delays.may_be_more = true }
  }

  if findings.without_all is :found(plan) {
    soonest = shortened_without(problem, choices, plan, effort)
    fewest = soonest.plan.terms.size
    if delays.alone.all(delay => fewest < delay.term_count) { delays.together = fewest }
    if soonest.min_terms < fewest { delays.may_be_more = true }
  }

  delays
}
