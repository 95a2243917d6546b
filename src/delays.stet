// Works out what her choices cost: how soon she could finish without each one.
import ./culprits
import ./effort { Effort }
import ./problem { Choice, Problem }
import ./soonest { shortened }

// Without the choice, she could finish in so many terms.
pub data Delay { choice: Choice, term_count: Size }

pub data Delays {
  alone: List<Delay> = [],
  // The terms that she'd need with no choices at all, if that beats her plan and each delay.
  together: Size? = none,
  may_be_more: Bool = false,  // A search gave up.
}

// Her plan has `term_count` terms.
pub fn find_delays(problem: Problem, term_count: Size, effort: Effort) -> Delays {
  choices = problem.student.choices.keys()
  if choices.is_empty() or term_count == 0 { return Delays {} }

  findings = culprits.sift(problem, choices, term_count - 1, effort)
  var delays = Delays { may_be_more: findings.may_be_more }
  for culprit in findings.culprits {
    soonest = shortened(problem.without([culprit.choice]), culprit.plan, 0, effort)
    delays.alone.push(Delay { choice: culprit.choice, term_count: soonest.plan.terms.size })
    if soonest.min_terms < soonest.plan.terms.size { delays.may_be_more = true }
  }

  if findings.without_all is :found(plan) {
    soonest = shortened(problem.without(choices), plan, 0, effort)
    fewest = soonest.plan.terms.size
    if delays.alone.all(delay => fewest < delay.term_count) { delays.together = fewest }
    if soonest.min_terms < fewest { delays.may_be_more = true }
  }

  delays
}
