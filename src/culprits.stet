// Finds each of her choices that alone stands between her and a plan.
//
// Dropping more choices never rules a plan out. So one search that fails without a whole group
// clears all of its choices, and only a group that made a difference is split up.
import ./effort { Effort }
import ./plan { Plan }
import ./problem { Choice, Problem }
import ./search { Goal, Outcome, allowance, attempt, find_plan }
import ./soonest { with_unlimited_time }

// The search found this plan once the choice was dropped.
pub data Culprit { choice: Choice, plan: Plan }

pub data Findings {
  without_all: Outcome,
  culprits: List<Culprit> = [],
  may_be_more: Bool = false,  // A search gave up.
}

// With no `term_count`, a plan may take any time.
pub fn search_without(
  problem: Problem,
  dropped: [Choice],
  term_count: Size?,
  effort: Effort,
) -> Outcome {
  claim if term_count is some(count) and result is :impossible {
    find_plan(problem.without(dropped), Goal { term_count: count }, effort) is :impossible
  }

  relaxed = problem.without(dropped)
  match term_count {
    some(count) => find_plan(relaxed, Goal { term_count: count }, effort)
    none => with_unlimited_time(relaxed, effort)
  }
}

// A whole search found no plan without the choice, even with some others dropped too.
pub spec fn is_cleared(
  problem: Problem,
  choice: Choice,
  term_count: Size?,
  effort: Effort,
) -> Bool {
  any group: List<Choice> {
    group.has(choice) and search_without(problem, group, term_count, effort) is :impossible
  }
}

// Returns the culprits in the order of `group`.
pub fn sift(problem: Problem, group: [Choice], term_count: Size?, effort: Effort) -> Findings {
  require not group.is_empty()
  claim if term_count is some(count) and result.without_all is :found(plan) {
    plan.terms.size <= count
  }

  claim if result.without_all is :gave_up { result.may_be_more }
  claim if term_count is some(count) {
    every culprit in result.culprits { culprit.plan.terms.size <= count }
  }

  claim before attempt(_, goal, given) {
    goal.max_credits is none and given == allowance(goal, effort)
  }

  claim result.may_be_more or every choice in group {
    (any culprit in result.culprits { culprit.choice == choice })
      or is_cleared(problem, choice, term_count, effort)
  }

  without_all = search_without(problem, group, term_count, effort)

  // A group that it gave up on isn't split, since each part would ask for as hard a search.
  :found(plan) = without_all
    else return Findings { without_all, may_be_more: without_all is :gave_up }
  if group is [choice] {
    return Findings { without_all, culprits: [Culprit { choice, plan }] }
  }

  first = sift(problem, group[..group.size / 2], term_count, effort)
  second = sift(problem, group[group.size / 2..], term_count, effort)
  Findings {
    without_all,
    culprits: first.culprits + second.culprits,
    may_be_more: first.may_be_more or second.may_be_more,
  }
}
