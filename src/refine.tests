import ./catalog { CourseId, Credits }
import ./model
import ./samples { ample, course, pick, problem_of }
import ./soonest { find_soonest }

fn best_plan(problem: Problem) -> Plan {
  refined(problem, find_soonest(problem, 0, ample).plan, ample).plan
}

test "a completed course moves to the requirement that it finishes, and another is picked in its place" {
  requirements = [pick("A", 2, [0, 1, 2]), pick("B", 1, [0, 3])]
  plan =
    best_plan(problem_of([course(), course(), course(4), course()], requirements, completed: [0]))
  expect plan.counted == [[1, 2].list(), [0].list()]
}

test "a completed course stays if moving it would postpone graduation" {
  courses = [course(), course(), course(after: [[1]]), course()]
  plan =
    best_plan(problem_of(courses, [pick("A", 2, [0, 1, 2]), pick("B", 1, [0, 3])], completed: [0]))
  expect plan.terms.size == 1 and plan.counted == [[0, 1].list(), [3].list()]
}

test "a course that fits two requirements goes where it saves the most" {
  requirements = [pick("A", 1, [0, 1]), pick("B", 1, [0, 2])]
  plan = best_plan(problem_of([course(), course(), course(5)], requirements, completed: [0]))
  expect plan.counted == [[1], [0]]
}

test "a later course takes the room of one that's no longer needed" {
  courses = [course(), course(), course(after: [[1]]), course(), course()]
  requirements = [pick("A", 1, [0, 4]), pick("B", 3, [1, 2, 3])]
  problem = problem_of(courses, requirements, completed: [4], max_credits: 6)
  plan = Plan { terms: [[0, 1], [2, 3]], counted: [[0], [1, 2, 3]] }
  expect refined(problem, plan, ample).plan.terms == [[1, 3], [2]]
}

test "owns up to a move that it gave up on, when the other half of the requirement is a spare course" {
  // With C1 moved to B, C0 and C1 satisfy it. A then takes C3, which is a tight fit.
  courses = [1, 1, 2, 2, 5, 4, 3, 3, 3].map(credits => course(Credits(credits)))
  requirements = [pick("A", 6, [1, 3, 4, 5, 6, 7, 8]), pick("B", 0, [0, 1, 2], credits: 2)]
  problem = problem_of(courses, requirements, completed: [0, 1], max_credits: 10)
  plan = Plan { terms: [[2, 4, 6], [5, 7, 8]], counted: [[1, 4, 5, 6, 7, 8], [0, 2]] }
  expect refined(problem, plan, ample).plan.counted[1].sorted() == [0, 1]
  expect refined(problem, plan, Effort(0)).unsettled == [1]
}

test "in the model, no plan as short satisfies another requirement, or the same ones for fewer credits" {
  for problem in model.random_problems(6000) {
    plan = best_plan(problem) catch :impossible { continue }
    completed = model.mask_of(problem.student.completed)
    reached = model.after_terms(problem, plan.terms.size)

    indexes = List.filled_by(plan.counted.size, index => index)
    satisfied = model.satisfied(problem, plan.counted)
    for index in indexes.filter(index => not satisfied.has(index)) {
      expect not reached.any(passed => model.graduates(problem, passed, satisfied + [index]))
    }

    enough = reached.filter(passed => model.graduates(problem, passed, satisfied))
    expect enough.map(passed => model.hundredths(problem, passed)).min()
      == model.hundredths(problem, completed | model.mask_of(plan.courses()))
  }
}

test "when its searches give up, it owns up to each requirement that the model could satisfy too" {
  effort = Effort(0)
  var missed = 0
  for problem in model.random_problems(6000) {
    first = find_soonest(problem, 0, effort).plan catch _ { continue }
    Refined { plan, unsettled, .. } = refined(problem, first, effort)
    expect plan.terms.size <= first.terms.size

    reached = model.after_terms(problem, plan.terms.size)
    satisfied = model.satisfied(problem, plan.counted)
    for to in 0..plan.counted.size {
      if satisfied.has(to) { continue }
      if reached.any(passed => model.graduates(problem, passed, satisfied + [to])) {
        expect unsettled.has(to)
        missed += 1
      }
    }
  }

  expect missed > 0
}

test "when its searches give up, it owns up if the model has a plan with fewer credits" {
  effort = Effort(each(0, 200, 1000))
  var missed = 0
  for problem in model.random_problems(6000) {
    first = find_soonest(problem, 0, effort).plan catch _ { continue }
    Refined { plan, may_be_lighter, .. } = refined(problem, first, effort)
    completed = model.mask_of(problem.student.completed)
    reached = model.after_terms(problem, plan.terms.size)

    satisfied = model.satisfied(problem, plan.counted)
    credits = model.hundredths(problem, completed | model.mask_of(plan.courses()))
    lighter = reached.filter(passed => model.hundredths(problem, passed) < credits)
    if lighter.any(passed => model.graduates(problem, passed, satisfied)) {
      expect may_be_lighter
      missed += 1
    }
  }

  expect missed > 0
}

fn model_credits(problem: Problem, plan: Plan) -> Int {
  model.hundredths(problem, model.mask_of(plan.courses()))
}

fn contested_problems() -> List<Problem> {
  List.filled_by(3000, seed => model.random_problem(seed, :contested))
}

test "in the model, no full plan has fewer new credits, however the requirements are listed" {
  set_time_limit(120s)
  for problem in contested_problems() + model.random_problems(1000) {
    plan = best_plan(problem) catch :impossible { continue }
    expect model_credits(problem, plan) == model.fewest_when_full(problem, plan.terms.size)

    var reversed = copy problem
    reversed.degree.requirements.reverse()
    other = best_plan(reversed)
    expect other.terms.size == plan.terms.size
      and model_credits(problem, other) == model_credits(problem, plan)
  }
}

test "when its searches give up, it owns up if the model has a full plan with fewer credits" {
  set_time_limit(120s)
  effort = Effort(each(0, 300))
  var missed = 0
  for problem in contested_problems() {
    first = find_soonest(problem, 0, ample).plan catch :impossible { continue }
    Refined { plan, may_be_lighter, .. } = refined(problem, first, effort)
    fewest = model.fewest_when_full(problem, plan.terms.size) else panic("some plan is full")
    if fewest < model_credits(problem, plan) {
      expect may_be_lighter
      missed += 1
    }
  }

  expect missed > 0
}

test "owns up if there are too many ways to be full, and a higher effort tries them all" {
  // C0 would save more in Major, but has to satisfy Lab. Each later old course fits two
  // requirements.
  var requirements = [pick("Major", 2, [0, 1, 2]), pick("Lab", 1, [0, 3])].list()
  var completed: List<CourseId> = [0]
  for id in 4..22 by 3 {
    requirements.extend([pick("P{id}", 1, [id, id + 1]), pick("Q{id}", 1, [id, id + 2])])
    completed.push(id)
  }

  courses = List.filled_by(22, id => course(if id == 3 { 1 } else { 3 }))
  problem = problem_of(courses, requirements, completed, max_credits: 30)
  first = find_soonest(problem, 0, ample).plan
  expect refined(problem, first, Effort(10_000)).may_be_lighter
  expect not refined(problem, first, ample).may_be_lighter
}

// The courses that she could take in an earlier term, on top of those that it has.
fn waiting_courses(problem: Problem, plan: Plan) -> List<CourseId> {
  var waiting = List<CourseId>(), passed = model.mask_of(problem.student.completed)
  for term, ids in plan.terms {
    possible = model.after_term(problem, Set.of([passed]), term)
    passed |= model.mask_of(ids)
    later = plan.terms[term + 1..].flatten()
    waiting.append(later.filter(id => possible.has(passed | model.mask_of([id]))))
  }

  waiting
}

test "no course waits while an earlier term could have it, however many are dropped" {
  for problem in model.random_problems(6000) {
    // A plan for a higher total has courses that she doesn't need.
    var harder = copy problem
    harder.degree.total_credits += 6
    for asked in [problem, harder] {
      first = find_soonest(asked, 0, ample).plan catch :impossible { continue }
      expect waiting_courses(problem, refined(problem, first, ample).plan).is_empty()
    }
  }
}
