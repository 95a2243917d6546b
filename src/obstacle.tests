import ./model
import ./samples { course, fall_only, pick, problem_of, spring_only }

const ample = Effort { left: 1_000_000 }

test "follows a requirement's courses back to what blocks them" {
  courses = [
    course(after: [[1, 2]]),
    course(offered: []),
    course(16),
    course(after: [[3]]),
    course(),
  ]
  expect explain(problem_of(courses, [pick("Core", 2, [0, 3, 4])]), ample) == [
    "too few of the courses for Core can be taken",
    "C0 needs C1 or C2 first",
    "C3 needs C3 first",
    "C1 isn't offered in a term that you attend",
    "C2 has more credits than you can take in a term when it's offered",
  ]
}

test "says how far she is from the total" {
  expect explain(problem_of([course(2.5)], [], total_credits: 3), ample)
    == ["it takes 3 credits, and you can reach only 2.5"]
}

test "names only the requirements that compete" {
  requirements = [pick("A", 1, [0]), pick("B", 1, [0, 1, 2]), pick("C", 2, [0, 1])]
  expect explain(problem_of(List.filled(3, course()), requirements), ample)
    == ["these requirements need the same courses, which can't count twice: A, C"]
}

test "says when a term that's open only once comes too soon, or is too small" {
  courses = [
    course(3, spring_only),
    course(3, fall_only, [[0]]),
    course(3, fall_only),
    course(3, fall_only),
  ]
  var problem = problem_of(courses, [pick("R", 1, [1])])
  problem.student.max_credits[1] = none
  problem.student.dated_limits = [5]
  expect explain(problem, ample) == [
    "too few of the courses for R can be taken",
    "C1 fits only in terms with a dated limit, which come too soon for its prerequisites",
  ]

  problem.degree.requirements = [pick("A", 1, [2]), pick("B", 1, [3])]
  expect explain(problem, ample)
    == ["too few of the courses that depend on a dated limit fit in the terms that have one"]
}

test "has a reason whenever the model has no plan" {
  family = each(model.Family.plain, model.Family.dated)
  for seed in 0..1000 {
    problem = model.random_problem(seed, family)
    if model.soonest(problem, model.mask_of(problem.student.completed)) is not none { continue }
    reason = explain(problem, ample)[0]
    expect not reason.starts_with("these requirements") or reason.contains(", R")
  }
}
