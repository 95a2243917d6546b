import ./model
import ./samples { course, pick, problem_of }

const ample = Effort { left: 1_000_000 }

test "follows a requirement's courses back to what blocks them" {
  courses = [
    course(after: [[1, 2]]),
    course(offered: []),
    course(16),
    course(after: [[3]]),
    course(),
  ]
  expect explain(problem_of(courses, [pick("Core", 2, [0, 3, 4])]), ample) == [
    "too few of the courses for Core can be taken",
    "C0 needs C1 or C2 first",
    "C3 needs C3 first",
    "C1 isn't offered in a term that you attend",
    "C2 has more credits than you can take in a term when it's offered",
  ]
}

test "says how far she is from the total" {
  expect explain(problem_of([course(2.5)], [], total_credits: 3), ample)
    == ["it takes 3 credits, and you can reach only 2.5"]
}

test "names only the requirements that compete" {
  requirements = [pick("A", 1, [0]), pick("B", 1, [0, 1, 2]), pick("C", 2, [0, 1])]
  expect explain(problem_of(List.filled(3, course()), requirements), ample)
    == ["these requirements need the same courses, which can't count twice: A, C"]
}

test "has a reason whenever the model has no plan" {
  for seed in 0..1000 {
    problem = model.random_problem(seed)
    if model.soonest(problem, model.mask_of(problem.student.completed)) is not none { continue }
    reason = explain(problem, ample)[0]
    expect not reason.starts_with("these requirements") or reason.contains(", R")
  }
}
