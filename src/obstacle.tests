import ./model
import ./problem { Choice }
import ./samples { ample, course, fall_only, pick, problem_of, spring_only }

test "follows a requirement's courses back to what blocks them" {
  courses = [
    course(after: [[1, 2]]),
    course(offered: []),
    course(16),
    course(after: [[3]]),
    course(),
  ]
  expect explain(problem_of(courses, [pick("Core", 2, [0, 3, 4])]), ample) == [
    "too few of the courses for Core can be taken",
    "C0 needs C1 or C2 first",
    "C3 needs C3 first",
    "C1 isn't offered in a term that you attend",
    "C2 has more credits than you can take in a term when it's offered",
  ]
}

test "says how far she is from the total" {
  expect explain(problem_of([course(2.5)], [], total_credits: 3), ample)
    == ["it takes 3 credits, and you can reach only 2.5"]
}

test "says that a course is replaced, if she needs its credits" {
  problem =
    problem_of([course(3), course(4)], [], completed: [0], total_credits: 4, substitutes: [(0, 1)])
  expect explain(problem, ample)
    == ["it takes 4 credits, and you can reach only 3", "C1 is replaced by C0"]
}

test "names only the requirements that compete" {
  requirements = [pick("A", 1, [0]), pick("B", 1, [0, 1, 2]), pick("C", 2, [0, 1])]
  expect explain(problem_of(List.filled(3, course()), requirements), ample)
    == ["these requirements need the same courses, which can't count twice: A, C"]
}

test "says when a term that's open only once comes too soon, or is too small" {
  courses = [
    course(3, spring_only),
    course(3, fall_only, [[0]]),
    course(3, fall_only),
    course(3, fall_only),
  ]
  var problem = problem_of(courses, [pick("R", 1, [1])])
  problem.student.max_credits[1] = none
  problem.student.dated_limits = [5]
  expect explain(problem, ample) == [
    "too few of the courses for R can be taken",
    "C1 fits only in terms with a dated limit, which come too soon for its prerequisites",
  ]

  problem.degree.requirements = [pick("A", 1, [2]), pick("B", 1, [3])]
  expect explain(problem, ample)
    == ["too few of the courses that depend on a dated limit fit in the terms that have one"]
}

test "has a reason whenever the model has no plan" {
  family = each(model.Family.plain, model.Family.dated)
  for seed in 0..1000 {
    problem = model.random_problem(seed, family)
    if model.soonest(problem, model.mask_of(problem.student.completed)) is not none { continue }
    reason = explain(problem, ample)[0]
    expect not reason.starts_with("these requirements") or reason.contains(", R")
  }
}

const blame = "your choices are the cause, and you could graduate without them"

test "names each choice that alone leaves no plan, or says that none does" {
  courses = List.filled(4, course())
  choices: List<Choice> = [:taking(3), :pinning(0, 1), :pinning(1, 1), :avoiding(2)]
  expect explain(problem_of(courses, [], max_credits: 3, choices: choices), ample)
    == [blame, "Without pinning C0, you could graduate.", "Without pinning C1, you could graduate."]
  expect explain(problem_of(courses, [], choices: choices + [:away(1)]), ample)
    == [blame, "Without being away in Spring 2028, you could graduate."]
  expect explain(problem_of(courses, [pick("R", 1, [2])], max_credits: 3, choices: choices), ample)
    == [blame, "You'd have to drop more than one of them."]
}

fn can_graduate_without(problem: Problem, dropped: [Choice]) -> Bool {
  model.soonest(model.without(problem, dropped), model.mask_of(problem.student.completed))
    is not none
}

test "blames the same choices as the model, or else owns up" {
  effort = each(ample, Effort(0))
  var blamed = 0
  for seed in 0..3000 {
    problem = model.random_problem(seed, :steered)
    if can_graduate_without(problem, []) { continue }
    choices = problem.student.choices.keys()
    lines = explain(problem, effort)
    expected = choices
      .filter(choice => can_graduate_without(problem, [choice]))
      .map(choice => "Without {report.phrase(problem, choice)}, you could graduate.")
    named = lines.filter(line => line.starts_with("Without"))
    blamed += named.size

    if effort != ample and lines.any(line => line.ends_with("--effort searches longer.")) {
      expect named.all(line => expected.has(line))
    } else if can_graduate_without(problem, choices) {
      expect lines[0] == blame and named == expected
    } else {
      expect lines == explain(model.without(problem, choices), effort)
    }
  }

  expect blamed > 500
}
