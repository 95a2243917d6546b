import ./samples { course, fall_only, including, pick, problem_of }

test "a course has to be offered, and to come after its prerequisites" {
  problem = problem_of([course(offered: fall_only), course(after: [[0, 2]]), course()], [])
  expect Plan { terms: [[0], [1]], counted: [] }.is_valid(problem)
  expect Plan { terms: [[2], [1], [0]], counted: [] }.is_valid(problem)
  expect not Plan { terms: [[], [0]], counted: [] }.is_valid(problem)
  expect not Plan { terms: [[0, 1]], counted: [] }.is_valid(problem)
  expect not Plan { terms: [[1], [2]], counted: [] }.is_valid(problem)
}

test "a term can't be overloaded, or used at all if she doesn't attend" {
  var problem = problem_of([course(3), course(3.01), course(0)], [], max_credits: 6)
  problem.student.max_credits[0] = none
  expect Plan { terms: [[0, 2], [], [1]], counted: [] }.is_valid(problem)
  expect not Plan { terms: [[0, 1]], counted: [] }.is_valid(problem)
  expect not Plan { terms: [[], [2]], counted: [] }.is_valid(problem)
}

test "a dated limit replaces the usual one for its term alone, or opens a term" {
  var problem = problem_of([course(), course()], [], max_credits: 6)
  problem.student.max_credits[0] = none
  problem.student.dated_limits = [3, 6]
  expect not Plan { terms: [[0, 1]], counted: [] }.is_valid(problem)
  expect Plan { terms: [[], [0, 1]], counted: [] }.is_valid(problem)
  expect Plan { terms: [[], [], [0, 1]], counted: [] }.is_valid(problem)
  expect not Plan { terms: [[], [], [], [0]], counted: [] }.is_valid(problem)
}

test "credit is earned once, and has to reach the total" {
  problem = problem_of([course(), course(), course(2.99)], [], completed: [0], total_credits: 6)
  expect Plan { terms: [[1]], counted: [] }.is_valid(problem)
  expect not Plan { terms: [[2]], counted: [] }.is_valid(problem)
  expect not Plan { terms: [[0]], counted: [] }.is_valid(problem)
  expect not Plan { terms: [[2], [2]], counted: [] }.is_valid(problem)
}

test "a plan can't have a course that she has a substitute for" {
  problem = problem_of(List.filled(3, course()), [], completed: [0], substitutes: [(0, 1)])
  expect Plan { terms: [[2]], counted: [] }.earns_degree(problem)
  expect not Plan { terms: [[2], [1]], counted: [] }.earns_degree(problem)
}

test "a requirement needs enough of its own courses, which she has taken" {
  requirement = including(pick("R", 2, [0, 1, 2, 3], credits: 6), 1, [2, 3])
  problem = problem_of([course(), course(), course(), course(1), course()], [requirement])
  expect Plan { terms: [[0, 2]], counted: [[0, 2]] }.is_valid(problem)
  expect not Plan { terms: [[0]], counted: [[0, 2]] }.is_valid(problem)
  expect not Plan { terms: [[0, 2]], counted: [] }.is_valid(problem)
  for counted in [[0, 1], [0, 3], [2, 2], [2, 4]] {
    expect not Plan { terms: [[0, 1, 2, 3, 4]], counted: [counted.list()] }.is_valid(problem)
  }
}

test "a course counts twice only toward a requirement that the catalog names" {
  requirements = [pick("A", 1, [0, 1]), pick("B", 1, [0, 1]), pick("Writing", 1, [0, 1])]
  problem = problem_of([course(also: ["Writing"]), course()], requirements, completed: [0, 1])
  expect Plan { terms: [], counted: [[0], [1], [0]] }.is_valid(problem)
  expect not Plan { terms: [], counted: [[0], [1], [1]] }.is_valid(problem)
  expect not Plan { terms: [], counted: [[0], [0], [1]] }.is_valid(problem)
}

test "a plan has to keep each of her choices" {
  plan = Plan { terms: [[0], [], [1]], counted: [] }
  courses = List.filled(3, course())
  kept: List<Choice> = [:taking(1), :pinning(0, 0), :avoiding(2), :away(1), :away(3)]
  expect plan.is_valid(problem_of(courses, [], choices: kept))

  broken: List<Choice> = [
    :taking(2),
    :pinning(1, 0),
    :pinning(1, 1),
    :pinning(1, 3),
    :avoiding(1),
    :away(2),
  ]
  for choice in broken {
    problem = problem_of(courses, [], choices: kept + [choice])
    expect plan.earns_degree(problem) and not plan.is_valid(problem)
  }
}
