import ./samples { course, pick, problem_of }

const four = List.filled(4, course())

test "a spare completed course takes the place of a planned one" {
  problem = problem_of(four, [pick("A", 2, [0, 1, 2])], completed: [2])
  expect reassigned(problem, [[0, 1]]) == [[2, 0]]
}

test "a completed course moves when its requirement can do without it" {
  problem = problem_of(four, [pick("A", 1, [1, 2]), pick("B", 1, [0, 1])], completed: [0, 1])
  expect reassigned(problem, [[2], [0, 1]]) == [[1], [0]]
}

test "a completed course stays in a requirement that it satisfies" {
  problem = problem_of(four, [pick("A", 1, [0, 1]), pick("B", 1, [0, 2])], completed: [0])
  expect moves(problem, [[0], [2]]).is_empty()
  expect reassigned(problem, [[0], [2]]) == [[0], [2]]
}

test "a move that would leave the plan short is listed, and not made" {
  problem = problem_of(four, [pick("A", 2, [0, 1]), pick("B", 1, [0, 2])], completed: [0])
  expect moves(problem, [[0, 1], [2]]) == [Move { course: 0, from: 0, to: 1 }]
  expect reassigned(problem, [[0, 1], [2]]) == [[0, 1], [2]]
}

test "a course that may be shared satisfies a second requirement without leaving the first" {
  courses = [course(also: ["B"]), course()]
  problem = problem_of(courses, [pick("A", 1, [0]), pick("B", 1, [0, 1])], completed: [0])
  expect reassigned(problem, [[0], [1]]) == [[0], [0]]
}
