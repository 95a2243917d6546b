import ./samples { course, pick, problem_of }

test "a prerequisite is dropped once a required course comes forward to take its place" {
  courses = [course(0), course(), course(after: [[0, 1]])]
  problem = problem_of(courses, [pick("R", 2, [1, 2])])
  plan = Plan { terms: [[0], [2], [1]], counted: [[1, 2]] }
  expect compacted(problem, plan).terms == [[1], [2]]
}

test "a required course gets the room before a free elective does" {
  problem =
    problem_of(List.filled(3, course()), [pick("R", 2, [0, 2])], max_credits: 6, total_credits: 9)
  plan = Plan { terms: [[0], [1, 2]], counted: [[0, 2]] }
  expect compacted(problem, plan).terms == [[0, 2], [1]]
}
