import ./samples { course, pick, problem_of }

test "of two courses that would each open a third, one is free and the other is needed" {
  courses = [course(), course(), course(after: [[0, 1]])]
  problem = problem_of(courses, [pick("R", 1, [2])], total_credits: 9)
  plan = Plan { terms: [[0], [1], [2]], counted: [[2]] }
  free = free_electives(problem, plan)
  expect free.keys() == [1]
  expect dependents(problem, plan, 0, free) == [2]
}

test "a required course that comes too late doesn't free its alternative" {
  courses = [course(), course(), course(after: [[0, 1]])]
  problem = problem_of(courses, [pick("R", 2, [1, 2])])
  expect free_electives(problem, Plan { terms: [[0], [1, 2]], counted: [[1, 2]] }).is_empty()
}
