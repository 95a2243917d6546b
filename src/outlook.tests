import ./samples { course, fall_only, pick, problem_of }

fn earliest_terms(problem: Problem, term_count: Size) -> List<Int> {
  Outlook(problem, term_count).courses.map(prospect => prospect.earliest else -1)
}

test "a course opens after its prerequisites, in a season when it's offered" {
  chain = [course(), course(offered: fall_only, after: [[0]]), course(after: [[1]])]
  expect earliest_terms(problem_of(chain, []), 4) == [0, 2, 3]
  expect earliest_terms(problem_of(chain, []), 3) == [0, 2, -1]
  expect earliest_terms(problem_of(chain, [], completed: [1]), 3) == [0, -1, 0]
}

test "a course never opens if it's too heavy, isn't offered or depends on itself" {
  courses = [course(16), course(offered: []), course(after: [[3]]), course(after: [[2]])]
  expect earliest_terms(problem_of(courses, []), 9) == [-1, -1, -1, -1]
}

test "a circle of prerequisites can be entered by an alternative" {
  courses = [course(after: [[1, 2]]), course(after: [[0]]), course()]
  expect earliest_terms(problem_of(courses, []), 9) == [1, 2, 0]
}

test "courses are of one kind only if nothing tells them apart" {
  courses = [course(), course(), course(4), course(), course(after: [[3]]), course()]
  outlook = Outlook(problem_of(courses, [pick("R", 1, [0, 1, 2, 3, 4])]), 2)
  expect outlook.courses.map(prospect => prospect.kind) == [0, 0, 2, 3, 4, 5]
}
