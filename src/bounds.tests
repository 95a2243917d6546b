import ./problem { Problem }
import ./samples { course, fall_only, pick, problem_of }

fn least_credits(problem: Problem) -> Int? {
  outlook = Outlook(problem, 8)
  credits_to_come(outlook, Selection(problem, outlook))
}

test "requirements that overlap can't both have the cheap course" {
  courses = [course(1), course(3), course(4)]
  requirements = [pick("A", 1, [0, 1, 2]), pick("B", 1, [0, 1, 2])]
  expect least_credits(problem_of(courses, requirements)) == 400
  expect least_credits(problem_of(courses, requirements, completed: [2])) == 100
  expect least_credits(problem_of(courses, requirements + [pick("C", 2, [0, 1, 2])])) is none
}

test "a requirement in credits costs what the completed courses leave" {
  courses = [course(), course(), course(4), course(2.5)]
  problem = problem_of(courses, [pick("A", 0, [0, 1, 2, 3], credits: 9)], completed: [3])
  expect least_credits(problem) == 650
}

test "stand-ins are as light as the candidates, and keep to their seasons" {
  courses = [course(4, fall_only), course(2, fall_only), course(3, fall_only), course()]
  problem = problem_of(courses, [pick("A", 3, [0, 1, 2, 3])], completed: [3])
  outlook = Outlook(problem, 8)
  expect stand_ins(outlook, Selection(problem, outlook)) == [
    Job { credits: 200, seasons: fall_only, earliest: 0, after: [] },
    Job { credits: 300, seasons: fall_only, earliest: 0, after: [] },
  ]
}
