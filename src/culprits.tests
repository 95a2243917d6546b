import ./samples { ample, course, pick, problem_of }

test "finds the one choice that matters among a thousand" {
  choices = List.filled_by(1000, id => Choice.avoiding(id))
  problem = problem_of(List.filled(1000, course()), [pick("R", 1, [700])], choices: choices)
  findings = sift(problem, choices, none, ample)
  expect findings.culprits.map(culprit => culprit.choice) == [:avoiding(700)]
  expect not findings.may_be_more
}

test "blames no choice if it takes two to make a difference" {
  choices: List<Choice> = [:avoiding(0), :avoiding(1), :away(0)]
  problem = problem_of(List.filled(2, course()), [pick("R", 2, [0, 1])], choices: choices)
  findings = sift(problem, choices, 2, ample)
  expect findings.without_all is :found(_) and findings.culprits.is_empty()
}
