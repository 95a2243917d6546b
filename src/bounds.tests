import ./model
import ./problem { Problem }
import ./samples { course, fall_only, pick, problem_of }

fn least_credits(problem: Problem) -> Int? {
  outlook = Outlook(problem, 8)
  selection = Selection(problem, outlook)
  credits_to_come(outlook, selection, demands_for_new(outlook, selection))
}

test "requirements that overlap can't both have the cheap course" {
  courses = [course(1), course(3), course(4)]
  requirements = [pick("A", 1, [0, 1, 2]), pick("B", 1, [0, 1, 2])]
  expect least_credits(problem_of(courses, requirements)) == 400
  expect least_credits(problem_of(courses, requirements, completed: [2])) == 100
  expect least_credits(problem_of(courses, requirements + [pick("C", 2, [0, 1, 2])])) is none
}

test "a requirement in credits costs what the completed courses leave" {
  courses = [course(), course(), course(4), course(2.5)]
  problem = problem_of(courses, [pick("A", 0, [0, 1, 2, 3], credits: 9)], completed: [3])
  expect least_credits(problem) == 650
}

test "requirements in credits can't both have the same old credits, or another's surplus" {
  courses = [course(4), course(4), course(9)] + List.filled(10, course(1))
  small = List.filled_by(10, at => 3 + at)
  requirements = [
    pick("A", 0, [0, 1] + small, credits: 7),
    pick("B", 0, [0, 1] + small, credits: 7),
    pick("C", 0, [2], credits: 3),
  ]
  expect least_credits(problem_of(courses, requirements, completed: [0, 1, 2])) == 600
}

test "stand-ins are as light as the candidates, and keep to their seasons" {
  courses = [course(4, fall_only), course(2, fall_only), course(3, fall_only), course()]
  problem = problem_of(courses, [pick("A", 3, [0, 1, 2, 3])], completed: [3])
  outlook = Outlook(problem, 8)
  expect stand_ins(outlook, demands_for_new(outlook, Selection(problem, outlook))) == [
    Job { credits: 200, seasons: fall_only, earliest: 0, after: [] },
    Job { credits: 300, seasons: fall_only, earliest: 0, after: [] },
  ]
}

test "as the lead, a requirement pays for the courses that it could share" {
  courses = List.filled(4, course(also: ["Upper"])) + [course(1), course(1)]
  requirements = [pick("A", 1, [0, 1]), pick("B", 1, [4, 5]), pick("Upper", 3, [0, 1, 2, 3])]
  problem = problem_of(courses, requirements)
  outlook = Outlook(problem, 8)
  selection = Selection(problem, outlook)
  expect least_credits(problem) == 400
  for_new = demands_for_new(outlook, selection, 2)
  expect best_lead(outlook, selection, 400) == Lead { requirement: 2, for_new, credits: 1000 }
  expect stand_ins(outlook, for_new).map(job => job.credits) == [100, 300, 300, 300]
}

// The search uses a lead only after a dead end, which few small problems have.
test "whichever requirement leads, no plan in the model has fewer new courses or credits" {
  for problem in model.random_problems(1500) {
    outlook = Outlook(problem, 4)
    var selection = Selection(problem, outlook)
    if not selection.settle(outlook) { continue }

    completed = model.mask_of(problem.student.completed)
    added = model.after_terms(problem, 4)
      .filter(passed => model.graduates(problem, passed))
      .map(passed => passed - completed)
    for lead in 0..selection.requirements.size {
      for_new = demands_for_new(outlook, selection, lead)
      count = selection.chosen.size + stand_ins(outlook, for_new).size
      credits = selection.credits + credits_demanded(for_new)
      expect added.all(
        mask => model.ids_in(problem, mask).size >= count
          and model.hundredths(problem, mask) >= credits
      )
    }
  }
}
