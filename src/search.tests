import ./model
import ./samples { ample, course, pick, problem_of }

test "finds a plan exactly when the model does" {
  for problem in model.random_problems(2000) {
    soonest = model.soonest(problem, model.mask_of(problem.student.completed))
    for term_count in 0..6 {
      outcome = find_plan(problem, Goal { term_count }, ample)
      if soonest is some(needed) and needed <= term_count {
        expect outcome is :found(plan) and plan.terms.size <= term_count
      } else {
        expect outcome is :impossible
      }
    }
  }
}

test "counts only the courses that it's allowed to" {
  problem = problem_of([course(), course(), course(after: [[0]])], [pick("A", 1, [0, 1, 2])])
  only_counting: List<List<CourseId>> = [[2]]
  expect find_plan(problem, Goal { term_count: 1, only_counting }, ample) is :impossible
  expect find_plan(problem, Goal { term_count: 2, only_counting }, ample) is :found(plan)
    and plan.counted == only_counting
}

test "sees at once that three requirements can't get 18 courses from 17" {
  ids = List.filled_by(17, id => id)
  requirements = [pick("A", 6, ids), pick("B", 6, ids), pick("C", 6, ids)]
  problem = problem_of(List.filled(17, course()), requirements)
  expect find_plan(problem, Goal { term_count: 9 }, Effort(0)) is :impossible
}

test "sees at once that 30 old credits and one term can't give three requirements 20 each" {
  courses = List.filled_by(40, id => course(if id % 2 == 0 { 4 } else { 1 }))
  ids = List.filled_by(40, id => id)
  requirements = ["A", "B", "C"].map(name => pick(name, 0, ids, credits: 20))
  problem = problem_of(courses, requirements, completed: ids[..12])
  expect find_plan(problem, Goal { term_count: 1 }, Effort(0)) is :impossible
}

test "takes free electives to reach the total, even one with a prerequisite that earns nothing" {
  courses = [course(), course(0), course(after: [[1]])]
  problem = problem_of(courses, [pick("A", 1, [0])], total_credits: 6)
  expect find_plan(problem, Goal { term_count: 1 }, ample) is :impossible
  expect find_plan(problem, Goal { term_count: 2 }, ample) is :found(plan)
    and plan.terms == [[0, 1], [2]]
}
