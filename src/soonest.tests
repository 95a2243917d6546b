import ./catalog { Credits }
import ./model
import ./samples { ample, course, fall_only, pick, problem_of, spring_only }

test "finishes as soon as the model does" {
  for problem in model.random_problems(3000) {
    if model.soonest(problem, model.mask_of(problem.student.completed)) is some(needed) {
      soonest = find_soonest(problem, 0, ample)
      expect soonest.plan.terms.size == needed and soonest.min_terms == needed
    } else {
      expect find_soonest(problem, 0, ample) fails :impossible
    }
  }
}

test "says nothing false when its searches give up" {
  var doubtful = 0
  for problem in model.random_problems(3000) {
    needed = model.soonest(problem, model.mask_of(problem.student.completed))
    soonest = find_soonest(problem, 0, Effort(0)) catch reason {
      expect reason is :gave_up or needed is none
      continue
    }

    expect needed is some(count) and soonest.min_terms <= count <= soonest.plan.terms.size
    if soonest.min_terms < soonest.plan.terms.size { doubtful += 1 }
  }

  expect doubtful > 0
}

test "a chain of autumn courses takes a year each" {
  chain = List.filled_by(40, id => course(3, fall_only, if id == 0 { [] } else { [[id - 1]] }))
  expect find_soonest(problem_of(chain, [pick("R", 1, [39])]), 0, ample).plan.terms.size == 79
}

test "a term that's open only once has to hold all the courses that need it" {
  courses = [course(), course(3, spring_only, [[0]]), course(3, spring_only), course(after: [[1]])]
  var problem = problem_of(courses, [pick("R", 2, [2, 3])])
  problem.student.max_credits[0] = none
  problem.student.dated_limits = List<Credits?>.filled(40, none)
  problem.student.dated_limits[39] = 6
  expect find_soonest(problem, 0, ample).plan.terms.size == 41
  problem.student.dated_limits[39] = 5
  expect find_soonest(problem, 0, ample) fails :impossible
}

test "a term that's open only once is no use before the prerequisites" {
  var problem =
    problem_of([course(3, spring_only), course(3, fall_only, [[0]])], [pick("R", 1, [1])])
  problem.student.max_credits[1] = none
  problem.student.dated_limits = [6]
  expect find_soonest(problem, 0, ample) fails :impossible
}
