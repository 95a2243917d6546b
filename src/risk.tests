import ./model
import ./samples { ample, course, fall_only, pick, problem_of }

test "a course is safe if it can be retaken or replaced in time" {
  courses = [course(), course(after: [[0]]), course(), course(offered: fall_only), course()]
  problem = problem_of(courses, [pick("A", 3, [0, 1, 2]), pick("B", 1, [3, 4])])
  plan = Plan { terms: [[0, 2, 3], [1]], counted: [[0, 1, 2], [3]] }
  expect find_risks(problem, plan, ample) == [
    Risk { course: 0, term: 0, is_certain: true, finish: :exactly(2) },
    Risk { course: 1, term: 1, is_certain: true, finish: :exactly(2) },
  ]
}

test "a course that nothing depends on is a risk if there's no room to retake it" {
  problem = problem_of(List.filled(4, course()), [pick("A", 4, [0, 1, 2, 3])], max_credits: 6)
  plan = Plan { terms: [[0, 1], [2, 3]], counted: [[0, 1, 2, 3]] }
  expect find_risks(problem, plan, ample).map(risk => risk.course) == [0, 1, 2, 3]
}

test "after a failure she still passes what she chose, and stays away, but no pin keeps its term" {
  courses = [course(), course(after: [[0]]), course()]
  choices: List<Choice> = [:pinning(0, 0), :pinning(1, 1), :pinning(2, 2), :away(3)]
  plan = Plan { terms: [[0], [1], [2]], counted: [] }
  expect find_risks(problem_of(courses, [], choices: choices), plan, ample)
    == [Risk { course: 2, term: 2, is_certain: true, finish: :exactly(4) }]
}

// The model's last term after each failure that would postpone graduation.
fn model_delays(problem: Problem, plan: Plan) -> Map<CourseId, Finish> {
  loose = model.with_loose_pins(problem)
  var delays = Map<CourseId, Finish>(), passed = model.mask_of(problem.student.completed)
  for term, courses in plan.terms {
    passed |= model.mask_of(courses)
    for id in courses {
      match model.soonest(loose, passed - model.mask_of([id]), term + 1) {
        some(needed) => if needed > plan.terms.size { delays[id] = :exactly(needed - 1) }
        none => delays[id] = :no_way
      }
    }
  }

  delays
}

test "flags the same courses as the model, with the same dates" {
  var dead_ends = 0
  for problem in model.random_problems(3000) {
    plan = find_soonest(problem, 0, ample).plan catch :impossible { continue }
    delays = model_delays(problem, plan)
    risks = find_risks(problem, plan, ample)
    expect risks.size == delays.size
    for risk in risks {
      expect risk.is_certain and risk.finish == delays.get(risk.course)
      if risk.finish is :no_way { dead_ends += 1 }
    }
  }

  expect dead_ends > 50
}

test "misses no risk, and is sure of no false one, when its searches give up" {
  var doubtful = 0
  for problem in model.random_problems(3000) {
    plan = find_soonest(problem, 0, ample).plan catch :impossible { continue }
    delays = model_delays(problem, plan)
    risks = find_risks(problem, plan, Effort(0))
    expect delays.all((id, _) => risks.any(risk => risk.course == id))
    for risk in risks {
      if risk.is_certain { expect delays.has(risk.course) } else { doubtful += 1 }
      truth = delays.get(risk.course) else continue
      match risk.finish {
        :exactly(_) | :no_way => expect risk.finish == truth
        :at_latest(term) => expect truth is :exactly(last) and term >= last
        :unknown => {}
      }
    }
  }

  expect doubtful > 0
}
