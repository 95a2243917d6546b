import ./model
import ./samples { ample }

fn soonest_without(problem: Problem, dropped: [Choice]) -> Size? {
  count =
    try model.soonest(model.without(problem, dropped), model.mask_of(problem.student.completed))
  Size(count)
}

// Drops each choice in turn, and then all of them.
fn model_delays(problem: Problem, term_count: Size) -> Delays {
  choices = problem.student.choices.keys()
  var delays = Delays {}, best = term_count
  for choice in choices {
    needed = soonest_without(problem, [choice]) else panic("her plan would still do")
    if needed < term_count { delays.alone.push(Delay { choice, term_count: needed }) }
    best = min(best, needed)
  }

  if soonest_without(problem, choices) is some(needed) and needed < best {
    delays.together = needed
  }

  delays
}

test "finds the same delays as the model, with the same dates" {
  var alone = 0, together = 0, free = 0
  for seed in 0..6000 {
    problem = model.random_problem(seed, :steered)
    term_count = soonest_without(problem, []) else continue
    delays = find_delays(problem, term_count, ample)
    expect delays == model_delays(problem, term_count)
    alone += delays.alone.size
    if delays.together is not none { together += 1 }
    if delays == Delays {} { free += 1 }
  }

  expect alone > 500 and together > 100 and free > 500
}

test "when its searches give up, each date can be met, and it owns up to what it missed" {
  var missed = 0
  for seed in 0..6000 {
    problem = model.random_problem(seed, :steered)
    term_count = soonest_without(problem, []) else continue
    delays = find_delays(problem, term_count, Effort(0))
    if Delays { ..delays, may_be_more: false } != model_delays(problem, term_count) {
      expect delays.may_be_more
      missed += 1
    }

    for delay in delays.alone {
      expect soonest_without(problem, [delay.choice]) is some(needed)
        and needed <= delay.term_count < term_count
    }

    if delays.together is some(count) {
      expect soonest_without(problem, problem.student.choices.keys()) is some(needed)
        and needed <= count < term_count
    }
  }

  expect missed > 0
}
