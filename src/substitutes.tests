import ./plan { Plan }
import ./samples { course, including, pick, problem_of }

// She has completed C0, which has 3 credits, in place of C1, which has 4.
fn substituted(requirements: [Requirement], others: [Course] = [course()]) -> Problem {
  courses = [course(3), course(4)] + others
  with_substitutes(problem_of(courses, requirements, completed: [0], substitutes: [(0, 1)]))
}

fn all_of(name: Str, among: [CourseId]) -> Requirement {
  var requirement = pick(name, among.size, among)
  requirement.quotas[0].needs_all = true
  requirement
}

test "a substitute meets the other course's prerequisites and its own, and no more" {
  problem =
    substituted([], [course(after: [[1]]), course(after: [[0], [1]]), course(after: [[1], [2]])])
  expect Plan { terms: [[2, 3], [4]], counted: [] }.is_valid(problem)
  expect not Plan { terms: [[2, 3, 4]], counted: [] }.is_valid(problem)
}

test "a substitute counts where either course would, and nowhere else" {
  plan = Plan { terms: [], counted: [[0]] }
  expect plan.is_valid(substituted([pick("R", 1, [1])]))
  expect plan.is_valid(substituted([pick("R", 1, [0])]))
  expect plan.is_valid(substituted([including(pick("R", 1, [1, 2]), 1, [1])]))
  expect not plan.is_valid(substituted([pick("R", 1, [2])]))
  expect not plan.is_valid(substituted([including(pick("R", 1, [1, 2]), 1, [2])]))
}

test "a substitute brings its own credits, once" {
  plan = Plan { terms: [], counted: [[0]] }
  expect plan.is_valid(substituted([pick("R", 0, [1], credits: 3)]))
  expect not plan.is_valid(substituted([pick("R", 0, [0, 1], credits: 3.01)]))
  expect plan.total_credits(substituted([])) == 3
}

test "a substitute fills both places in a list that's all needed, but is one course toward a number" {
  plan = Plan { terms: [[2]], counted: [[0, 2]] }
  alone = Plan { terms: [], counted: [[0]] }
  for requirement in [all_of("R", [0, 1, 2]), all_of("R", [1, 2]), pick("R", 2, [0, 1, 2])] {
    expect plan.is_valid(substituted([requirement]))
    expect not alone.is_valid(substituted([requirement]))
  }
}

test "a substitute counts twice only if the catalog allows it of that very course" {
  sharer = each(0, 1)
  var problem = problem_of(
    [course(), course()],
    [pick("A", 1, [0]), pick("B", 1, [1])],
    completed: [0],
    substitutes: [(0, 1)],
  )
  problem.catalog.courses[sharer].also_counts_toward = ["B"]
  expect Plan { terms: [], counted: [[0], [0]] }.is_valid(with_substitutes(problem))
    == (sharer == 0)
}
