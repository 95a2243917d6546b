import random
import ./model
import ./samples { course, pick, problem_of }

const four = List.filled(4, course())

test "a spare completed course takes the place of a planned one" {
  problem = problem_of(four, [pick("A", 2, [0, 1, 2])], completed: [2])
  expect reassigned(problem, [[0, 1]]) == [[2, 0]]
}

test "a course that she chose takes the place of a planned one, but not of a completed one" {
  requirements = [pick("A", 2, [0, 1, 2, 3])]
  problem = problem_of(four, requirements, completed: [3], choices: [:taking(1), :pinning(2, 0)])
  expect reassigned(problem, [[0, 3]]) == [[3, 1]]
  expect reassigned(problem, [[0, 2]]) == [[3, 2]]
}

test "a completed course moves when its requirement can do without it" {
  problem = problem_of(four, [pick("A", 1, [1, 2]), pick("B", 1, [0, 1])], completed: [0, 1])
  expect reassigned(problem, [[2], [0, 1]]) == [[1], [0]]
}

test "a completed course stays in a requirement that it satisfies" {
  problem = problem_of(four, [pick("A", 1, [0, 1]), pick("B", 1, [0, 2])], completed: [0])
  expect moves(problem, [[0], [2]]).is_empty()
  expect reassigned(problem, [[0], [2]]) == [[0], [2]]
}

test "a move that would leave the plan short is listed, and not made" {
  problem = problem_of(four, [pick("A", 2, [0, 1]), pick("B", 1, [0, 2])], completed: [0])
  expect moves(problem, [[0, 1], [2]]) == [Move { course: 0, from: 0, to: 1 }]
  expect reassigned(problem, [[0, 1], [2]]) == [[0, 1], [2]]
}

test "a course that may be shared satisfies a second requirement without leaving the first" {
  courses = [course(also: ["B"]), course()]
  problem = problem_of(courses, [pick("A", 1, [0]), pick("B", 1, [0, 1])], completed: [0])
  expect reassigned(problem, [[0], [1]]) == [[0], [0]]
}

// The proof says that no move is missed. This also shows that none is made up.
test "finds the same moves as the model, however the completed courses are counted" {
  var rng = random.new(1), move_count = 0
  for problem in model.random_problems(3000) {
    completed = problem.student.completed
    requirements = problem.degree.requirements
    var counted = List.filled(requirements.size, List<CourseId>())
    for id in completed {
      holder = rng.below(requirements.size + 1)
      for index, requirement in requirements {
        is_shared = problem.catalog.courses[id].also_counts_toward.has(requirement.name)
        if requirement.eligible.has(id)
            and (if is_shared { rng.chance(0.5) } else { index == holder }) {
          counted[index].push(id)
        }
      }
    }

    found = moves(problem, counted).map(move => (move.to, move.course))
    expect found.sorted() == model.moves(problem, counted).sorted()
    move_count += found.size
  }

  expect move_count > 500
}
