import ./delays { Delay }
import ./samples { course, pick, problem_of }
import ./substitutes { with_substitutes }

test "owns up to each search that gave up" {
  problem = problem_of(List.filled(3, course()), [pick("R", 3, [0, 1, 2])], max_credits: 3)
  plan = Plan { terms: [[0], [1], [2]], counted: [[0, 1, 2]] }
  risks = [
    Risk { course: 0, term: 0, is_certain: false, finish: :exactly(3) },
    Risk { course: 1, term: 1, is_certain: true, finish: :at_latest(4) },
    Risk { course: 2, term: 2, is_certain: true, finish: :unknown },
  ]

  refined = Refined { plan, may_be_lighter: true }
  lines = report(problem, refined, 2, risks, Delays {}).lines().map(line => Text(line))
  expect lines[..2] == [
    "BA: you can finish in Fall 2028.",
    "It may be possible sooner, though not before Spring 2028. A higher --effort searches longer.",
  ]
  expect lines[4] == "  ? C0    3  R"
  expect lines[12..17] == [
    "Failing one of these",
    "  ? C0  Fall 2027    may postpone graduation to Spring 2029",
    "  ! C1  Spring 2028  postpones graduation, to Fall 2029 at the latest",
    "  ! C2  Fall 2028    postpones graduation",
    "A higher --effort may settle those marked ?.",
  ]
  expect lines.last_items(2) == [
    "Credits: 0 earned + 9 planned = 9",
    "Fewer new credits may be enough, but that search gave up. A higher --effort searches longer.",
  ]
}

test "says whether a completed course has to stay, or its search gave up" {
  requirements = [pick("A", 2, [0, 1]), pick("B", 1, [0, 2])]
  problem = problem_of(List.filled(3, course()), requirements, completed: [0])
  plan = Plan { terms: [[1, 2]], counted: [[0, 1], [2]] }
  stays = "C0 would complete B, but no plan as short was found that meets A without it.\n"
  expect declined_moves(problem, plan, []) == stays
  expect declined_moves(problem, plan, [1])
    == stays + "That search gave up, so there may be one. A higher --effort searches longer.\n"
}

test "says so if it gave up on a requirement that no one move would satisfy" {
  courses = [course(), course(), course(6), course(), course()]
  requirements = [pick("A", 2, [1, 3, 4]), pick("B", 0, [0, 1, 2], credits: 6)]
  problem = problem_of(courses, requirements, completed: [0, 1])
  plan = Plan { terms: [[2, 3]], counted: [[1, 3], [2]] }
  expect declined_moves(problem, plan, []) == ""
  expect declined_moves(problem, plan, [1])
    == "Your completed courses may be enough for B too, but that search gave up."
      + " A higher --effort searches longer.\n"
}

test "a course is a free elective if a required one meets the prerequisite that it could" {
  courses = [course(), course(), course(after: [[0, 1]])]
  problem = problem_of(courses, [pick("R", 2, [0, 2])], total_credits: 9)
  plan = Plan { terms: [[0, 1], [2]], counted: [[0, 2]] }
  expect schedule(problem, plan, []).lines()[2] == "    C1    3  free elective"
}

test "a course that she chose and that counts toward nothing is her choice, and its prerequisite isn't free" {
  courses = [course(), course(after: [[0]]), course(after: [[1]])]
  problem = problem_of(courses, [pick("R", 1, [2])], choices: [:taking(1), :pinning(2, 2)])
  rows = schedule(problem, Plan { terms: [[0], [1], [2]], counted: [[2]] }, [])
  expect rows.lines().filter(line => line.starts_with(" ")).map(line => Text(line))
    == ["    C0    3  prerequisite of C1", "    C1    3  your choice", "    C2    3  R"]
}

test "a substitute is marked only under a requirement that would take the other course" {
  courses = [course(), course(), course(also: ["B"]), course(), course()]
  needed = [pick("A", 2, [0, 1]), pick("B", 1, [2])]
  problem = with_substitutes(problem_of(courses, needed, completed: [3, 2, 1], substitutes: [
    (2, 0),
    (3, 4),
  ]))
  expect requirements(problem, Plan { terms: [], counted: [[2, 1], [2]] })
    == "What counts toward what\n"
      + "  A                 completed  C1, C2 (for C0)\n"
      + "  B                 completed  C2\n"
      + "  (no requirement)  completed  C3\n"
}

test "never says that her choices cost nothing if a search gave up" {
  problem = problem_of([course()], [], choices: [:taking(0), :away(0)])
  doubt = "  There may be more. A higher --effort searches longer.\n"
  expect choice_costs(problem, Delays { may_be_more: true }) == "What your choices cost\n" + doubt

  alone: List<Delay> = [Delay { choice: :away(0), term_count: 1 }]
  expect choice_costs(problem, Delays { alone, together: 0, may_be_more: true })
    == "What your choices cost\n"
      + "  Without being away in Fall 2027, you could finish in Fall 2027.\n"
      + "  Without any of them, you could finish now.\n"
      + doubt
}
