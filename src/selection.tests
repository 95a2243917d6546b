import ./samples { course, including, pick, problem_of }

fn settled(problem: Problem) -> Selection? {
  outlook = Outlook(problem, 8)
  var selection = Selection(problem, outlook)
  if selection.settle(outlook) { selection } else { none }
}

fn counted(problem: Problem) -> List<List<CourseId>>? {
  (try settled(problem)).requirements.map(progress => progress.counted)
}

test "a required course brings its prerequisites, and leaves their alternatives open" {
  courses = [course(after: [[1], [2, 3]]), course(4), course(), course()]
  selection = settled(problem_of(courses, [pick("R", 1, [0])])) else panic("it can be met")
  expect selection.chosen == Map.of_pairs([(0, [1].list()), (1, List<Int>())])
  expect selection.credits == 700
  expect selection.open_needs == [OpenNeed { course: 0, candidates: [2, 3] }]
}

test "a completed course is counted at once only if no other requirement wants it" {
  requirements = [pick("A", 2, [0, 1, 2, 3]), pick("B", 1, [1, 2, 3])]
  problem = problem_of(List.filled(4, course()), requirements, completed: [0, 1])
  expect counted(problem) == [[0].list(), List<Int>()]
}

test "one forced course can force another" {
  requirements = [including(pick("A", 2, [0, 1, 2, 3]), 1, [0, 1]), pick("B", 1, [0])]
  expect counted(problem_of(List.filled(4, course()), requirements)) == [[1].list(), [0].list()]
}

test "two requirements can have the same course only if it may be shared" {
  requirements = [pick("A", 1, [0]), pick("B", 1, [0])]
  expect counted(problem_of([course()], requirements)) is none
  expect counted(problem_of([course(also: ["B"])], requirements)) == [[0].list(), [0].list()]
}
