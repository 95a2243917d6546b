// What she's told when searches give up, and that a higher --effort settles it.
import server/scenarios { CommandResult }
import ./files { Catalog, Course, Credits, Degree, Requirement, Student, gradpath }

with scenarios

// These come to just what the two halves need together. But each has an even number of credits, so
// they can't be split into two odd halves, and it takes a long search to see that.
fn even_courses(offered: [Text]) -> List<Course> {
  List.filled_by(21, at => Course {
    code: "C{at + 1}",
    credits: Credits(2 * (at + 1)),
    offered: offered.list(),
  })
}

const odd_halves = Degree {
  requirements: [Requirement { name: "A", credits: 231 }, Requirement { name: "B", credits: 231 }],
}

test "exits with 4 if it gives up, and settles the case with more effort" {
  catalog = Catalog { terms: ["Fall"], courses: even_courses(offered: ["Fall"]) }
  student = Student { max_credits: Map.of_pairs([("Fall", 60)]) }
  expect gradpath(catalog, odd_halves, student) == CommandResult {
    exit_code: 4,
    stderr: "gradpath: found no plan, though there may be one. A higher --effort searches longer.\n",
  }

  expect gradpath(catalog, odd_halves, student, "--effort 100").exit_code == 1
}

const only_x_is_offered = Catalog {
  terms: ["Fall"],
  courses: even_courses(offered: []) + [Course { code: "X", credits: 1, offered: ["Fall"] }],
}

const passed_all_but_x = Student {
  max_credits: Map.of_pairs([("Fall", 15)]),
  completed: even_courses(offered: []).map(course => course.code),
}

test "ends by saying that the search for fewer credits gave up, whatever else did" {
  expected = """
    BA: you can finish in Fall 2027.
    It may be possible sooner. A higher --effort searches longer.

    Fall 2027: 1 credit
      ? X    1  B

    Failing one of these
      ? X  Fall 2027  may postpone graduation to Fall 2028
    A higher --effort may settle those marked ?.

    What counts toward what
      A  completed  C5, C16, C17, C18, C19, C20, C21
      B  completed  C1, C2, C3, C4, C6, C7, C8
         completed  C9, C10, C11, C12, C13, C14, C15
         planned    X

    Your completed courses may be enough for B too, but that search gave up. A higher --effort searches longer.

    Credits: 462 earned + 1 planned = 463
    Fewer new credits may be enough, but that search gave up. A higher --effort searches longer.

    """
  expect gradpath(only_x_is_offered, odd_halves, passed_all_but_x)
    == CommandResult { stdout: expected }
}

test "a higher --effort settles each doubt that says it may" {
  set_time_limit(120s)
  expected = """
    BA: the soonest you can finish is Fall 2027.

    Fall 2027: 1 credit
      ! X    1  B

    Failing one of these
      ! X  Fall 2027  postpones graduation to Fall 2028

    What counts toward what
      A  completed  C5, C16, C17, C18, C19, C20, C21
      B  completed  C1, C2, C3, C4, C6, C7, C8
         completed  C9, C10, C11, C12, C13, C14, C15
         planned    X

    Credits: 462 earned + 1 planned = 463

    """
  expect gradpath(only_x_is_offered, odd_halves, passed_all_but_x, "--effort 100")
    == CommandResult { stdout: expected }
}

test "a higher --effort settles what her choices cost" {
  heading = "\nWhat your choices cost\n"
  student = Student { ..passed_all_but_x, wanted: ["X"] }
  expect gradpath(only_x_is_offered, odd_halves, student).stdout
    .contains(heading + "  There may be more. A higher --effort searches longer.\n\n")
  expect gradpath(only_x_is_offered, odd_halves, student, "--effort 100").stdout
    .contains(heading + "  Nothing: you couldn't finish sooner without them.\n\n")
}
