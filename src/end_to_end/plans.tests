// What a plan prints, and what she's told if there's none.
import server/scenarios { CommandResult }
import ./files { Catalog, Course, Degree, Requirement, Student, fall_and_spring, gradpath }

with scenarios

const small_catalog = Catalog {
  terms: ["Spring", "Summer", "Fall"],
  courses: [
    Course { code: "A", title: "First", credits: 1.1, offered: ["Fall", "Spring"] },
    Course { code: "B", title: "Second", credits: 2.2, offered: ["Fall"], prerequisites: ["A"] },
    Course { code: "C", title: "Third", credits: 3, offered: ["Summer"] },
  ],
}

const no_summers = Student { max_credits: fall_and_spring(9), completed: [] }

test "prints each term that she attends, the risks and exact totals" {
  expected = """
    BA: the soonest you can finish is Fall 2028.

    Fall 2027: 1.1 credits
        A  First   1.1  prerequisite of B

    Spring 2028: nothing to take

    Fall 2028: 2.2 credits
      ! B  Second  2.2  Major

    Failing one of these
      ! B  Fall 2028  postpones graduation to Fall 2029

    What counts toward what
      Major  planned  B

    Credits: 0 earned + 3.3 planned = 3.3

    """
  degree = Degree { requirements: [Requirement { name: "Major", from: ["B"] }] }
  expect gradpath(small_catalog, degree, no_summers) == CommandResult { stdout: expected }
}

test "says so if she has finished" {
  expected = """
    BA: you have already met every requirement.

    What counts toward what
      Major             completed  B
      (no requirement)  completed  C

    Credits: 5.2 earned + 0 planned = 5.2

    """
  degree = Degree { requirements: [Requirement { name: "Major", from: ["B"] }] }
  student = Student { ..no_summers, completed: ["B", "C"] }
  expect gradpath(small_catalog, degree, student) == CommandResult { stdout: expected }
}

test "says why a completed course stays where it is" {
  degree = Degree {
    requirements: [
      Requirement { name: "Major", from: ["A", "C"] },
      Requirement { name: "Minor", from: ["B", "C"], courses: 1 },
    ],
  }

  expect gradpath(small_catalog, degree, Student { ..no_summers, completed: ["C"] }).stdout
    .contains(
      "\nC would complete Minor, but no plan as short was found that meets Major without it.\n"
    )
}

test "says which completed courses are listed more than once, and counts each once" {
  expected = """
    BA: the soonest you can finish is Fall 2027.

    Fall 2027: 3 credits
      ! ART 100  Drawing  3  free elective

    Failing one of these
      ! ART 100  Fall 2027  postpones graduation to Spring 2028

    What counts toward what
      Writing           completed  ENG 101
      (no requirement)  completed  MUS 105, PE 110

    MUS 105 is listed 4 times, and counts once. If each time earned credit, add the rest to other_credits.
    PE 110 is listed 2 times, and counts once. If each time earned credit, add the rest to other_credits.

    Credits: 5 earned + 3 planned = 8, of 8 needed

    """
  catalog = Catalog {
    courses: [
      Course { code: "MUS 105", title: "Choir", credits: 1 },
      Course { code: "ENG 101", title: "Composition", credits: 3 },
      Course { code: "PE 110", title: "Swimming", credits: 1 },
      Course { code: "ART 100", title: "Drawing", credits: 3 },
    ],
  }

  degree = Degree {
    total_credits: 8,
    requirements: [Requirement { name: "Writing", from: ["ENG 101"] }],
  }

  student = Student {
    max_credits: fall_and_spring(18),
    completed: ["PE 110", "MUS 105", "ENG 101", "MUS 105", "PE 110", "MUS 105", "MUS 105"],
  }

  expect gradpath(catalog, degree, student) == CommandResult { stdout: expected }
}

test "exits with 1 if no plan exists, and says why" {
  degree = Degree { requirements: [Requirement { name: "Major", from: ["C"] }] }
  expect gradpath(small_catalog, degree, no_summers) == CommandResult {
    exit_code: 1,
    stderr: "gradpath: no plan earns this degree: too few of the courses for Major can be taken\n"
      + "  C isn't offered in a term that you attend\n",
  }
}
