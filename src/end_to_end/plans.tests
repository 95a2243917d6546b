// What a plan prints, and what she's told if there's none.
import server/scenarios { CommandResult }
import ./files { Catalog, Course, Degree, Requirement, Student, fall_and_spring, gradpath }

with scenarios

const small_catalog = Catalog {
  terms: ["Spring", "Summer", "Fall"],
  courses: [
    Course { code: "A", title: "First", credits: 1.1, offered: ["Fall", "Spring"] },
    Course { code: "B", title: "Second", credits: 2.2, offered: ["Fall"], prerequisites: ["A"] },
    Course { code: "C", title: "Third", credits: 3, offered: ["Summer"] },
  ],
}

const no_summers = Student { max_credits: fall_and_spring(9), completed: [] }

test "prints each term that she attends, the risks and exact totals" {
  expected = """
    BA: the soonest you can finish is Fall 2028.

    Fall 2027: 1.1 credits
        A  First   1.1  prerequisite of B

    Spring 2028: nothing to take

    Fall 2028: 2.2 credits
      ! B  Second  2.2  Major

    Failing one of these
      ! B  Fall 2028  postpones graduation to Fall 2029

    What counts toward what
      Major  planned  B

    Credits: 0 earned + 3.3 planned = 3.3

    """
  degree = Degree { requirements: [Requirement { name: "Major", from: ["B"] }] }
  expect gradpath(small_catalog, degree, no_summers) == CommandResult { stdout: expected }
}

test "says so if she has finished" {
  expected = """
    BA: you have already met every requirement.

    What counts toward what
      Major             completed  B
      (no requirement)  completed  C

    Credits: 5.2 earned + 0 planned = 5.2

    """
  degree = Degree { requirements: [Requirement { name: "Major", from: ["B"] }] }
  student = Student { ..no_summers, completed: ["B", "C"] }
  expect gradpath(small_catalog, degree, student) == CommandResult { stdout: expected }
}

test "says why a completed course stays where it is" {
  degree = Degree {
    requirements: [
      Requirement { name: "Major", from: ["A", "C"] },
      Requirement { name: "Minor", from: ["B", "C"], courses: 1 },
    ],
  }

  expect gradpath(small_catalog, degree, Student { ..no_summers, completed: ["C"] }).stdout
    .contains(
      "\nC would complete Minor, but no plan as short was found that meets Major without it.\n"
    )
}

test "says which completed courses are listed more than once, and counts each once" {
  expected = """
    BA: the soonest you can finish is Fall 2027.

    Fall 2027: 3 credits
      ! ART 100  Drawing  3  free elective

    Failing one of these
      ! ART 100  Fall 2027  postpones graduation to Spring 2028

    What counts toward what
      Writing           completed  ENG 101
      (no requirement)  completed  MUS 105, PE 110

    MUS 105 is listed 4 times, and counts once. If each time earned credit, add the rest to other_credits.
    PE 110 is listed 2 times, and counts once. If each time earned credit, add the rest to other_credits.

    Credits: 5 earned + 3 planned = 8, of 8 needed

    """
  catalog = Catalog {
    courses: [
      Course { code: "MUS 105", title: "Choir", credits: 1 },
      Course { code: "ENG 101", title: "Composition", credits: 3 },
      Course { code: "PE 110", title: "Swimming", credits: 1 },
      Course { code: "ART 100", title: "Drawing", credits: 3 },
    ],
  }

  degree = Degree {
    total_credits: 8,
    requirements: [Requirement { name: "Writing", from: ["ENG 101"] }],
  }

  student = Student {
    max_credits: fall_and_spring(18),
    completed: ["PE 110", "MUS 105", "ENG 101", "MUS 105", "PE 110", "MUS 105", "MUS 105"],
  }

  expect gradpath(catalog, degree, student) == CommandResult { stdout: expected }
}

test "a course that stays comes before one that's listed twice, each in its own paragraph" {
  expected = """
    BA: the soonest you can finish is Fall 2027.

    Fall 2027: 5 credits
      ! ENG 210  Poetry           3  English
      ! COM 100  Public Speaking  2  Communication

    Failing one of these
      ! ENG 210  Fall 2027  postpones graduation to Spring 2028
      ! COM 100  Fall 2027  postpones graduation to Fall 2028

    What counts toward what
      English        completed  ENG 101
                     planned    ENG 210
      Communication  planned    COM 100

    ENG 101 would complete Communication, but no plan as short was found that meets English without it.

    ENG 101 is listed 2 times, and counts once. If each time earned credit, add the rest to other_credits.

    Credits: 3 earned + 5 planned = 8

    """
  catalog = Catalog {
    courses: [
      Course { code: "ENG 101", title: "Composition", credits: 3 },
      Course { code: "ENG 210", title: "Poetry", credits: 3 },
      Course { code: "COM 100", title: "Public Speaking", credits: 2, offered: ["Fall"] },
    ],
  }

  degree = Degree {
    requirements: [
      Requirement { name: "English", from: ["ENG 101", "ENG 210"] },
      Requirement { name: "Communication", from: ["ENG 101", "COM 100"], courses: 1 },
    ],
  }

  student = Student { completed: ["ENG 101", "ENG 101"] }
  expect gradpath(catalog, degree, student) == CommandResult { stdout: expected }
}

test "lists completed courses in the catalog's order, seven to a line" {
  expected = """
    Certificate: you have already met every requirement.

    What counts toward what
      History           completed  HIST 101, HIST 102, HIST 103, HIST 104, HIST 105, HIST 106, HIST 107
                        completed  HIST 108
      (no requirement)  completed  PE 110

    Credits: 27.25 earned + 0 planned = 27.25, of 27 needed

    """
  codes = List.filled_by(8, at => "HIST {101 + at}")
  history = codes.map(code => Course { code, title: "History", credits: 3 })
  catalog = Catalog {
    courses: history + [Course { code: "PE 110", title: "Swimming", credits: 0.5 }],
  }

  degree = Degree {
    name: "Certificate",
    total_credits: 27,
    requirements: [Requirement { name: "History", from: codes }],
  }

  student = Student { completed: (codes + ["PE 110"]).reversed(), other_credits: 2.75 }
  expect gradpath(catalog, degree, student) == CommandResult { stdout: expected }
}

test "takes the lightest prerequisite that comes in time, and one that earns nothing" {
  expected = """
    Minor in Physics: the soonest you can finish is Winter 2028.

    Fall 2027: 3.5 credits
      ! MATH 150  Short Calculus  3.5  prerequisite of PHYS 201
      ! LAB 000   Lab Safety        0  prerequisite of PHYS 201

    Winter 2028: 4 credits
      ! PHYS 201  Mechanics         4  Core

    Failing one of these
      ! MATH 150  Fall 2027    postpones graduation to Winter 2029
      ! LAB 000   Fall 2027    postpones graduation to Winter 2029
      ! PHYS 201  Winter 2028  postpones graduation to Winter 2029

    What counts toward what
      Core  planned  PHYS 201

    Credits: 1.5 earned + 7.5 planned = 9, of 9 needed

    """
  catalog = Catalog {
    terms: ["Winter", "Spring", "Summer", "Fall"],
    courses: [
      Course { code: "MATH 140", title: "Calculus", credits: 5, offered: ["Fall"] },
      Course { code: "MATH 150", title: "Short Calculus", credits: 3.5, offered: ["Fall"] },
      Course { code: "MATH 160", title: "Spring Calculus", credits: 2, offered: ["Spring"] },
      Course { code: "LAB 000", title: "Lab Safety", credits: 0, offered: ["Fall"] },
      Course {
        code: "PHYS 201",
        title: "Mechanics",
        credits: 4,
        offered: ["Winter"],
        prerequisites: ["MATH 140 or MATH 150 or MATH 160", "LAB 000"],
      },
    ],
  }

  degree = Degree {
    name: "Minor in Physics",
    total_credits: 9,
    requirements: [Requirement { name: "Core", from: ["PHYS 201"] }],
  }

  student = Student {
    max_credits: Map.of_pairs([("Fall", 12), ("Winter", 12), ("Spring", 12)]),
    other_credits: 1.5,
  }

  expect gradpath(catalog, degree, student) == CommandResult { stdout: expected }
}

test "exits with 1 if no plan exists, and says why" {
  degree = Degree { requirements: [Requirement { name: "Major", from: ["C"] }] }
  expect gradpath(small_catalog, degree, no_summers) == CommandResult {
    exit_code: 1,
    stderr: "gradpath: no plan earns this degree: too few of the courses for Major can be taken\n"
      + "  C isn't offered in a term that you attend\n",
  }
}

test "follows a required course back to a prerequisite that she can't take" {
  catalog = Catalog {
    terms: ["Spring", "Summer", "Fall"],
    courses: [
      Course { code: "GEO 200", title: "Field Methods", credits: 3, offered: ["Summer"] },
      Course { code: "GEO 300", title: "Mapping", credits: 3, prerequisites: ["GEO 200"] },
    ],
  }

  degree = Degree { name: "BS", requirements: [Requirement { name: "Core", from: ["GEO 300"] }] }
  expect gradpath(catalog, degree) == CommandResult {
    exit_code: 1,
    stderr: "gradpath: no plan earns this degree: too few of the courses for Core can be taken\n"
      + "  GEO 300 needs GEO 200 first\n"
      + "  GEO 200 isn't offered in a term that you attend\n",
  }
}

test "names the requirements that compete for courses, and no other" {
  catalog = Catalog {
    courses: [
      Course { code: "BIO 101", title: "Biology", credits: 4 },
      Course { code: "CHEM 101", title: "Chemistry", credits: 4 },
      Course { code: "ENG 101", title: "Composition", credits: 3 },
    ],
  }

  degree = Degree {
    name: "BS",
    requirements: [
      Requirement { name: "Core", from: ["BIO 101", "CHEM 101"] },
      Requirement { name: "Writing", from: ["ENG 101"] },
      Requirement { name: "Science", from: ["BIO 101", "CHEM 101"], courses: 1 },
    ],
  }

  expect gradpath(catalog, degree) == CommandResult {
    exit_code: 1,
    stderr: "gradpath: no plan earns this degree:"
      + " these requirements need the same courses, which can't count twice: Core, Science\n",
  }
}
