// Completed courses that her adviser has approved in place of others.
import server/scenarios { CommandResult }
import ./files {
  Catalog, Condition, Course, Degree, Requirement, Student, fall_and_spring, gradpath, refusal,
}

with scenarios

const biostatistics = Course {
  code: "BIO 250",
  title: "Biostatistics",
  credits: 3,
  offered: ["Fall"],
}

const statistics = Course { code: "STAT 200", title: "Statistics", credits: 4 }
const programming = Course { code: "CS 101", title: "Programming", credits: 4 }

const machine_learning = Course {
  code: "CS 420",
  title: "Machine Learning",
  credits: 3,
  prerequisites: ["STAT 200"],
}

const data_catalog = Catalog { courses: [biostatistics, programming, machine_learning, statistics] }
const data_core = Requirement { name: "Core", from: ["CS 101", "CS 420", "STAT 200"] }

fn data_science(requirements: [Requirement]) -> Degree {
  Degree { name: "BS in Data Science", total_credits: 0, requirements: requirements.list() }
}

const biologist = Student {
  max_credits: fall_and_spring(6),
  completed: ["BIO 250"],
  substitutes: Map.of_pairs([("BIO 250", "STAT 200")]),
}

test "a substitute meets the other course's prerequisite, and still fills its own place" {
  expected = """
    BS in Data Science: the soonest you can finish is Fall 2027.

    Fall 2027: 3 credits
      ! CS 420  Machine Learning  3  Core

    Failing one of these
      ! CS 420  Fall 2027  postpones graduation to Spring 2028

    What counts toward what
      Core     planned    CS 420
      Science  completed  BIO 250

    Credits: 3 earned + 3 planned = 6

    """
  biology = Course { code: "BIO 101", title: "Biology", credits: 4, offered: ["Fall"] }
  catalog = Catalog { courses: [biostatistics, biology, machine_learning, statistics] }
  degree = data_science([
    Requirement { name: "Core", from: ["CS 420"] },
    Requirement { name: "Science", from: ["BIO 101", "BIO 250"], courses: 1 },
  ])
  expect gradpath(catalog, degree, biologist) == CommandResult { stdout: expected }
}

test "a substitute fills the other course's place in a list" {
  expected = """
    BS in Data Science: the soonest you can finish is Fall 2027.

    Fall 2027: 3 credits
      ! CS 420  Machine Learning  3  Core

    Failing one of these
      ! CS 420  Fall 2027  postpones graduation to Spring 2028

    What counts toward what
      Core  completed  BIO 250 (for STAT 200), CS 101
            planned    CS 420

    Credits: 7 earned + 3 planned = 10

    """
  student = Student { ..biologist, completed: ["CS 101", "BIO 250"] }
  expect gradpath(data_catalog, data_science([data_core]), student)
    == CommandResult { stdout: expected }
}

test "a substitute fills the other course's place by its tags" {
  expected = """
    BS in Data Science: the soonest you can finish is Fall 2027.

    Fall 2027: 3 credits
      ! CS 310  Databases  3  Electives

    Failing one of these
      ! CS 310  Fall 2027  postpones graduation to Fall 2028

    What counts toward what
      Electives  completed  BIO 330 (for CS 410)
                 planned    CS 310

    Credits: 3 earned + 3 planned = 6

    """
  catalog = Catalog {
    courses: [
      Course { code: "BIO 330", title: "Bioinformatics", credits: 3, offered: ["Spring"] },
      Course { code: "CS 310", title: "Databases", credits: 3, offered: ["Fall"], tags: ["cs"] },
      Course {
        code: "CS 410",
        title: "Data Mining",
        credits: 3,
        offered: ["Spring"],
        prerequisites: ["CS 310"],
        tags: ["cs", "advanced"],
      },
    ],
  }

  electives = Requirement {
    name: "Electives",
    tag: "cs",
    courses: 2,
    including: [Condition { tag: "advanced", courses: 1 }],
  }

  student = Student {
    ..biologist,
    completed: ["BIO 330"],
    substitutes: Map.of_pairs([("BIO 330", "CS 410")]),
  }

  expect gradpath(catalog, data_science([electives]), student) == CommandResult { stdout: expected }
}

test "a substitute brings its own credits, and the other course can't make up the rest" {
  expected = """
    BS in Data Science: the soonest you can finish is Fall 2027.

    Fall 2027: 6 credits
      ! MATH 110  Spreadsheets  1  Mathematics
      ! SPAN 101  Spanish       5  free elective

    Failing one of these
      ! MATH 110  Fall 2027  postpones graduation to Fall 2028
      ! SPAN 101  Fall 2027  postpones graduation to Fall 2028

    What counts toward what
      Mathematics  completed  BIO 250 (for STAT 200)
                   planned    MATH 110

    Credits: 3 earned + 6 planned = 9, of 8 needed

    """
  spreadsheets = Course { code: "MATH 110", title: "Spreadsheets", credits: 1, offered: ["Fall"] }
  spanish = Course { code: "SPAN 101", title: "Spanish", credits: 5, offered: ["Fall"] }
  catalog = Catalog { courses: [biostatistics, spreadsheets, spanish, statistics] }
  mathematics = Requirement { name: "Mathematics", from: ["MATH 110", "STAT 200"], credits: 4 }
  degree = Degree { ..data_science([mathematics]), total_credits: 8 }
  expect gradpath(catalog, degree, biologist) == CommandResult { stdout: expected }
}

test "a substitute isn't a choice, and stands without them and after a failure" {
  expected = """
    BS in Data Science: the soonest you can finish is Fall 2028.

    What your choices cost
      Without being away in Spring 2028, you could finish in Spring 2028.

    Fall 2027: 3 credits
      ! CS 420  Machine Learning  3  Core

    Fall 2028: 3 credits
      ! CS 490  Project           3  Core

    Failing one of these
      ! CS 420  Fall 2027  postpones graduation to Spring 2029
      ! CS 490  Fall 2028  postpones graduation to Spring 2029

    What counts toward what
      Core  completed  BIO 250 (for STAT 200)
            planned    CS 420, CS 490

    Credits: 3 earned + 6 planned = 9

    """
  catalog = Catalog {
    courses: [
      biostatistics,
      Course { ..machine_learning, offered: ["Fall"] },
      Course { code: "CS 490", title: "Project", credits: 3, prerequisites: ["CS 420"] },
      statistics,
    ],
  }

  degree = data_science([Requirement { name: "Core", from: ["CS 420", "CS 490", "STAT 200"] }])
  student = Student { ..biologist, away: ["Spring 2028"] }
  expect gradpath(catalog, degree, student) == CommandResult { stdout: expected }
}

test "a substitute's own tag meets a condition, but not the tag of a course that wouldn't count" {
  (tagged, listed, expected) = each(
    (
      "BIO 250",
      "STAT 200",
      "  R  completed  BIO 250 (for STAT 200)\n\nCredits: 3 earned + 0 planned",
    ),
    ("STAT 200", "BIO 250", "Credits: 3 earned + 4 planned"),
  )
  var catalog = copy data_catalog
  for edit course in catalog.courses {
    if course.code == "CS 101" or course.code == tagged { course.tags = ["lab"] }
  }

  requirement = Requirement {
    name: "R",
    from: ["CS 101", listed],
    courses: 1,
    including: [Condition { tag: "lab", courses: 1 }],
  }

  expect gradpath(catalog, data_science([requirement]), biologist).stdout.contains(expected)
}

test "a substitute doesn't inherit the other course's right to count twice" {
  expected = """
    BS: the soonest you can finish is Spring 2028.

    Fall 2027: nothing to take

    Spring 2028: 3 credits
      ! MATH 150  Short Calculus  3  Quantitative

    Failing one of these
      ! MATH 150  Spring 2028  postpones graduation to Spring 2029

    What counts toward what
      Core          completed  BIO 250 (for STAT 200)
      Quantitative  planned    MATH 150

    Credits: 3 earned + 3 planned = 6

    """
  catalog = Catalog {
    courses: [
      biostatistics,
      Course { code: "MATH 150", title: "Short Calculus", credits: 3, offered: ["Spring"] },
      Course { ..statistics, also_counts_toward: ["Quantitative"] },
    ],
  }

  degree = Degree {
    name: "BS",
    requirements: [
      Requirement { name: "Core", from: ["STAT 200"] },
      Requirement { name: "Quantitative", from: ["STAT 200", "MATH 150"], courses: 1 },
    ],
  }

  student = Student { ..biologist, max_credits: fall_and_spring(15) }
  expect gradpath(catalog, degree, student) == CommandResult { stdout: expected }
}

test "has no plan if two requirements can't do without one substitute" {
  degree = data_science([data_core, Requirement { name: "Science", from: ["BIO 250"] }])
  expect gradpath(data_catalog, degree, biologist) == CommandResult {
    exit_code: 1,
    stderr: "gradpath: no plan earns this degree:"
      + " these requirements need the same courses, which can't count twice: Core, Science\n"
      + "  STAT 200 is replaced by BIO 250\n",
  }
}

test "exits with 2 for a mistake in her substitutes, and names the course" {
  passed_both = Student { ..biologist, completed: ["CS 101", "BIO 250"] }
  (student, message) = each(
    (
      Student { ..biologist, completed: ["CS 101"] },
      "BIO 250 is a substitute, but isn't completed",
    ),
    (
      Student { ..passed_both, wanted: ["STAT 200"] },
      "STAT 200 is replaced by BIO 250, and is also in your choices",
    ),
    (
      Student {
        ..passed_both,
        substitutes: Map.of_pairs([("BIO 250", "STAT 200"), ("CS 101", "STAT 200")]),
      },
      "STAT 200 is replaced twice",
    ),
  )
  expect gradpath(data_catalog, data_science([data_core]), student) == refusal("student: {message}")
}
