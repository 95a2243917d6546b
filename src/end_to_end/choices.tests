// Her choices and dated limits: how they steer a plan, and what she's told that they cost.
import server/scenarios { CommandResult }
import ./files { Catalog, Course, Degree, Requirement, Student, fall_and_spring, gradpath, refusal }

with scenarios

const catalog = Catalog {
  terms: ["Spring", "Summer", "Fall"],
  courses: [
    Course { code: "CS 101", title: "Programming", credits: 4 },
    Course {
      code: "CS 201",
      title: "Data Structures",
      credits: 4,
      offered: ["Spring", "Summer", "Fall"],
      prerequisites: ["CS 101"],
    },
    Course { code: "CS 310", title: "Databases", credits: 3, prerequisites: ["CS 201"] },
    Course {
      code: "CS 420",
      title: "Machine Learning",
      credits: 4,
      offered: ["Spring"],
      prerequisites: ["CS 201", "STAT 200"],
    },
    Course { code: "STAT 200", title: "Statistics", credits: 3 },
    Course { code: "ART 100", title: "Drawing", credits: 2, offered: ["Fall"] },
    Course { code: "PE 110", title: "Swimming", credits: 1 },
    Course { code: "GEO 300", title: "Field School", credits: 6, offered: ["Summer"] },
  ],
}

const core = Requirement { name: "Core", from: ["CS 101", "CS 201"] }
const elective = Requirement { name: "Elective", from: ["CS 310", "CS 420"], courses: 1 }
const degree = Degree { name: "BS", total_credits: 0, requirements: [core, elective] }

test "dated limits lower one term and open another, whose course she can't retake" {
  expected = """
    BS: the soonest you can finish is Fall 2028.

    Fall 2027: nothing to take

    Spring 2028: 4 credits
      ! CS 101   Programming      4  Core

    Summer 2028: 6 credits
      ! GEO 300  Field School     6  Field work

    Fall 2028: 4 credits
      ! CS 201   Data Structures  4  Core

    Failing one of these
      ! CS 101   Spring 2028  postpones graduation to Spring 2029
      ! GEO 300  Summer 2028  leaves no way to graduate
      ! CS 201   Fall 2028    postpones graduation to Spring 2029

    What counts toward what
      Core        planned  CS 101, CS 201
      Field work  planned  GEO 300

    Credits: 0 earned + 14 planned = 14

    """
  field_work = Requirement { name: "Field work", from: ["GEO 300"] }
  student = Student {
    max_credits: Map.of_pairs([("Fall", 7), ("Spring", 7), ("Fall 2027", 3), ("Summer 2028", 6)]),
  }

  expect gradpath(catalog, Degree { ..degree, requirements: [core, field_work] }, student)
    == CommandResult { stdout: expected }
}

test "a course that she wants meets a requirement, and costs her a term" {
  expected = """
    BS: the soonest you can finish is Spring 2029.

    What your choices cost
      Without taking CS 420, you could finish in Fall 2028.

    Fall 2027: 7 credits
        CS 101    Programming       4  Core
        STAT 200  Statistics        3  prerequisite of CS 420

    Spring 2028: 4 credits
        CS 201    Data Structures   4  Core

    Fall 2028: nothing to take

    Spring 2029: 4 credits
      ! CS 420    Machine Learning  4  Elective

    Failing one of these
      ! CS 420  Spring 2029  postpones graduation to Spring 2030

    What counts toward what
      Core      planned  CS 101, CS 201
      Elective  planned  CS 420

    Credits: 0 earned + 15 planned = 15

    """
  student = Student { max_credits: fall_and_spring(7), wanted: ["CS 420"] }
  expect gradpath(catalog, degree, student) == CommandResult { stdout: expected }
}

test "two pins cost her a term only together" {
  expected = """
    BS: the soonest you can finish is Fall 2028.

    What your choices cost
      Without any of them, you could finish in Spring 2028.

    Fall 2027: 2 credits
        ART 100  Drawing          2  your choice

    Spring 2028: 4 credits
      ! CS 201   Data Structures  4  Core

    Fall 2028: 3 credits
      ! CS 310   Databases        3  Elective

    Failing one of these
      ! CS 201  Spring 2028  postpones graduation to Spring 2029
      ! CS 310  Fall 2028    postpones graduation to Spring 2029

    What counts toward what
      Core      completed  CS 101
                planned    CS 201
      Elective  planned    CS 310

    Credits: 4 earned + 9 planned = 13

    """
  student = Student {
    max_credits: fall_and_spring(5),
    completed: ["CS 101"],
    pinned: Map.of_pairs([("Fall 2027", ["ART 100"]), ("Fall 2028", ["CS 310"])]),
  }

  expect gradpath(catalog, degree, student) == CommandResult { stdout: expected }
}

test "another free elective replaces one that she avoids, at no cost" {
  expected = """
    BS: the soonest you can finish is Fall 2027.

    What your choices cost
      Nothing: you couldn't finish sooner without them.

    Fall 2027: 5 credits
      ! CS 310   Databases  3  Elective
      ! ART 100  Drawing    2  free elective

    Failing one of these
      ! CS 310   Fall 2027  postpones graduation to Spring 2028
      ! ART 100  Fall 2027  postpones graduation to Spring 2028

    What counts toward what
      Core      completed  CS 101, CS 201
      Elective  planned    CS 310

    Credits: 8 earned + 5 planned = 13, of 12 needed

    """
  student = Student {
    max_credits: fall_and_spring(5),
    completed: ["CS 101", "CS 201"],
    avoid: ["PE 110"],
  }

  expect gradpath(catalog, Degree { ..degree, total_credits: 12 }, student)
    == CommandResult { stdout: expected }
}

test "a term away isn't printed, and each choice gets its own date" {
  expected = """
    BS: the soonest you can finish is Spring 2029.

    What your choices cost
      Without avoiding CS 310, you could finish in Fall 2028.
      Without being away in Spring 2028, you could finish in Spring 2028.

    Fall 2027: 4 credits
        CS 201  Data Structures   4  Core

    Fall 2028: nothing to take

    Spring 2029: 4 credits
      ! CS 420  Machine Learning  4  Elective

    Failing one of these
      ! CS 420  Spring 2029  postpones graduation to Spring 2030

    What counts toward what
      Core              completed  CS 101
                        planned    CS 201
      Elective          planned    CS 420
      (no requirement)  completed  STAT 200

    Credits: 7 earned + 8 planned = 15

    """
  student = Student {
    max_credits: fall_and_spring(7),
    completed: ["CS 101", "STAT 200"],
    away: ["Spring 2028"],
    avoid: ["CS 310"],
  }

  expect gradpath(catalog, degree, student) == CommandResult { stdout: expected }
}

test "without her choices she could finish now" {
  expected = """
    BS: the soonest you can finish is Fall 2028.

    What your choices cost
      Without pinning ART 100, you could finish in Fall 2027.
      Without any of them, you could finish now.

    Fall 2027: 1 credit
        PE 110   Swimming  1  your choice

    Spring 2028: nothing to take

    Fall 2028: 2 credits
      ! ART 100  Drawing   2  your choice

    Failing one of these
      ! ART 100  Fall 2028  postpones graduation to Fall 2029

    What counts toward what
      Core      completed  CS 101, CS 201
      Elective  completed  CS 310

    Credits: 11 earned + 3 planned = 14

    """
  student = Student {
    max_credits: fall_and_spring(7),
    completed: ["CS 101", "CS 201", "CS 310"],
    wanted: ["PE 110"],
    pinned: Map.of_pairs([("Fall 2028", ["ART 100"])]),
  }

  expect gradpath(catalog, degree, student) == CommandResult { stdout: expected }
}

test "exits with 1 if no plan keeps her choices, and names the one that's to blame" {
  student = Student {
    max_credits: fall_and_spring(7),
    pinned: Map.of_pairs([("Fall 2027", ["CS 201"])]),
    avoid: ["PE 110"],
  }

  expect gradpath(catalog, degree, student) == CommandResult {
    exit_code: 1,
    stderr: "gradpath: no plan earns this degree:"
      + " your choices are the cause, and you could graduate without them\n"
      + "  Without pinning CS 201, you could graduate.\n",
  }
}

test "refuses a term away that's before her first" {
  student = Student { max_credits: fall_and_spring(7), away: ["Spring 2027"] }
  expect gradpath(catalog, degree, student)
    == refusal("student: away: Spring 2027 is before first_term")
}
