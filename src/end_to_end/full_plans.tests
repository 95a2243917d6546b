// Where her completed courses go when several requirements want them.
import server/scenarios { CommandResult }
import ./files { Catalog, Course, Credits, Degree, Requirement, Student, fall_and_spring, gradpath }

with scenarios

// X and Y have `spare` credits, and L1 and L2 have `lab`.
fn catalog(spare: Credits = 3, lab: Credits = 1) -> Catalog {
  Catalog {
    courses: [
      Course { code: "A", title: "Modelling", credits: 3 },
      Course { code: "B", title: "Lab Reports", credits: 3 },
      Course { code: "X", title: "Algebra", credits: spare },
      Course { code: "Y", title: "Composition", credits: spare },
      Course { code: "M1", title: "Genetics", credits: 4 },
      Course { code: "M2", title: "Ecology", credits: 4 },
      Course { code: "M3", title: "Evolution", credits: 4 },
      Course { code: "L1", title: "Field Lab", credits: lab },
      Course { code: "L2", title: "Wet Lab", credits: lab },
    ],
  }
}

const major = Requirement { name: "Major", from: ["A", "B", "M1", "M2", "M3"], courses: 3 }
const labs = Requirement { name: "Labs", from: ["A", "B", "L1", "L2"], courses: 2 }
const math = Requirement { name: "Math", from: ["A", "X"], courses: 1 }
const writing = Requirement { name: "Writing", from: ["B", "Y"], courses: 1 }

const passed_a_and_b = Student { max_credits: fall_and_spring(18), completed: ["A", "B"] }

test "completed courses go where they save the most, whichever requirement is first" {
  expected = """
    BA: the soonest you can finish is Fall 2027.

    Fall 2027: 14 credits
      ! M1  Genetics   4  Major
      ! M2  Ecology    4  Major
      ! M3  Evolution  4  Major
      ! L1  Field Lab  1  Labs
      ! L2  Wet Lab    1  Labs

    Failing one of these
      ! M1  Fall 2027  postpones graduation to Spring 2028
      ! M2  Fall 2027  postpones graduation to Spring 2028
      ! M3  Fall 2027  postpones graduation to Spring 2028
      ! L1  Fall 2027  postpones graduation to Spring 2028
      ! L2  Fall 2027  postpones graduation to Spring 2028

    What counts toward what
      Major    planned    M1, M2, M3
      Labs     planned    L1, L2
      Math     completed  A
      Writing  completed  B

    Credits: 6 earned + 14 planned = 20

    """
  degree = Degree { requirements: [major, labs, math, writing] }
  expect gradpath(catalog(), degree, passed_a_and_b) == CommandResult { stdout: expected }

  reversed = Degree { requirements: [writing, math, labs, major] }
  expect gradpath(catalog(), reversed, passed_a_and_b).stdout
    .ends_with("Credits: 6 earned + 14 planned = 20\n")
}

test "of two full plans, fewer credits beat more satisfied requirements" {
  expected = """
    BA: the soonest you can finish is Fall 2027.

    Fall 2027: 14 credits
      ! X   Algebra      1  Math
      ! Y   Composition  1  Writing
      ! M1  Genetics     4  Major
      ! M2  Ecology      4  Major
      ! M3  Evolution    4  Major

    Failing one of these
      ! X   Fall 2027  postpones graduation to Spring 2028
      ! Y   Fall 2027  postpones graduation to Spring 2028
      ! M1  Fall 2027  postpones graduation to Spring 2028
      ! M2  Fall 2027  postpones graduation to Spring 2028
      ! M3  Fall 2027  postpones graduation to Spring 2028

    What counts toward what
      Major    planned    M1, M2, M3
      Math     planned    X
      Writing  planned    Y
      Labs     completed  A, B

    Credits: 6 earned + 14 planned = 20

    """
  degree = Degree { requirements: [major, math, writing, labs] }
  expect gradpath(catalog(spare: 1, lab: 2), degree, passed_a_and_b)
    == CommandResult { stdout: expected }
}

test "a course that would satisfy either of two requirements spares her the heavier" {
  expected = """
    BA: the soonest you can finish is Fall 2027.

    Fall 2027: 9 credits
      ! M1  Genetics   4  Major
      ! M2  Ecology    4  Major
      ! L1  Field Lab  1  Labs

    Failing one of these
      ! M1  Fall 2027  postpones graduation to Spring 2028
      ! M2  Fall 2027  postpones graduation to Spring 2028
      ! L1  Fall 2027  postpones graduation to Spring 2028

    What counts toward what
      Major  planned    M1, M2
      Labs   planned    L1
      Math   completed  A

    Credits: 3 earned + 9 planned = 12

    """
  degree = Degree {
    requirements: [
      Requirement { name: "Major", from: ["A", "M1", "M2"], courses: 2 },
      Requirement { name: "Labs", from: ["A", "L1"], courses: 1 },
      math,
    ],
  }

  student = Student { ..passed_a_and_b, completed: ["A"] }
  expect gradpath(catalog(), degree, student) == CommandResult { stdout: expected }
}

test "a full plan comes before a cheaper one that isn't" {
  expected = """
    BA: the soonest you can finish is Fall 2027.

    Fall 2027: 12 credits
      ! M1  Genetics   4  Major
      ! M2  Ecology    4  Major
      ! M3  Evolution  4  Major

    Failing one of these
      ! M1  Fall 2027  postpones graduation to Spring 2028
      ! M2  Fall 2027  postpones graduation to Spring 2028
      ! M3  Fall 2027  postpones graduation to Spring 2028

    What counts toward what
      Major  planned    M1, M2, M3
      Labs   completed  A, B

    Credits: 6 earned + 12 planned = 18

    """
  degree = Degree { requirements: [major, labs] }
  expect gradpath(catalog(), degree, passed_a_and_b) == CommandResult { stdout: expected }
}
