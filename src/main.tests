// These tests run the real main on a simulated machine.
import server/scenarios { CommandResult, run_command, write_file }

const small_catalog = `{"terms": ["Spring", "Summer", "Fall"], "courses": [`
  + `{"code": "A", "title": "First", "credits": 1.1, "offered": ["Fall", "Spring"]},`
  + `{"code": "B", "title": "Second", "credits": 2.2, "offered": ["Fall"], "prerequisites": ["A"]},`
  + `{"code": "C", "title": "Third", "credits": 3, "offered": ["Summer"]}]}`

// Runs the command on the small catalog, for a student who sits out the summer.
fn run_small(requirements: Str, completed: Str = "") -> CommandResult {
  write_file("c", small_catalog)
  write_file("d", `{"name": "BA", "requirements": [` + requirements + "]}")
  write_file(
    "s",
    `{"first_term": "Fall 2027", "max_credits": {"Fall": 9, "Spring": 9}, "completed": [`
      + completed
      + "]}",
  )
  run_command("c d s")
}

fn with_tool(scene: fn()) { scenarios.run(main, autostart: false, scene) }

// Runs the real main on a simulated machine, whose files are named catalog, degree and student.
pub fn run_with_files(
  files: [List<u8>],
  arguments: Str = "catalog degree student",
) -> CommandResult {
  var outcome = CommandResult {}
  scenarios.run(main, autostart: false, () => {
    for at, name in ["catalog", "degree", "student"] { write_file(name, files[at]) }
    outcome = run_command(arguments)
  })

  outcome
}

test "exits with 2 for bad input, and names the file" with scenarios {
  with_tool(() => {
    expect run_small("", `"Z"`) == CommandResult {
      exit_code: 2,
      stderr: "gradpath: s: completed: the catalog has no course \"Z\"\n",
    }

    expect run_command("c d missing")
      == CommandResult { exit_code: 2, stderr: "gradpath: \"missing\": no such file or folder\n" }
    expect run_command("c d s --effort 0").exit_code == 2
    expect run_command("--help").stdout.contains("CATALOG DEGREE STUDENT")
  })
}

fn run_files(catalog: Str, degree: Str, student: Str) -> CommandResult {
  write_file("c", catalog)
  write_file("d", degree)
  write_file("s", student)
  run_command("c d s")
}

const biostatistics =
  `{"code": "BIO 250", "title": "Biostatistics", "credits": 3, "offered": ["Fall"]}`

const statistics =
  `{"code": "STAT 200", "title": "Statistics", "credits": 4, "offered": ["Spring", "Fall"]}`

const programming =
  `{"code": "CS 101", "title": "Programming", "credits": 4, "offered": ["Spring", "Fall"]}`

const machine_learning = `{"code": "CS 420", "title": "Machine Learning", "credits": 3,`
  + ` "offered": ["Spring", "Fall"], "prerequisites": ["STAT 200"]}`

const data_science: List<Text> = [biostatistics, programming, machine_learning, statistics]
const data_core = `{"name": "Core", "from": ["CS 101", "CS 420", "STAT 200"]}`
const for_statistics = `"completed": ["BIO 250"], "substitutes": {"BIO 250": "STAT 200"}`

// Runs the command for a student who starts in Fall 2027, and takes 6 credits a term.
fn run_substituted(
  courses: [Text],
  requirements: Str,
  fields: Str,
  total_credits: Int = 0,
) -> CommandResult {
  degree = `{"name": "BS in Data Science", "total_credits": `
    + "{total_credits}"
    + `, "requirements": [`
    + requirements
    + "]}"
  run_files(
    `{"terms": ["Spring", "Fall"], "courses": [` + courses.join(",") + "]}",
    degree,
    `{"first_term": "Fall 2027", "max_credits": {"Fall": 6, "Spring": 6}, ` + fields + "}",
  )
}

test "a substitute meets the other course's prerequisite, and still fills its own place"
    with scenarios {
  expected = """
    BS in Data Science: the soonest you can finish is Fall 2027.

    Fall 2027: 3 credits
      ! CS 420  Machine Learning  3  Core

    Failing one of these
      ! CS 420  Fall 2027  postpones graduation to Spring 2028

    What counts toward what
      Core     planned    CS 420
      Science  completed  BIO 250

    Credits: 3 earned + 3 planned = 6

    """
  biology = `{"code": "BIO 101", "title": "Biology", "credits": 4, "offered": ["Fall"]}`
  courses = [biostatistics, biology, machine_learning, statistics]
  requirements = `{"name": "Core", "from": ["CS 420"]},`
    + `{"name": "Science", "from": ["BIO 101", "BIO 250"], "courses": 1}`
  with_tool(() => {
    expect run_substituted(courses, requirements, for_statistics)
      == CommandResult { stdout: expected }
  })
}

test "a substitute fills the other course's place in a list" with scenarios {
  expected = """
    BS in Data Science: the soonest you can finish is Fall 2027.

    Fall 2027: 3 credits
      ! CS 420  Machine Learning  3  Core

    Failing one of these
      ! CS 420  Fall 2027  postpones graduation to Spring 2028

    What counts toward what
      Core  completed  BIO 250 (for STAT 200), CS 101
            planned    CS 420

    Credits: 7 earned + 3 planned = 10

    """
  fields = `"completed": ["CS 101", "BIO 250"], "substitutes": {"BIO 250": "STAT 200"}`
  with_tool(() => {
    expect run_substituted(data_science, data_core, fields) == CommandResult { stdout: expected }
  })
}

test "a substitute fills the other course's place by its tags" with scenarios {
  expected = """
    BS in Data Science: the soonest you can finish is Fall 2027.

    Fall 2027: 3 credits
      ! CS 310  Databases  3  Electives

    Failing one of these
      ! CS 310  Fall 2027  postpones graduation to Fall 2028

    What counts toward what
      Electives  completed  BIO 330 (for CS 410)
                 planned    CS 310

    Credits: 3 earned + 3 planned = 6

    """
  courses: List<Text> = [
    `{"code": "BIO 330", "title": "Bioinformatics", "credits": 3, "offered": ["Spring"]}`,
    `{"code": "CS 310", "title": "Databases", "credits": 3, "offered": ["Fall"], "tags": ["cs"]}`,
    `{"code": "CS 410", "title": "Data Mining", "credits": 3, "offered": ["Spring"],`
      + ` "prerequisites": ["CS 310"], "tags": ["cs", "advanced"]}`,
  ]
  electives = `{"name": "Electives", "tag": "cs", "courses": 2,`
    + ` "including": [{"tag": "advanced", "courses": 1}]}`
  fields = `"completed": ["BIO 330"], "substitutes": {"BIO 330": "CS 410"}`
  with_tool(() => {
    expect run_substituted(courses, electives, fields) == CommandResult { stdout: expected }
  })
}

test "a substitute brings its own credits, and the other course can't make up the rest"
    with scenarios {
  expected = """
    BS in Data Science: the soonest you can finish is Fall 2027.

    Fall 2027: 6 credits
      ! MATH 110  Spreadsheets  1  Mathematics
      ! SPAN 101  Spanish       5  free elective

    Failing one of these
      ! MATH 110  Fall 2027  postpones graduation to Fall 2028
      ! SPAN 101  Fall 2027  postpones graduation to Fall 2028

    What counts toward what
      Mathematics  completed  BIO 250 (for STAT 200)
                   planned    MATH 110

    Credits: 3 earned + 6 planned = 9, of 8 needed

    """
  spreadsheets = `{"code": "MATH 110", "title": "Spreadsheets", "credits": 1, "offered": ["Fall"]}`
  spanish = `{"code": "SPAN 101", "title": "Spanish", "credits": 5, "offered": ["Fall"]}`
  courses: List<Text> = [biostatistics, spreadsheets, spanish, statistics]
  mathematics = `{"name": "Mathematics", "from": ["MATH 110", "STAT 200"], "credits": 4}`
  with_tool(() => {
    expect run_substituted(courses, mathematics, for_statistics, total_credits: 8)
      == CommandResult { stdout: expected }
  })
}

test "a substitute isn't a choice, and stands without them and after a failure" with scenarios {
  expected = """
    BS in Data Science: the soonest you can finish is Fall 2028.

    What your choices cost
      Without being away in Spring 2028, you could finish in Spring 2028.

    Fall 2027: 3 credits
      ! CS 420  Machine Learning  3  Core

    Fall 2028: 3 credits
      ! CS 490  Project           3  Core

    Failing one of these
      ! CS 420  Fall 2027  postpones graduation to Spring 2029
      ! CS 490  Fall 2028  postpones graduation to Spring 2029

    What counts toward what
      Core  completed  BIO 250 (for STAT 200)
            planned    CS 420, CS 490

    Credits: 3 earned + 6 planned = 9

    """
  project = `{"code": "CS 490", "title": "Project", "credits": 3, "offered": ["Spring", "Fall"],`
    + ` "prerequisites": ["CS 420"]}`
  courses: List<Text> = [
    biostatistics,
    machine_learning.replace(`"Spring", `, ""),
    project,
    statistics,
  ]
  core = `{"name": "Core", "from": ["CS 420", "CS 490", "STAT 200"]}`
  fields = for_statistics + `, "away": ["Spring 2028"]`
  with_tool(() => {
    expect run_substituted(courses, core, fields) == CommandResult { stdout: expected }
  })
}

test "a substitute's own tag meets a condition, but not the tag of a course that wouldn't count"
    with scenarios {
  (tagged, listed, expected) = each(
    (
      "BIO 250",
      "STAT 200",
      "  R  completed  BIO 250 (for STAT 200)\n\nCredits: 3 earned + 0 planned",
    ),
    ("STAT 200", "BIO 250", "Credits: 3 earned + 4 planned"),
  )
  courses = data_science.map(course => {
    is_tagged = course.contains("CS 101") or course.starts_with(`{"code": "` + tagged)
    if is_tagged { course.replace("}", `, "tags": ["lab"]}`) } else { course }
  })

  requirement = `{"name": "R", "from": ["CS 101", "LISTED"], "courses": 1,`
    + ` "including": [{"tag": "lab", "courses": 1}]}`
  with_tool(() => {
    expect run_substituted(courses, requirement.replace("LISTED", listed), for_statistics).stdout
      .contains(expected)
  })
}

test "has no plan if two requirements can't do without one substitute" with scenarios {
  requirements = data_core + `, {"name": "Science", "from": ["BIO 250"]}`
  with_tool(() => {
    expect run_substituted(data_science, requirements, for_statistics) == CommandResult {
      exit_code: 1,
      stderr: "gradpath: no plan earns this degree:"
        + " these requirements need the same courses, which can't count twice: Core, Science\n"
        + "  STAT 200 is replaced by BIO 250\n",
    }
  })
}

test "exits with 2 for a mistake in her substitutes, and names the course" with scenarios {
  (fields, message) = each(
    (
      `"completed": ["CS 101"], "substitutes": {"BIO 250": "STAT 200"}`,
      "BIO 250 is a substitute, but isn't completed",
    ),
    (
      `"completed": ["CS 101", "BIO 250"], "substitutes": {"BIO 250": "STAT 200"}, "take": ["STAT 200"]`,
      "STAT 200 is replaced by BIO 250, and is also in your choices",
    ),
    (
      `"completed": ["CS 101", "BIO 250"], "substitutes": {"BIO 250": "STAT 200", "CS 101": "STAT 200"}`,
      "STAT 200 is replaced twice",
    ),
  )
  with_tool(() => {
    expect run_substituted(data_science, data_core, fields)
      == CommandResult { exit_code: 2, stderr: "gradpath: s: {message}\n" }
  })
}

// A catalog whose courses run in both terms, each given by its code, title and credits.
fn open_catalog(courses: [(Str, Str, Int)]) -> Text {
  entries = courses.map(((code, title, credits)) => {
    "\{\"code\": \"{code}\", \"title\": \"{title}\", \"credits\": {credits},"
      + ` "offered": ["Spring", "Fall"]}`
  })

  `{"terms": ["Spring", "Fall"], "courses": [` + entries.join(",") + "]}"
}

fn having_completed(codes: Str) -> Text {
  `{"first_term": "Fall 2027", "max_credits": {"Fall": 18, "Spring": 18}, "completed": [`
    + codes
    + "]}"
}

// Runs the command where X and Y have `spare` credits, and L1 and L2 have `lab`.
fn run_rivals(requirements: [Str], completed: Str, spare: Int = 3, lab: Int = 1) -> CommandResult {
  catalog = open_catalog([
    ("A", "Modelling", 3),
    ("B", "Lab Reports", 3),
    ("X", "Algebra", spare),
    ("Y", "Composition", spare),
    ("M1", "Genetics", 4),
    ("M2", "Ecology", 4),
    ("M3", "Evolution", 4),
    ("L1", "Field Lab", lab),
    ("L2", "Wet Lab", lab),
  ])
  degree = `{"name": "BA", "requirements": [` + requirements.join(",") + "]}"
  run_files(catalog, degree, having_completed(completed))
}

const major_of_3 = `{"name": "Major", "from": ["A", "B", "M1", "M2", "M3"], "courses": 3}`
const two_labs = `{"name": "Labs", "from": ["A", "B", "L1", "L2"], "courses": 2}`
const math = `{"name": "Math", "from": ["A", "X"], "courses": 1}`
const writing = `{"name": "Writing", "from": ["B", "Y"], "courses": 1}`

test "completed courses go where they save the most, whichever requirement is first"
    with scenarios {
  expected = """
    BA: the soonest you can finish is Fall 2027.

    Fall 2027: 14 credits
      ! M1  Genetics   4  Major
      ! M2  Ecology    4  Major
      ! M3  Evolution  4  Major
      ! L1  Field Lab  1  Labs
      ! L2  Wet Lab    1  Labs

    Failing one of these
      ! M1  Fall 2027  postpones graduation to Spring 2028
      ! M2  Fall 2027  postpones graduation to Spring 2028
      ! M3  Fall 2027  postpones graduation to Spring 2028
      ! L1  Fall 2027  postpones graduation to Spring 2028
      ! L2  Fall 2027  postpones graduation to Spring 2028

    What counts toward what
      Major    planned    M1, M2, M3
      Labs     planned    L1, L2
      Math     completed  A
      Writing  completed  B

    Credits: 6 earned + 14 planned = 20

    """
  with_tool(() => {
    expect run_rivals([major_of_3, two_labs, math, writing], `"A", "B"`)
      == CommandResult { stdout: expected }
    expect run_rivals([writing, math, two_labs, major_of_3], `"A", "B"`).stdout
      .ends_with("Credits: 6 earned + 14 planned = 20\n")
  })
}

test "of two full plans, fewer credits beat more satisfied requirements" with scenarios {
  expected = """
    BA: the soonest you can finish is Fall 2027.

    Fall 2027: 14 credits
      ! X   Algebra      1  Math
      ! Y   Composition  1  Writing
      ! M1  Genetics     4  Major
      ! M2  Ecology      4  Major
      ! M3  Evolution    4  Major

    Failing one of these
      ! X   Fall 2027  postpones graduation to Spring 2028
      ! Y   Fall 2027  postpones graduation to Spring 2028
      ! M1  Fall 2027  postpones graduation to Spring 2028
      ! M2  Fall 2027  postpones graduation to Spring 2028
      ! M3  Fall 2027  postpones graduation to Spring 2028

    What counts toward what
      Major    planned    M1, M2, M3
      Math     planned    X
      Writing  planned    Y
      Labs     completed  A, B

    Credits: 6 earned + 14 planned = 20

    """
  with_tool(() => {
    expect run_rivals([major_of_3, math, writing, two_labs], `"A", "B"`, spare: 1, lab: 2)
      == CommandResult { stdout: expected }
  })
}

test "a course that would satisfy either of two requirements spares her the heavier"
    with scenarios {
  requirements = [
    `{"name": "Major", "from": ["A", "M1", "M2"], "courses": 2}`,
    `{"name": "Labs", "from": ["A", "L1"], "courses": 1}`,
    math,
  ]
  expected = """
    BA: the soonest you can finish is Fall 2027.

    Fall 2027: 9 credits
      ! M1  Genetics   4  Major
      ! M2  Ecology    4  Major
      ! L1  Field Lab  1  Labs

    Failing one of these
      ! M1  Fall 2027  postpones graduation to Spring 2028
      ! M2  Fall 2027  postpones graduation to Spring 2028
      ! L1  Fall 2027  postpones graduation to Spring 2028

    What counts toward what
      Major  planned    M1, M2
      Labs   planned    L1
      Math   completed  A

    Credits: 3 earned + 9 planned = 12

    """
  with_tool(() => {
    expect run_rivals(requirements, `"A"`) == CommandResult { stdout: expected }
  })
}

test "a full plan comes before a cheaper one that isn't" with scenarios {
  expected = """
    BA: the soonest you can finish is Fall 2027.

    Fall 2027: 12 credits
      ! M1  Genetics   4  Major
      ! M2  Ecology    4  Major
      ! M3  Evolution  4  Major

    Failing one of these
      ! M1  Fall 2027  postpones graduation to Spring 2028
      ! M2  Fall 2027  postpones graduation to Spring 2028
      ! M3  Fall 2027  postpones graduation to Spring 2028

    What counts toward what
      Major  planned    M1, M2, M3
      Labs   completed  A, B

    Credits: 6 earned + 12 planned = 18

    """
  with_tool(() => {
    expect run_rivals([major_of_3, two_labs], `"A", "B"`) == CommandResult { stdout: expected }
  })
}

const example_catalog: [u8] = embed "../example/catalog.json"
const example_degree: [u8] = embed "../example/degree.json"
const example_student: [u8] = embed "../example/student.json"

fn run_example(files: [List<u8>]) -> CommandResult {
  for index, contents in files { write_file("file{index}", contents) }
  run_command("file0 file1 file2")
}

fn example_files() -> List<List<u8>> {
  [example_catalog.list(), example_degree.list(), example_student.list()]
}

test "the example in the README" with scenarios {
  with_tool(() => {
    output = run_example(example_files()).stdout
    expect output.starts_with(
      "BS in Computer Science: the soonest you can finish is Spring 2029.\n"
    )
    expect output.lines().filter(line => line.contains("postpones")).map(line => Text(line)) == [
      "  ! CS 102  Fall 2027    postpones graduation to Spring 2030",
      "  ! CS 201  Spring 2028  postpones graduation to Spring 2030",
      "  ! CS 301  Fall 2028    postpones graduation to Spring 2030",
      "  ! CS 490  Spring 2029  postpones graduation to Fall 2029",
    ]
    expect output.ends_with("Credits: 72.5 earned + 47.5 planned = 120, of 120 needed\n")
  })
}

test "the example in the README, with her choices" with scenarios {
  choices = `{"take": ["CS 420"], "pinned": {"Fall 2027": ["ART 100"]},`
    + ` "avoid": ["MUS 105", "PE 110"], "away": ["Spring 2028"],`
  var files = example_files()
  files[2] = concat([choices, example_student[1..]])
  with_tool(() => {
    output = run_example(files).stdout
    expect output.starts_with(
      "BS in Computer Science: the soonest you can finish is Spring 2030.\n\n"
        + "What your choices cost\n"
        + "  Without being away in Spring 2028, you could finish in Spring 2029.\n\n"
    )
    expect not output.contains("Choir") and not output.contains("Swimming")
  })
}

test "a damaged file gets a plan or a message, and never a crash" (
  which: u8,
  position: u16,
  new_byte: u8?,
) with scenarios {
  var files = example_files()
  edit file = files[which % 3]
  index = Int(position) % file.size
  if new_byte is some(byte) { file[index] = byte } else { file.truncate(index) }
  with_tool(() => {
    outcome = run_example(files)
    expect outcome.exit_code is 0 | 1 | 2
    expect outcome.stdout.is_empty() == outcome.stderr.starts_with("gradpath: ")
  })
}
