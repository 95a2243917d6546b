// These tests run the real main on a simulated machine.
import server/scenarios { CommandResult, run_command, write_file }

const small_catalog = `{"terms": ["Spring", "Summer", "Fall"], "courses": [`
  + `{"code": "A", "title": "First", "credits": 1.1, "offered": ["Fall", "Spring"]},`
  + `{"code": "B", "title": "Second", "credits": 2.2, "offered": ["Fall"], "prerequisites": ["A"]},`
  + `{"code": "C", "title": "Third", "credits": 3, "offered": ["Summer"]}]}`

// Runs the command on the small catalog, for a student who sits out the summer.
fn run_small(requirements: Str, completed: Str = "") -> CommandResult {
  write_file("c", small_catalog)
  write_file("d", `{"name": "BA", "requirements": [` + requirements + "]}")
  write_file(
    "s",
    `{"first_term": "Fall 2027", "max_credits": {"Fall": 9, "Spring": 9}, "completed": [`
      + completed
      + "]}",
  )
  run_command("c d s")
}

fn with_tool(scene: fn()) { scenarios.run(main, autostart: false, scene) }

// Runs the real main on a simulated machine, whose files are named catalog, degree and student.
pub fn run_with_files(
  files: [List<u8>],
  arguments: Str = "catalog degree student",
) -> CommandResult {
  var outcome = CommandResult {}
  scenarios.run(main, autostart: false, () => {
    for at, name in ["catalog", "degree", "student"] { write_file(name, files[at]) }
    outcome = run_command(arguments)
  })

  outcome
}

test "exits with 2 for bad input, and names the file" with scenarios {
  with_tool(() => {
    expect run_small("", `"Z"`) == CommandResult {
      exit_code: 2,
      stderr: "gradpath: s: completed: the catalog has no course \"Z\"\n",
    }

    expect run_command("c d missing")
      == CommandResult { exit_code: 2, stderr: "gradpath: \"missing\": no such file or folder\n" }
    expect run_command("c d s --effort 0").exit_code == 2
    expect run_command("--help").stdout.contains("CATALOG DEGREE STUDENT")
  })
}

fn run_files(catalog: Str, degree: Str, student: Str) -> CommandResult {
  write_file("c", catalog)
  write_file("d", degree)
  write_file("s", student)
  run_command("c d s")
}

// A catalog whose courses run in both terms, each given by its code, title and credits.
fn open_catalog(courses: [(Str, Str, Int)]) -> Text {
  entries = courses.map(((code, title, credits)) => {
    "\{\"code\": \"{code}\", \"title\": \"{title}\", \"credits\": {credits},"
      + ` "offered": ["Spring", "Fall"]}`
  })

  `{"terms": ["Spring", "Fall"], "courses": [` + entries.join(",") + "]}"
}

fn having_completed(codes: Str) -> Text {
  `{"first_term": "Fall 2027", "max_credits": {"Fall": 18, "Spring": 18}, "completed": [`
    + codes
    + "]}"
}

// Runs the command where X and Y have `spare` credits, and L1 and L2 have `lab`.
fn run_rivals(requirements: [Str], completed: Str, spare: Int = 3, lab: Int = 1) -> CommandResult {
  catalog = open_catalog([
    ("A", "Modelling", 3),
    ("B", "Lab Reports", 3),
    ("X", "Algebra", spare),
    ("Y", "Composition", spare),
    ("M1", "Genetics", 4),
    ("M2", "Ecology", 4),
    ("M3", "Evolution", 4),
    ("L1", "Field Lab", lab),
    ("L2", "Wet Lab", lab),
  ])
  degree = `{"name": "BA", "requirements": [` + requirements.join(",") + "]}"
  run_files(catalog, degree, having_completed(completed))
}

const major_of_3 = `{"name": "Major", "from": ["A", "B", "M1", "M2", "M3"], "courses": 3}`
const two_labs = `{"name": "Labs", "from": ["A", "B", "L1", "L2"], "courses": 2}`
const math = `{"name": "Math", "from": ["A", "X"], "courses": 1}`
const writing = `{"name": "Writing", "from": ["B", "Y"], "courses": 1}`

test "completed courses go where they save the most, whichever requirement is first"
    with scenarios {
  expected = """
    BA: the soonest you can finish is Fall 2027.

    Fall 2027: 14 credits
      ! M1  Genetics   4  Major
      ! M2  Ecology    4  Major
      ! M3  Evolution  4  Major
      ! L1  Field Lab  1  Labs
      ! L2  Wet Lab    1  Labs

    Failing one of these
      ! M1  Fall 2027  postpones graduation to Spring 2028
      ! M2  Fall 2027  postpones graduation to Spring 2028
      ! M3  Fall 2027  postpones graduation to Spring 2028
      ! L1  Fall 2027  postpones graduation to Spring 2028
      ! L2  Fall 2027  postpones graduation to Spring 2028

    What counts toward what
      Major    planned    M1, M2, M3
      Labs     planned    L1, L2
      Math     completed  A
      Writing  completed  B

    Credits: 6 earned + 14 planned = 20

    """
  with_tool(() => {
    expect run_rivals([major_of_3, two_labs, math, writing], `"A", "B"`)
      == CommandResult { stdout: expected }
    expect run_rivals([writing, math, two_labs, major_of_3], `"A", "B"`).stdout
      .ends_with("Credits: 6 earned + 14 planned = 20\n")
  })
}

test "of two full plans, fewer credits beat more satisfied requirements" with scenarios {
  expected = """
    BA: the soonest you can finish is Fall 2027.

    Fall 2027: 14 credits
      ! X   Algebra      1  Math
      ! Y   Composition  1  Writing
      ! M1  Genetics     4  Major
      ! M2  Ecology      4  Major
      ! M3  Evolution    4  Major

    Failing one of these
      ! X   Fall 2027  postpones graduation to Spring 2028
      ! Y   Fall 2027  postpones graduation to Spring 2028
      ! M1  Fall 2027  postpones graduation to Spring 2028
      ! M2  Fall 2027  postpones graduation to Spring 2028
      ! M3  Fall 2027  postpones graduation to Spring 2028

    What counts toward what
      Major    planned    M1, M2, M3
      Math     planned    X
      Writing  planned    Y
      Labs     completed  A, B

    Credits: 6 earned + 14 planned = 20

    """
  with_tool(() => {
    expect run_rivals([major_of_3, math, writing, two_labs], `"A", "B"`, spare: 1, lab: 2)
      == CommandResult { stdout: expected }
  })
}

test "a course that would satisfy either of two requirements spares her the heavier"
    with scenarios {
  requirements = [
    `{"name": "Major", "from": ["A", "M1", "M2"], "courses": 2}`,
    `{"name": "Labs", "from": ["A", "L1"], "courses": 1}`,
    math,
  ]
  expected = """
    BA: the soonest you can finish is Fall 2027.

    Fall 2027: 9 credits
      ! M1  Genetics   4  Major
      ! M2  Ecology    4  Major
      ! L1  Field Lab  1  Labs

    Failing one of these
      ! M1  Fall 2027  postpones graduation to Spring 2028
      ! M2  Fall 2027  postpones graduation to Spring 2028
      ! L1  Fall 2027  postpones graduation to Spring 2028

    What counts toward what
      Major  planned    M1, M2
      Labs   planned    L1
      Math   completed  A

    Credits: 3 earned + 9 planned = 12

    """
  with_tool(() => {
    expect run_rivals(requirements, `"A"`) == CommandResult { stdout: expected }
  })
}

test "a full plan comes before a cheaper one that isn't" with scenarios {
  expected = """
    BA: the soonest you can finish is Fall 2027.

    Fall 2027: 12 credits
      ! M1  Genetics   4  Major
      ! M2  Ecology    4  Major
      ! M3  Evolution  4  Major

    Failing one of these
      ! M1  Fall 2027  postpones graduation to Spring 2028
      ! M2  Fall 2027  postpones graduation to Spring 2028
      ! M3  Fall 2027  postpones graduation to Spring 2028

    What counts toward what
      Major  planned    M1, M2, M3
      Labs   completed  A, B

    Credits: 6 earned + 12 planned = 18

    """
  with_tool(() => {
    expect run_rivals([major_of_3, two_labs], `"A", "B"`) == CommandResult { stdout: expected }
  })
}

const example_catalog: [u8] = embed "../example/catalog.json"
const example_degree: [u8] = embed "../example/degree.json"
const example_student: [u8] = embed "../example/student.json"

fn run_example(files: [List<u8>]) -> CommandResult {
  for index, contents in files { write_file("file{index}", contents) }
  run_command("file0 file1 file2")
}

fn example_files() -> List<List<u8>> {
  [example_catalog.list(), example_degree.list(), example_student.list()]
}

test "the example in the README" with scenarios {
  with_tool(() => {
    output = run_example(example_files()).stdout
    expect output.starts_with(
      "BS in Computer Science: the soonest you can finish is Spring 2029.\n"
    )
    expect output.lines().filter(line => line.contains("postpones")).map(line => Text(line)) == [
      "  ! CS 102  Fall 2027    postpones graduation to Spring 2030",
      "  ! CS 201  Spring 2028  postpones graduation to Spring 2030",
      "  ! CS 301  Fall 2028    postpones graduation to Spring 2030",
      "  ! CS 490  Spring 2029  postpones graduation to Fall 2029",
    ]
    expect output.ends_with("Credits: 72.5 earned + 47.5 planned = 120, of 120 needed\n")
  })
}

test "the example in the README, with her choices" with scenarios {
  choices = `{"take": ["CS 420"], "pinned": {"Fall 2027": ["ART 100"]},`
    + ` "avoid": ["MUS 105", "PE 110"], "away": ["Spring 2028"],`
  var files = example_files()
  files[2] = concat([choices, example_student[1..]])
  with_tool(() => {
    output = run_example(files).stdout
    expect output.starts_with(
      "BS in Computer Science: the soonest you can finish is Spring 2030.\n\n"
        + "What your choices cost\n"
        + "  Without being away in Spring 2028, you could finish in Spring 2029.\n\n"
    )
    expect not output.contains("Choir") and not output.contains("Swimming")
  })
}

test "a damaged file gets a plan or a message, and never a crash" (
  which: u8,
  position: u16,
  new_byte: u8?,
) with scenarios {
  var files = example_files()
  edit file = files[which % 3]
  index = Int(position) % file.size
  if new_byte is some(byte) { file[index] = byte } else { file.truncate(index) }
  with_tool(() => {
    outcome = run_example(files)
    expect outcome.exit_code is 0 | 1 | 2
    expect outcome.stdout.is_empty() == outcome.stderr.starts_with("gradpath: ")
  })
}
