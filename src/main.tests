// These tests run the real main on a simulated machine.
import server/scenarios { CommandResult, run_command, write_file }

const small_catalog = `{"terms": ["Spring", "Summer", "Fall"], "courses": [`
  + `{"code": "A", "title": "First", "credits": 1.1, "offered": ["Fall", "Spring"]},`
  + `{"code": "B", "title": "Second", "credits": 2.2, "offered": ["Fall"], "prerequisites": ["A"]},`
  + `{"code": "C", "title": "Third", "credits": 3, "offered": ["Summer"]}]}`

// Runs the command on the small catalog, for a student who sits out the summer.
fn run_small(requirements: Str, completed: Str = "") -> CommandResult {
  write_file("c", small_catalog)
  write_file("d", `{"name": "BA", "requirements": [` + requirements + "]}")
  write_file(
    "s",
    `{"first_term": "Fall 2027", "max_credits": {"Fall": 9, "Spring": 9}, "completed": [`
      + completed
      + "]}",
  )
  run_command("c d s")
}

fn with_tool(scene: fn()) { scenarios.run(main, autostart: false, scene) }

// Runs the real main on a simulated machine, whose files are named catalog, degree and student.
pub fn run_with_files(
  files: [List<u8>],
  arguments: Str = "catalog degree student",
) -> CommandResult {
  var outcome = CommandResult {}
  scenarios.run(main, autostart: false, () => {
    for at, name in ["catalog", "degree", "student"] { write_file(name, files[at]) }
    outcome = run_command(arguments)
  })

  outcome
}

test "exits with 2 for bad input, and names the file" with scenarios {
  with_tool(() => {
    expect run_small("", `"Z"`) == CommandResult {
      exit_code: 2,
      stderr: "gradpath: s: completed: the catalog has no course \"Z\"\n",
    }

    expect run_command("c d missing")
      == CommandResult { exit_code: 2, stderr: "gradpath: \"missing\": no such file or folder\n" }
    expect run_command("c d s --effort 0").exit_code == 2
    expect run_command("--help").stdout.contains("CATALOG DEGREE STUDENT")
  })
}

fn run_files(catalog: Str, degree: Str, student: Str) -> CommandResult {
  write_file("c", catalog)
  write_file("d", degree)
  write_file("s", student)
  run_command("c d s")
}

const example_catalog: [u8] = embed "../example/catalog.json"
const example_degree: [u8] = embed "../example/degree.json"
const example_student: [u8] = embed "../example/student.json"

fn run_example(files: [List<u8>]) -> CommandResult {
  for index, contents in files { write_file("file{index}", contents) }
  run_command("file0 file1 file2")
}

fn example_files() -> List<List<u8>> {
  [example_catalog.list(), example_degree.list(), example_student.list()]
}

test "the example in the README" with scenarios {
  with_tool(() => {
    output = run_example(example_files()).stdout
    expect output.starts_with(
      "BS in Computer Science: the soonest you can finish is Spring 2029.\n"
    )
    expect output.lines().filter(line => line.contains("postpones")).map(line => Text(line)) == [
      "  ! CS 102  Fall 2027    postpones graduation to Spring 2030",
      "  ! CS 201  Spring 2028  postpones graduation to Spring 2030",
      "  ! CS 301  Fall 2028    postpones graduation to Spring 2030",
      "  ! CS 490  Spring 2029  postpones graduation to Fall 2029",
    ]
    expect output.ends_with("Credits: 72.5 earned + 47.5 planned = 120, of 120 needed\n")
  })
}

test "the example in the README, with her choices" with scenarios {
  choices = `{"take": ["CS 420"], "pinned": {"Fall 2027": ["ART 100"]},`
    + ` "avoid": ["MUS 105", "PE 110"], "away": ["Spring 2028"],`
  var files = example_files()
  files[2] = concat([choices, example_student[1..]])
  with_tool(() => {
    output = run_example(files).stdout
    expect output.starts_with(
      "BS in Computer Science: the soonest you can finish is Spring 2030.\n\n"
        + "What your choices cost\n"
        + "  Without being away in Spring 2028, you could finish in Spring 2029.\n\n"
    )
    expect not output.contains("Choir") and not output.contains("Swimming")
  })
}

test "a damaged file gets a plan or a message, and never a crash" (
  which: u8,
  position: u16,
  new_byte: u8?,
) with scenarios {
  var files = example_files()
  edit file = files[which % 3]
  index = Int(position) % file.size
  if new_byte is some(byte) { file[index] = byte } else { file.truncate(index) }
  with_tool(() => {
    outcome = run_example(files)
    expect outcome.exit_code is 0 | 1 | 2
    expect outcome.stdout.is_empty() == outcome.stderr.starts_with("gradpath: ")
  })
}
