// These tests cover the command line and the files in example/. Each feature's are in end_to_end/.
import server/scenarios { CommandResult, run_command, write_file }

with scenarios

// Runs the real main on a simulated machine, whose files are named catalog, degree and student.
pub fn run_with_files(
  files: [List<u8>],
  arguments: Str = "catalog degree student",
) -> CommandResult {
  var outcome = CommandResult {}
  scenarios.run(main, autostart: false, () => {
    for at, name in ["catalog", "degree", "student"] { write_file(name, files[at]) }
    outcome = run_command(arguments)
  })

  outcome
}

const example_catalog: [u8] = embed "../example/catalog.json"
const example_degree: [u8] = embed "../example/degree.json"
const example_student: [u8] = embed "../example/student.json"

fn example_files(student: [u8] = example_student) -> List<List<u8>> {
  [example_catalog.list(), example_degree.list(), student.list()]
}

test "the example in the README" {
  output = run_with_files(example_files()).stdout
  expect output.starts_with("BS in Computer Science: the soonest you can finish is Spring 2029.\n")
  expect output.lines().filter(line => line.contains("postpones")).map(line => Text(line)) == [
    "  ! CS 102  Fall 2027    postpones graduation to Spring 2030",
    "  ! CS 201  Spring 2028  postpones graduation to Spring 2030",
    "  ! CS 301  Fall 2028    postpones graduation to Spring 2030",
    "  ! CS 490  Spring 2029  postpones graduation to Fall 2029",
  ]
  expect output.ends_with("Credits: 72.5 earned + 47.5 planned = 120, of 120 needed\n")
}

const example_with_choices: [u8] = embed "../example/student_with_choices.json"

test "the example in the README, with her choices" {
  output = run_with_files(example_files(example_with_choices)).stdout
  expect output.starts_with(
    "BS in Computer Science: the soonest you can finish is Spring 2030.\n\n"
      + "What your choices cost\n"
      + "  Without being away in Spring 2028, you could finish in Spring 2029.\n\n"
  )
  expect not output.contains("Choir") and not output.contains("Swimming")
}

test "exits with 2 for bad input, and names the file" {
  student = `{"first_term": "Fall 2027", "max_credits": {"Fall": 9}, "completed": ["Z"]}`
  expect run_with_files(example_files(student)) == CommandResult {
    exit_code: 2,
    stderr: "gradpath: student: completed: the catalog has no course \"Z\"\n",
  }

  expect run_with_files(example_files(), "catalog degree missing")
    == CommandResult { exit_code: 2, stderr: "gradpath: \"missing\": no such file or folder\n" }
  expect run_with_files(example_files(), "catalog degree student --effort 0").exit_code == 2
  expect run_with_files(example_files(), "--help").stdout.contains("CATALOG DEGREE STUDENT")
}

test "a damaged file gets a plan or a message, and never a crash" (
  which: u8,
  position: u16,
  new_byte: u8?,
) {
  var files = example_files()
  edit file = files[which % 3]
  index = Int(position) % file.size
  if new_byte is some(byte) { file[index] = byte } else { file.truncate(index) }
  outcome = run_with_files(files)
  expect outcome.exit_code is 0 | 1 | 2
  expect outcome.stdout.is_empty() == outcome.stderr.starts_with("gradpath: ")
}
