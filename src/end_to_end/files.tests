// The tests in this folder run the real main on a simulated machine, with one file for each
// feature. They write its three input files as these records, which have the fields that README.md
// lists and share nothing with the program's readers. A field that's none is left out of the JSON.
import json { Json }
import server/scenarios { CommandResult }
import ../main { run_with_files }

pub type Credits = Decimal(2)

pub data Catalog is Json { terms: List<Text> = ["Spring", "Fall"], courses: List<Course> }

pub data Course is Json {
  code: Text,
  title: Text? = none,
  credits: Credits,
  offered: List<Text> = ["Spring", "Fall"],
  prerequisites: List<Text>? = none,
  tags: List<Text>? = none,
  also_counts_toward: List<Text>? = none,
}

pub data Degree is Json {
  name: Text = "BA",
  total_credits: Credits? = none,
  requirements: List<Requirement>,
}

pub data Requirement is Json {
  name: Text,
  from: List<Text>? = none,
  tag: Text? = none,
  courses: Int? = none,
  credits: Credits? = none,
  including: List<Condition>? = none,
}

pub data Condition is Json { tag: Text, courses: Int }

pub data Student {
  first_term: Text = "Fall 2027",
  max_credits: Map<Text, Credits> = fall_and_spring(15),
  completed: List<Text>? = none,
  other_credits: Credits? = none,
  substitutes: Map<Text, Text>? = none,
  wanted: List<Text>? = none,
  pinned: Map<Text, List<Text>>? = none,
  avoid: List<Text>? = none,
  away: List<Text>? = none,
}

pub Student is Json { wanted as "take" }

pub fn fall_and_spring(limit: Credits) -> Map<Text, Credits> {
  Map.of_pairs([("Fall", limit), ("Spring", limit)])
}

pub fn gradpath(
  catalog: Catalog,
  degree: Degree,
  student: Student = Student {},
  options: Str = "",
) -> CommandResult {
  files = [json.encode(catalog), json.encode(degree), json.encode(student)]
  run_with_files(files.map(text => copy text.bytes), "{options} catalog degree student")
}

// How a run ends when its input is refused.
pub fn refusal(message: Str) -> CommandResult {
  CommandResult { exit_code: 2, stderr: "gradpath: {message}\n" }
}
