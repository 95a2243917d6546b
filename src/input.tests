import ./problem { Problem, may_share }

fn catalog_of(courses: Str) -> Catalog {
  read_catalog(`{"terms": ["Spring", "Fall"], "courses": [` + courses + "]}")
}

fn catalog_error(courses: Str) -> Text {
  _ = catalog_of(courses) catch e { return e.message }
  "accepted"
}

const three_courses = `{"code": "A", "credits": 0.1, "offered": ["Fall"], "tags": ["advanced"]},`
  + `{"code": "B", "credits": 0.2, "offered": [], "prerequisites": ["C or A", "A"]},`
  + `{"code": "C", "credits": 4, "offered": ["Fall", "Spring"], "tags": ["advanced"]}`

test "a catalog's names become positions" {
  catalog = catalog_of(three_courses)
  expect catalog.courses[1].prerequisites == [[2, 0], [0]]
  expect catalog.courses[2].offered == [1, 0]
}

test "fractions of a credit add up exactly" {
  expect catalog_of(three_courses).credits_of([0, 1]) == 0.3
}

test "a mistake in a catalog is refused, and named" {
  expect catalog_error(`{"code": "A", "credits": 3, "offered": ["Winter"]}`)
    == `A: the catalog has no term "Winter"`
  expect catalog_error(`{"code": "A", "credits": 3, "offered": [], "prerequisites": ["A or Z"]}`)
    == `prerequisites of A: the catalog has no course "Z"`
  expect catalog_error(three_courses + "," + three_courses) == `the course "A" is listed twice`
  expect catalog_error(`{"code": "A or B", "credits": 3, "offered": []}`).contains(`the word "or"`)
  expect catalog_error(`{"code": "A\n", "credits": 3, "offered": []}`).contains("control character")
  expect catalog_error(`{"code": "A", "credits": 3, "offered": [], "prereqs": []}`)
    .contains("prereqs")
  expect read_catalog(`{"terms": [], "courses": []}`) fails InvalidInput { .. }
  expect read_catalog(`{"terms": ["Fall", "Fall"], "courses": []}`) fails InvalidInput { .. }
}

// Reads a catalog with these terms, and returns her first ones from 2027 on, as a plan names them.
fn two_years_of(terms: [Text]) -> List<Text> {
  catalog = read_catalog(`{"terms": ` + json.encode(terms.list()) + `, "courses": []}`)
  student = read_student(`{"first_term": "` + terms[0] + ` 2027", "max_credits": {}}`, catalog)
  degree = Degree { name: "BA", total_credits: 0, requirements: [] }
  List.filled_by(2 * terms.size, term => Problem { catalog, degree, student }.term_name(term))
}

// Whether Fall 2027 is followed by Spring 2027, or begins a year that has other terms too.
fn is_misdated(dates: [Text]) -> Bool {
  this_year = dates.map(date => date.lower_ascii()).filter(date => date.ends_with(" 2027"))
  fall = this_year.find_where(name => name == "fall 2027") else return false
  this_year[fall + 1..].any(name => fall == 0 or name == "spring 2027")
}

test "a list of terms is refused exactly if it would misdate the term after a Fall" {
  names: List<Text> = ["Fall", "FALL", "fall", "Spring", "sPRING", "Winter", "Autumn", "Fall II"]
  var lists: List<List<Text>> = [[]]
  for _ in 0..4 {
    lists =
      lists.flat_map(terms => names.filter(name => not terms.has(name)).map(name => terms + [name]))
    for terms in lists {
      dates = [2027, 2028].flat_map(year => terms.map(name => "{name} {year}"))
      if is_misdated(dates) {
        expect two_years_of(terms) fails InvalidInput { .. }
      } else {
        expect two_years_of(terms) == dates
      }
    }
  }
}

test "a name with any kind of space around it is refused, since it would match nothing" {
  name = each(`"Writing "`, `"Writing\u00a0"`, `"\u3000Writing"`, `"\u00a0"`)
  field = each("also_counts_toward", "tags")
  expect catalog_error(
    `{"code": "A", "credits": 3, "offered": [], "` + field + `": [` + name + "]}"
  ).contains("spaces around it")
}

test "credits that are out of range or would be rounded are refused" {
  credits = each("-1", "10000.01", "3.333", "1e30")
  expect catalog_error(`{"code": "A", "offered": [], "credits": ` + credits + "}")
    .starts_with(`line 1: "courses[0].credits"`)
}

fn degree_of(requirements: Str) -> Degree {
  read_degree(`{"name": "BA", "requirements": [` + requirements + "]}", catalog_of(three_courses))
}

fn degree_error(requirements: Str) -> Text {
  _ = degree_of(requirements) catch e { return e.message }
  "accepted"
}

test "two courses from a list, one of them advanced" {
  degree = degree_of(
    `{"name": "R", "from": ["A", "B"], "courses": 2, "including": [{"tag": "advanced", "courses": 1}]}`
  )
  expect degree.requirements[0].eligible == [0, 1]
  expect degree.requirements[0].quotas == [
    Quota { among: [0, 1], min_courses: 2, min_credits: 0 },
    Quota { among: [0], min_courses: 1, min_credits: 0, tag: "advanced" },
  ]
}

test "a requirement with no amount asks for each course, and one with no list takes any" {
  expect degree_of(`{"name": "R", "from": ["C", "A", "C"]}`).requirements[0].quotas
    == [Quota { among: [2, 0], min_courses: 2, min_credits: 0, needs_all: true }]
  expect degree_of(`{"name": "R", "credits": 4.1}`).requirements[0].quotas
    == [Quota { among: [0, 1, 2], min_courses: 0, min_credits: 4.1 }]
}

test "a mistake in a degree is refused, and named" {
  expect degree_error(`{"name": "R", "from": ["Z"]}`) == `R: the catalog has no course "Z"`
  expect degree_error(`{"name": "R", "tag": "advnced"}`)
    == `R: no course matches its "from" and "tag"`
  expect degree_error(`{"name": "R"}`) == `R: needs "from", "tag", "courses" or "credits"`
  expect degree_error(`{"name": "R", "from": ["A"], "including": [{"from": ["B"]}]}`)
    == `R: "including" names B, which can't count toward it`
  expect degree_error(`{"name": "R", "courses": 1}, {"name": "R", "courses": 1}`)
    == `the requirement "R" is listed twice`
  expect degree_error(`{"name": "R", "courses": -1}`).contains("courses")
}

test "a student's terms run on through the years, and a retaken course counts once" {
  catalog = catalog_of(three_courses)
  student = read_student(
    `{"completed": ["C", "C"], "other_credits": 1.5, "first_term": "Fall 2027", "max_credits": {"Fall": 9}}`,
    catalog,
  )
  problem = Problem { catalog, degree: degree_of(""), student }
  expect student.max_credits[0] is none and student.max_credits[1] == 9
  expect problem.earned_credits() == 5.5
  expect [0, 1, 2].map(term => problem.term_name(term)) == ["Fall 2027", "Spring 2028", "Fall 2028"]
}

test "a mistake in a student's record is refused" {
  fields = each(
    `"first_term": "Fall", "max_credits": {}`,
    `"first_term": "Fall 99999", "max_credits": {}`,
    `"first_term": "Winter 2027", "max_credits": {}`,
    `"first_term": "Fall 2027", "max_credits": {"Winter": 3}`,
    `"first_term": "Fall 2027", "max_credits": {}, "completed": ["Z"]`,
  )
  expect read_student("\{{fields}}", catalog_of(three_courses)) fails InvalidInput { .. }
}

fn student_of(fields: Str) -> Student {
  read_student(`{"first_term": "Fall 2027", ` + fields + "}", catalog_of(three_courses))
}

fn student_error(fields: Str) -> Text {
  _ = student_of(fields) catch e { return e.message }
  "accepted"
}

test "a dated limit is for one term, counted from her first" {
  student = student_of(`"max_credits": {"Fall 2028": 0, "Fall": 9, "Spring 2028": 4.5}`)
  expect student.max_credits == [none, 9] and student.dated_limits == [none, 4.5, 0]
  expect student_of(`"max_credits": {"Fall 2027": 3}`).dated_limits == [3]
  expect student_of(`"max_credits": {"Fall 2047": 3}`).dated_limits.size == 41
}

test "a term whose name ends in a number isn't taken for a date" {
  catalog = read_catalog(`{"terms": ["Term", "Term 2"], "courses": []}`)
  student =
    read_student(`{"first_term": "Term 1", "max_credits": {"Term 2": 9, "Term 2 1": 3}}`, catalog)
  expect student.max_credits == [none, 9] and student.dated_limits == [none, 3]
}

test "a dated term is refused, and named, if it's unknown or out of range" {
  (date, reason) = each(
    ("Spring 2027", "is before first_term"),
    ("Fall -9223372036854775808", "is before first_term"),
    ("Spring 2048", "is more than 20 years after first_term"),
    ("Fall 9223372036854775807", "is more than 20 years after first_term"),
    ("Winter 2028", "the catalog has no term"),
    ("fall 2028", "the catalog has no term"),
    ("Fall 02028", "the catalog has no term"),
    ("Fall 2028 ", "the catalog has no term"),
    ("Fall next", "the catalog has no term"),
  )
  message = student_error(`"max_credits": {"` + date + `": 3}`)
  expect message.starts_with("max_credits: ")
    and message.contains(date)
    and message.contains(reason)
}

test "her choices are in order of their kind, and then by catalog or date" {
  fields = `"max_credits": {}, "away": ["Fall 2047", "Fall 2027", "Fall 2047"], "avoid": ["A"], `
  expect student_of(fields + `"take": ["C", "B"]`).choices.keys()
    == [:taking(1), :taking(2), :avoiding(0), :away(0), :away(40)]

  pins = `"pinned": {"Fall 2027": ["C"], "Spring 2029": [], "Spring 2028": ["B"]}`
  expect student_of(fields + pins).choices.keys()
    == [:pinning(1, 1), :pinning(2, 0), :avoiding(0), :away(0), :away(40)]
}

test "a mistake in her choices is refused, and named" {
  no_date = `isn't one of the catalog's terms and a year, such as "Fall 2027"`
  cases: List<(Text, Text)> = [
    (`"take": ["Z"]`, `take: the catalog has no course "Z"`),
    (`"avoid": ["Z"]`, `avoid: the catalog has no course "Z"`),
    (`"pinned": {"Fall 2027": ["Z"]}`, `pinned: the catalog has no course "Z"`),
    (`"pinned": {"Winter 2028": []}`, `pinned: "Winter 2028" ` + no_date),
    (`"away": ["Spring"]`, `away: "Spring" ` + no_date),
    (`"away": ["Spring 2027"]`, "away: Spring 2027 is before first_term"),
    (
      `"pinned": {"Spring 2048": ["A"]}`,
      "pinned: Spring 2048 is more than 20 years after first_term",
    ),
    (`"take": ["A", "A"]`, "A is in your choices twice"),
    (`"take": ["A"], "avoid": ["B", "A"]`, "A is in your choices twice"),
    (`"take": ["A"], "pinned": {"Fall 2027": ["A"]}`, "A is in your choices twice"),
    (`"pinned": {"Fall 2027": ["A"], "Fall 2028": ["A"]}`, "A is in your choices twice"),
    (`"take": ["C"]`, "C is in your choices, and is also completed"),
    (`"avoid": ["C"]`, "C is in your choices, and is also completed"),
    (`"pinned": {"Fall 2027": ["C"]}`, "C is in your choices, and is also completed"),
    (`"wanted": ["A"]`, `line 1: "wanted": no such field`),
  ]

  for (fields, message) in cases {
    expect student_error(`"max_credits": {}, "completed": ["C"], ` + fields) == message
  }

  // The second entry mustn't silently replace the first.
  expect student_error(`"max_credits": {}, "pinned": {"Fall 2027": ["A"], "Fall 2027": ["B"]}`)
    == `line 1: "pinned.*": appears twice`
}

test "a substitute is found by the course that it replaces" {
  fields = `"max_credits": {}, "completed": ["C"], "substitutes": `
  expect student_of(fields + `{"C": "A"}`).substitute_for == Map.of_pairs([(0, 2)])
  expect student_of(fields + "\{}").substitute_for.is_empty()
}

test "a mistake in her substitutes is refused, and named" {
  chosen = "A is replaced by C, and is also in your choices"
  cases: List<(Text, Text)> = [
    (`{"Z": "A"}`, `substitutes: the catalog has no course "Z"`),
    (`{"C": "Z"}`, `substitutes: the catalog has no course "Z"`),
    (`{"C": "A "}`, `substitutes: the catalog has no course "A "`),
    (`{"A": "B"}`, "A is a substitute, but isn't completed"),
    (`{"C": "A", "A": "B"}`, "A is a substitute, but isn't completed"),
    (`{"C": "B"}`, "B is replaced by C, and is also completed"),
    (`{"C": "C"}`, "C is replaced by C, and is also completed"),
    (`{"C": "A"}, "take": ["A"]`, chosen),
    (`{"C": "A"}, "avoid": ["A"]`, chosen),
    (`{"C": "A"}, "pinned": {"Fall 2027": ["A"]}`, chosen),
    (`{"B": "A", "C": "A"}`, "A is replaced twice"),
    (`{"C": "A", "C": "B"}`, `line 1: "substitutes.*": appears twice`),
  ]

  for (fields, message) in cases {
    expect student_error(`"max_credits": {}, "completed": ["B", "C"], "substitutes": ` + fields)
      == message
  }
}

// All that the files say, apart from how the names are spelled. It's none if they're refused.
fn meaning_of(files: [Text]) -> Text? {
  catalog = read_catalog(files[0]) catch _ { return none }
  degree = read_degree(files[1], catalog) catch _ { return none }
  student = read_student(files[2], catalog) catch _ { return none }
  courses = catalog.courses.map(course => {
    sharing = degree.requirements.map(requirement => may_share(course, requirement))
    (course.offered, course.prerequisites, sharing)
  })

  quotas = degree.requirements.map(requirement => requirement.quotas)
  attends = student.max_credits.map(limit => limit is not none)
  "{courses} {quotas} {student.completed} {student.first_season} {attends} {student.choices.keys()} {student.dated_limits.size}"
}

test "changing the case of any one letter in the files is refused, or changes nothing" {
  files: List<Text> = [
    `{"terms": ["Spring", "Fall"], "courses": [`
      + `{"code": "A", "credits": 3, "offered": ["Fall"], "tags": ["lab", "Upper", "art"]},`
      + `{"code": "B", "credits": 3, "offered": ["Spring"], "tags": ["lab", "Upper"]},`
      + `{"code": "C", "credits": 3, "offered": [], "prerequisites": ["A or B"],`
      + ` "also_counts_toward": ["Minor", "Science", "Writing"]}]}`,
    `{"name": "BA", "requirements": [{"name": "Science", "tag": "lab", "courses": 1},`
      + `{"name": "Writing", "from": ["A", "B", "C"], "including": [{"tag": "Upper"}]}]}`,
    `{"completed": ["C"], "first_term": "Fall 2027", "max_credits": {"Spring": 9, "Fall 2028": 3},`
      + ` "take": ["A"], "pinned": {"Spring 2029": ["B"]}, "away": ["Spring 2028"]}`,
  ]

  meant = meaning_of(files) else panic("the files are valid")
  for which, file in files {
    for at, byte in file.bytes {
      if not byte.is_letter() { continue }
      var slipped = copy files
      slipped[which] = "{file[..at]}{Char(byte ^ 0x20)}{file[at + 1..]}"
      if meaning_of(slipped) is some(understood) { expect understood == meant }
    }
  }
}

// The names in each row differ only in upper and lower case.
const spellings: List<List<Text>> = [
  ["Writing", "writing", "WRITING"],
  ["Writings"],
  ["Études", "études"],
  ["Etudes"],
  ["Maß", "MASS"],
]

// Reads a degree of two requirements, one with the first tag and one that includes the second,
// against a catalog in which A has both tags and B has `written` in `field`.
fn spelling_error(names: [Text], tags: [Text], field: Str, written: Str) -> Text {
  courses = `{"code": "A", "credits": 3, "offered": [], "tags": ["TAG0", "TAG1"]},`
    + `{"code": "B", "credits": 3, "offered": [], "FIELD": ["other", "WRITTEN"]}`
  var catalog = courses.replace("FIELD", field).replace("WRITTEN", written)
  var degree = `{"name": "BA", "requirements": [{"name": "NAME0", "tag": "TAG0"},`
    + `{"name": "NAME1", "courses": 1, "including": [{"courses": 1}, {"tag": "TAG1"}]}]}`
  for at in 0..2 {
    catalog = catalog.replace("TAG{at}", tags[at])
    degree = degree.replace("TAG{at}", tags[at]).replace("NAME{at}", names[at])
  }

  _ = read_degree(degree, catalog_of(catalog)) catch e { return e.message }
  "accepted"
}

test "a course's name or tag is refused exactly if the degree has it only in another case" {
  all = spellings.flatten()
  for pair in all.flat_map(a => all.filter(b => b != a).map(b => [a, b].list())) {
    for row in spellings {
      for written in row {
        alike = pair.filter(name => row.has(name))
        as_name = spelling_error(pair, ["x", "y"], "also_counts_toward", written)
        as_tag = spelling_error(["x", "y"], pair, "tags", written)
        for message in [as_name, as_tag] {
          if alike.is_empty() or alike.has(written) {
            expect message == "accepted"
          } else {
            expect message.contains("B has \"{written}\"")
            expect alike.any(name => message.contains("spells it \"{name}\""))
          }
        }

        // A requirement's name and a tag have nothing to do with each other.
        expect spelling_error(pair, ["x", "y"], "tags", written) == "accepted"
        expect spelling_error(["x", "y"], pair, "also_counts_toward", written) == "accepted"
      }
    }
  }
}

// Files that use every field that holds a name. Each name is between < and >.
const marked_files: List<Text> = [
  `{"terms": ["<Spring>", "<Fall>"], "courses": [`
    + `{"code": "<AA>", "credits": 3, "offered": ["<Fall>"], "tags": ["<lab>", "<art>"]},`
    + `{"code": "<BB>", "credits": 3, "offered": [], "prerequisites": ["<AA> or <CC>"]},`
    + `{"code": "<CC>", "credits": 3, "offered": [], "also_counts_toward": ["<Core>", "<Minor>"]},`
    + `{"code": "<DD>", "credits": 3, "offered": []}, {"code": "<EE>", "credits": 3, "offered": []}]}`,
  `{"name": "<BA>", "requirements": [{"name": "<Core>", "from": ["<AA>"], "tag": "<lab>",`
    + ` "including": [{"from": ["<AA>"], "tag": "<lab>"}]}]}`,
  `{"completed": ["<CC>"], "substitutes": {"<CC>": "<DD>"}, "first_term": "<Fall> <2027>",`
    + ` "max_credits": {"<Spring>": 9, "<Fall> <2028>": 3}, "take": ["<AA>"], "avoid": ["<EE>"],`
    + ` "pinned": {"<Spring> <2029>": ["<BB>"]}, "away": ["<Spring> <2028>"]}`,
]

fn error_in(marked: [Text]) -> Text {
  files = marked.map(file => file.replace("<", "").replace(">", ""))
  {
    catalog = read_catalog(files[0])
    _ = read_degree(files[1], catalog)
    _ = read_student(files[2], catalog)
  } catch e {
    return e.message
  }

  "accepted"
}

test "an invisible character anywhere in any name is refused, and named" {
  expect error_in(marked_files) == "accepted"
  number = each("00AD", "200B", "2060", "FEFF", "200C", "200D")
  is_joiner = number == "200C" or number == "200D"
  for which, file in marked_files {
    for at in 0..file.size {
      is_in_name = file[..at].count("<") > file[..at].count(">")
      if not is_in_name { continue }
      var slipped = copy marked_files
      slipped[which] = "{file[..at]}\\u{number}{file[at..]}"
      is_refused = not is_joiner or file[at - 1] == '<' or file[at] == '>'
      expect error_in(slipped).contains("U+{number}") == is_refused
    }
  }
}

test "a joiner inside a name is part of its spelling" {
  joiner = each(`\u200c`, `\u200d`)
  files = marked_files.map(file => {
    file.replace("AA", "A{joiner}A").replace("Fall", "Fa{joiner}ll").replace("lab", "l{joiner}ab")
  })

  expect error_in(files) == "accepted"
}
