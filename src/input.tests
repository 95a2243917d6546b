import ./problem { Problem }

fn catalog_of(courses: Str) -> Catalog {
  read_catalog(`{"terms": ["Spring", "Fall"], "courses": [` + courses + "]}")
}

fn catalog_error(courses: Str) -> Text {
  _ = catalog_of(courses) catch e { return e.message }
  "accepted"
}

const three_courses = `{"code": "A", "credits": 0.1, "offered": ["Fall"], "tags": ["advanced"]},`
  + `{"code": "B", "credits": 0.2, "offered": [], "prerequisites": ["C or A", "A"]},`
  + `{"code": "C", "credits": 4, "offered": ["Fall", "Spring"], "tags": ["advanced"]}`

test "a catalog's names become positions" {
  catalog = catalog_of(three_courses)
  expect catalog.courses[1].prerequisites == [[2, 0], [0]]
  expect catalog.courses[2].offered == [1, 0]
}

test "fractions of a credit add up exactly" {
  expect catalog_of(three_courses).credits_of([0, 1]) == 0.3
}

test "a mistake in a catalog is refused, and named" {
  expect catalog_error(`{"code": "A", "credits": 3, "offered": ["Winter"]}`)
    == `A: the catalog has no term "Winter"`
  expect catalog_error(`{"code": "A", "credits": 3, "offered": [], "prerequisites": ["A or Z"]}`)
    == `prerequisites of A: the catalog has no course "Z"`
  expect catalog_error(three_courses + "," + three_courses) == `the course "A" is listed twice`
  expect catalog_error(`{"code": "A or B", "credits": 3, "offered": []}`).contains(`the word "or"`)
  expect catalog_error(`{"code": "A\n", "credits": 3, "offered": []}`).contains("control character")
  expect catalog_error(`{"code": "A", "credits": 3, "offered": [], "prereqs": []}`)
    .contains("prereqs")
  expect read_catalog(`{"terms": [], "courses": []}`) fails InvalidInput { .. }
  expect read_catalog(`{"terms": ["Fall", "Fall"], "courses": []}`) fails InvalidInput { .. }
}

// Reads a catalog with these terms, and returns her first ones from 2027 on, as a plan names them.
fn two_years_of(terms: [Text]) -> List<Text> {
  catalog = read_catalog(`{"terms": ` + json.encode(terms.list()) + `, "courses": []}`)
  student = read_student(`{"first_term": "` + terms[0] + ` 2027", "max_credits": {}}`, catalog)
  degree = Degree { name: "BA", total_credits: 0, requirements: [] }
  List.filled_by(2 * terms.size, term => Problem { catalog, degree, student }.term_name(term))
}

// Whether Fall 2027 is followed by Spring 2027, or begins a year that has other terms too.
fn is_misdated(dates: [Text]) -> Bool {
  this_year = dates.map(date => date.lower_ascii()).filter(date => date.ends_with(" 2027"))
  fall = this_year.find_where(name => name == "fall 2027") else return false
  this_year[fall + 1..].any(name => fall == 0 or name == "spring 2027")
}

test "a list of terms is refused exactly if it would misdate the term after a Fall" {
  names: List<Text> = ["Fall", "FALL", "fall", "Spring", "sPRING", "Winter", "Autumn", "Fall II"]
  var lists: List<List<Text>> = [[]]
  for _ in 0..4 {
    lists =
      lists.flat_map(terms => names.filter(name => not terms.has(name)).map(name => terms + [name]))
    for terms in lists {
      dates = [2027, 2028].flat_map(year => terms.map(name => "{name} {year}"))
      if is_misdated(dates) {
        expect two_years_of(terms) fails InvalidInput { .. }
      } else {
        expect two_years_of(terms) == dates
      }
    }
  }
}

test "a name with any kind of space around it is refused, since it would match nothing" {
  name = each(`"Writing "`, `"Writing\u00a0"`, `"\u3000Writing"`, `"\u00a0"`)
  field = each("also_counts_toward", "tags")
  expect catalog_error(
    `{"code": "A", "credits": 3, "offered": [], "` + field + `": [` + name + "]}"
  ).contains("spaces around it")
}

test "credits that are out of range or would be rounded are refused" {
  credits = each("-1", "10000.01", "3.333", "1e30")
  expect catalog_error(`{"code": "A", "offered": [], "credits": ` + credits + "}")
    .starts_with(`line 1: "courses[0].credits"`)
}

fn degree_of(requirements: Str) -> Degree {
  read_degree(`{"name": "BA", "requirements": [` + requirements + "]}", catalog_of(three_courses))
}

fn degree_error(requirements: Str) -> Text {
  _ = degree_of(requirements) catch e { return e.message }
  "accepted"
}

test "two courses from a list, one of them advanced" {
  degree = degree_of(
    `{"name": "R", "from": ["A", "B"], "courses": 2, "including": [{"tag": "advanced", "courses": 1}]}`
  )
  expect degree.requirements[0].eligible == [0, 1]
  expect degree.requirements[0].quotas == [
    Quota { among: [0, 1], min_courses: 2, min_credits: 0 },
    Quota { among: [0], min_courses: 1, min_credits: 0 },
  ]
}

test "a requirement with no amount asks for each course, and one with no list takes any" {
  expect degree_of(`{"name": "R", "from": ["C", "A", "C"]}`).requirements[0].quotas
    == [Quota { among: [2, 0], min_courses: 2, min_credits: 0 }]
  expect degree_of(`{"name": "R", "credits": 4.1}`).requirements[0].quotas
    == [Quota { among: [0, 1, 2], min_courses: 0, min_credits: 4.1 }]
}

test "a mistake in a degree is refused, and named" {
  expect degree_error(`{"name": "R", "from": ["Z"]}`) == `R: the catalog has no course "Z"`
  expect degree_error(`{"name": "R", "tag": "advnced"}`)
    == `R: no course matches its "from" and "tag"`
  expect degree_error(`{"name": "R"}`) == `R: needs "from", "tag", "courses" or "credits"`
  expect degree_error(`{"name": "R", "from": ["A"], "including": [{"from": ["B"]}]}`)
    == `R: "including" names B, which can't count toward it`
  expect degree_error(`{"name": "R", "courses": 1}, {"name": "R", "courses": 1}`)
    == `the requirement "R" is listed twice`
  expect degree_error(`{"name": "R", "courses": -1}`).contains("courses")
}

test "a student's terms run on through the years, and a retaken course counts once" {
  catalog = catalog_of(three_courses)
  student = read_student(
    `{"completed": ["C", "C"], "other_credits": 1.5, "first_term": "Fall 2027", "max_credits": {"Fall": 9}}`,
    catalog,
  )
  problem = Problem { catalog, degree: degree_of(""), student }
  expect student.max_credits[0] is none and student.max_credits[1] == 9
  expect problem.earned_credits() == 5.5
  expect [0, 1, 2].map(term => problem.term_name(term)) == ["Fall 2027", "Spring 2028", "Fall 2028"]
}

test "a mistake in a student's record is refused" {
  fields = each(
    `"first_term": "Fall", "max_credits": {}`,
    `"first_term": "Fall 99999", "max_credits": {}`,
    `"first_term": "Winter 2027", "max_credits": {}`,
    `"first_term": "Fall 2027", "max_credits": {"Winter": 3}`,
    `"first_term": "Fall 2027", "max_credits": {}, "completed": ["Z"]`,
  )
  expect read_student("\{{fields}}", catalog_of(three_courses)) fails InvalidInput { .. }
}
