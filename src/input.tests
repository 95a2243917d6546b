fn catalog_of(courses: Str) -> Catalog {
  read_catalog(`{"terms": ["Spring", "Fall"], "courses": [` + courses + "]}")
}

fn catalog_error(courses: Str) -> Text {
  _ = catalog_of(courses) catch e { return e.message }
  "accepted"
}

const three_courses = `{"code": "A", "credits": 0.1, "offered": ["Fall"], "tags": ["advanced"]},`
  + `{"code": "B", "credits": 0.2, "offered": [], "prerequisites": ["C or A", "A"]},`
  + `{"code": "C", "credits": 4, "offered": ["Fall", "Spring"], "tags": ["advanced"]}`

test "a catalog's names become positions" {
  catalog = catalog_of(three_courses)
  expect catalog.courses[1].prerequisites == [[2, 0], [0]]
  expect catalog.courses[2].offered == [1, 0]
}

test "fractions of a credit add up exactly" {
  expect catalog_of(three_courses).credits_of([0, 1]) == 0.3
}

test "a mistake in a catalog is refused, and named" {
  expect catalog_error(`{"code": "A", "credits": 3, "offered": ["Winter"]}`)
    == `A: the catalog has no term "Winter"`
  expect catalog_error(`{"code": "A", "credits": 3, "offered": [], "prerequisites": ["A or Z"]}`)
    == `prerequisites of A: the catalog has no course "Z"`
  expect catalog_error(three_courses + "," + three_courses) == `the course "A" is listed twice`
  expect catalog_error(`{"code": "A or B", "credits": 3, "offered": []}`).contains(`the word "or"`)
  expect catalog_error(`{"code": "A\n", "credits": 3, "offered": []}`).contains("control character")
  expect catalog_error(`{"code": "A", "credits": 3, "offered": [], "prereqs": []}`)
    .contains("prereqs")
  expect read_catalog(`{"terms": [], "courses": []}`) fails InvalidInput { .. }
  expect read_catalog(`{"terms": ["Fall", "Fall"], "courses": []}`) fails InvalidInput { .. }
}

test "credits that are out of range or would be rounded are refused" {
  credits = each("-1", "10000.01", "3.333", "1e30")
  expect catalog_error(`{"code": "A", "offered": [], "credits": ` + credits + "}")
    .starts_with(`line 1: "courses[0].credits"`)
}
