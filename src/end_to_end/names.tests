// The slips in terms, tags and other names that are refused, and the look-alikes that aren't.
import server/scenarios { CommandResult }
import ./files {
  Catalog, Condition, Course, Degree, Requirement, Student, fall_and_spring, gradpath, refusal,
}

with scenarios

// Two courses in a row, which are offered in the `first` term and the `second`.
fn sequence(terms: [Text], first: Str, second: Str) -> Catalog {
  Catalog {
    terms: terms.list(),
    courses: [
      Course { code: "CS 101", title: "Programming I", credits: 4, offered: [first] },
      Course {
        code: "CS 102",
        title: "Programming II",
        credits: 4,
        offered: [second],
        prerequisites: ["CS 101"],
      },
    ],
  }
}

const programming = Degree {
  name: "BS",
  requirements: [Requirement { name: "Core", from: ["CS 101", "CS 102"] }],
}

fn attending(first: Str, second: Str) -> Student {
  Student {
    first_term: "{first} 2027",
    max_credits: Map.of_pairs([(Text(first), 15), (Text(second), 15)]),
  }
}

test "refuses terms that are listed as the school year runs" {
  cases: List<(List<Text>, Text, Text)> = [
    (["Fall", "Spring", "Summer"], "Fall", "Spring"),
    (["Fall", "Winter"], "Fall", "Winter"),
    (["SUMMER", "FALL", "SPRING"], "FALL", "SPRING"),
  ]

  (terms, first, second) = cases[each(0..3)]
  expect gradpath(sequence(terms, first, second), programming, attending(first, second)) == refusal(
    "catalog: \"terms\" are listed from January on, so \"{first}\" can't come before \"{second}\""
  )
}

test "takes terms with other names in the order that they're listed" {
  expected = """
    BS: the soonest you can finish is Spring 2027.

    Autumn 2027: 4 credits
      ! CS 101  Programming I   4  Core

    Spring 2027: 4 credits
      ! CS 102  Programming II  4  Core

    Failing one of these
      ! CS 101  Autumn 2027  postpones graduation to Spring 2028
      ! CS 102  Spring 2027  postpones graduation to Spring 2028

    What counts toward what
      Core  planned  CS 101, CS 102

    Credits: 0 earned + 8 planned = 8

    """
  catalog = sequence(["Autumn", "Spring"], "Autumn", "Spring")
  expect gradpath(catalog, programming, attending("Autumn", "Spring"))
    == CommandResult { stdout: expected }
}

// LIT 200 fits both of the requirements in `letters`.
fn novel_counting_toward(names: [Text]) -> Catalog {
  Catalog {
    courses: [
      Course {
        code: "LIT 200",
        title: "The Novel",
        credits: 3,
        offered: ["Fall"],
        tags: ["literature"],
        also_counts_toward: names.list(),
      },
      Course { code: "ENG 101", title: "Composition", credits: 3, offered: ["Spring"] },
    ],
  }
}

const letters = Degree {
  requirements: [
    Requirement { name: "Literature", from: ["LIT 200"] },
    Requirement { name: "Writing", from: ["LIT 200", "ENG 101"], courses: 1 },
  ],
}

test "refuses an also_counts_toward name that's a requirement's but for a capital" {
  expect gradpath(novel_counting_toward(["writing"]), letters) == refusal(
    `degree: this degree spells it "Writing",`
      + ` but the catalog's LIT 200 has "writing" in "also_counts_toward"`
  )
}

test "refuses a course's tag that's the degree's but for a capital" {
  // In the second catalog, no course has the tag as the degree spells it.
  other_tag = each("advanced", "lab")
  catalog = Catalog {
    courses: [
      Course { code: "CS 410", credits: 3, offered: ["Fall"], tags: ["Advanced"] },
      Course { code: "CS 420", credits: 3, offered: ["Spring"], tags: [other_tag] },
    ],
  }

  electives = Requirement {
    name: "Electives",
    from: ["CS 410", "CS 420"],
    courses: 1,
    including: [Condition { tag: "advanced", courses: 1 }],
  }

  expect gradpath(catalog, Degree { name: "BS", requirements: [electives] }) == refusal(
    `degree: this degree spells it "advanced", but the catalog's CS 410 has "Advanced" in "tags"`
  )
}

test "ignores the names and tags of other degrees" {
  expected = """
    BA: the soonest you can finish is Fall 2027.

    Fall 2027: 3 credits
      ! LIT 200  The Novel  3  Literature and Writing

    Failing one of these
      ! LIT 200  Fall 2027  postpones graduation to Fall 2028

    What counts toward what
      Literature  planned  LIT 200
      Writing     planned  LIT 200

    Credits: 0 earned + 3 planned = 3

    """
  expect gradpath(novel_counting_toward(["Writing", "Gender studies"]), letters)
    == CommandResult { stdout: expected }
}

fn tagged(tag_of_a: Str, tag_of_b: Str) -> Catalog {
  Catalog {
    courses: [
      Course { code: "A", title: "Model\u{AD}ling", credits: 3, tags: [tag_of_a] },
      Course { code: "B", title: "Topology", credits: 3, offered: ["Spring"], tags: [tag_of_b] },
    ],
  }
}

const passed_a = Student { max_credits: fall_and_spring(18), completed: ["A"] }

test "refuses a tag with a zero-width space after it" {
  degree = Degree { requirements: [Requirement { name: "R", tag: "advanced", courses: 1 }] }
  expect gradpath(tagged("advanced\u{200B}", "advanced"), degree, passed_a)
    == refusal(`catalog: line 1: "courses[0].tags[0]": has the invisible character U+200B`)
}

test "refuses an also_counts_toward name with a soft hyphen in it" {
  expect gradpath(novel_counting_toward(["Writ\u{AD}ing"]), letters) == refusal(
    `catalog: line 1: "courses[0].also_counts_toward[0]": has the invisible character U+00AD`
  )
}

test "accepts a non-joiner inside a Persian tag, and a soft hyphen in a title" {
  expected = """
    BA: the soonest you can finish is Spring 2028.

    Fall 2027: nothing to take

    Spring 2028: 3 credits
      ! B  Topology  3  R

    Failing one of these
      ! B  Spring 2028  postpones graduation to Spring 2029

    What counts toward what
      R  completed  A
         planned    B

    Credits: 3 earned + 3 planned = 6

    """
  tag = "\u{67E}\u{6CC}\u{634}\u{200C}\u{631}\u{641}\u{62A}\u{647}"
  degree = Degree { requirements: [Requirement { name: "R", tag, courses: 2 }] }
  expect gradpath(tagged(tag, tag), degree, passed_a) == CommandResult { stdout: expected }
}

const drawing_and_composition = Catalog {
  courses: [
    Course { code: "ART 100", title: "Drawing", credits: 2 },
    Course { code: "ENG 101", title: "Composition", credits: 3 },
  ],
}

const writing = Degree { requirements: [Requirement { name: "Writing", from: ["ENG 101"] }] }

test "names the word of a date that has an invisible character" {
  student = Student { pinned: Map.of_pairs([("Spring\u{2060} 2028", ["ART 100"])]) }
  expect gradpath(drawing_and_composition, writing, student)
    == refusal("student: pinned: \"Spring\u{2060}\" has the invisible character U+2060")
}

test "takes a leading zero in the year of her first term, but in no other date" {
  student = Student { first_term: "Fall 02027", away: ["Fall 02028"] }
  expect gradpath(drawing_and_composition, writing, student) == refusal(
    `student: away: "Fall 02028" isn't one of the catalog's terms and a year, such as "Fall 2027"`
  )
}
