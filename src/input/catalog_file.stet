// Reads the catalog: its terms and its courses.
part of input

data CatalogFile { terms: List<Name>, courses: List<CourseEntry> }

data CourseEntry {
  code: Name,
  title: Text = "",
  credits: Credits,
  offered: List<Name>,
  prerequisites: List<Name> = [],
  tags: List<Name> = [],
  also_counts_toward: List<Name> = [],
}

CatalogFile is Json

// Separates the alternatives in a prerequisite, as in "MATH 140 or MATH 150".
const alternative_separator = " or "

fn read_course(entry: CourseEntry, seasons: [Text], codes: Codes) -> Course {
  if entry.code.contains(alternative_separator) {
    fail InvalidInput { message: "{entry.code}: a course's code can't have the word \"or\" in it" }
  }

  prerequisites = entry.prerequisites.map(alternatives => {
    names = alternatives.split_text(alternative_separator).map(name => Text(name.trim()))
    codes.find_all(names, "prerequisites of {entry.code}")
  })

  Course {
    code: entry.code,
    title: entry.title,
    credits: entry.credits,
    offered: entry.offered.map(name => find_season(seasons, name, entry.code)),
    prerequisites,
    tags: entry.tags,
    also_counts_toward: entry.also_counts_toward,
  }
}

// The year goes up after the last term, so terms in a school year's order would get wrong dates.
// Names can't settle every calendar, and this knows only two.
fn refuse_school_year(terms: [Text]) {
  names = terms.map(term => unicode.fold_full(term))
  fall = names.find_where(name => name == "fall") else return
  for later in fall + 1..terms.size {
    if fall == 0 or names[later] == "spring" {
      fail InvalidInput {
        message: "\"terms\" are listed from January on,"
          + " so \"{terms[fall]}\" can't come before \"{terms[later]}\"",
      }
    }
  }
}

pub fn read_catalog(text: Str) -> Catalog {
  file = decode<CatalogFile>(text)
  if file.terms.is_empty() {
    fail InvalidInput { message: "\"terms\" needs at least one term" }
  }

  refuse_repeats(file.terms, "term")
  refuse_school_year(file.terms)

  names = file.courses.map(entry => Text(entry.code))
  refuse_repeats(names, "course")
  codes = Codes(names)
  Catalog {
    seasons: file.terms,
    courses: file.courses.map(entry => read_course(entry, file.terms, codes)),
  }
}
