// Reads where the student stands, and her limits, choices and substitutes.
part of input

data StudentFile {
  completed: List<Name> = [],
  substitutes: Map<Text, Text> = Map(),
  other_credits: Credits = 0,
  first_term: Name,
  max_credits: Map<Text, Credits>,
  wanted: List<Name> = [],
  pinned: Map<Text, List<Name>> = Map(),
  avoid: List<Name> = [],
  away: List<Name> = [],
}

StudentFile is Json { wanted as "take" }

fn read_dated_limits(limits: Map<Text, Credits>, calendar: Calendar) -> List<Credits?> {
  var by_term = List<Credits?>()
  for name, limit in limits {
    if not is_dated(calendar.seasons, name) { continue }
    term = calendar.find(name, "max_credits")
    by_term.grow_to(term + 1, none)
    by_term[term] = limit
  }

  by_term
}

fn StudentFile.chosen_courses(self) -> List<Name> { @wanted + @pinned.values().flatten() + @avoid }

// Returns her choices by kind, and then in the catalog's order or by date.
fn read_choices(file: StudentFile, codes: Codes, calendar: Calendar) -> Set<Choice> {
  var pins = List<(CourseId, Term)>()
  for date, names in file.pinned {
    term = calendar.find(date, "pinned")
    pins.append(codes.find_all(names, "pinned").map(id => (id, term)))
  }

  var choices = Set<Choice>()
  for id in codes.find_all(file.wanted, "take").sorted() { choices.add(:taking(id)) }
  for (id, term) in pins.sorted() { choices.add(:pinning(id, term)) }
  for id in codes.find_all(file.avoid, "avoid").sorted() { choices.add(:avoiding(id)) }
  for term in file.away.map(date => calendar.find(date, "away")).sorted() {
    choices.add(:away(term))
  }

  var seen = Set<Text>()
  for code in file.chosen_courses() {
    if not seen.add(code) {
      fail InvalidInput { message: "{code} is in your choices twice" }
    }

    if file.completed.has(code) {
      fail InvalidInput { message: "{code} is in your choices, and is also completed" }
    }
  }

  choices
}

// Returns the substitute for each course that's replaced.
fn read_substitutes(file: StudentFile, codes: Codes) -> Map<CourseId, CourseId> {
  completed = Set.of(file.completed.map(code => Text(code)))
  chosen = Set.of(file.chosen_courses().map(code => Text(code)))
  var substitute_for = Map<CourseId, CourseId>()
  for substitute, replaced in file.substitutes {
    substitute_id = codes.find(substitute, "substitutes")
    replaced_id = codes.find(replaced, "substitutes")
    if not completed.has(substitute) {
      fail InvalidInput { message: "{substitute} is a substitute, but isn't completed" }
    }

    if completed.has(replaced) {
      fail InvalidInput { message: "{replaced} is replaced by {substitute}, and is also completed" }
    }

    if chosen.has(replaced) {
      fail InvalidInput {
        message: "{replaced} is replaced by {substitute}, and is also in your choices",
      }
    }

    if substitute_for.has(replaced_id) {
      fail InvalidInput { message: "{replaced} is replaced twice" }
    }

    substitute_for[replaced_id] = substitute_id
  }

  substitute_for
}

fn count_repeats(completed: [Text], codes: Codes) -> Map<CourseId, Int> {
  var counts = Map<CourseId, Int>()
  for code in completed { counts.increment(codes.find(code, "completed")) }
  counts.retain((_, count) => count > 1)
  counts
}

pub fn read_student(text: Str, catalog: Catalog) -> Student {
  file = decode<StudentFile>(text)
  (season_name, first_year) = read_first_term(file.first_term)

  var max_credits = List<Credits?>.filled(catalog.seasons.size, none)
  for name, limit in file.max_credits {
    if is_dated(catalog.seasons, name) { continue }
    max_credits[find_season(catalog.seasons, name, "max_credits")] = limit
  }

  codes = Codes(catalog.courses.map(course => course.code))
  completed = codes.find_all(file.completed, "completed")
  first_season = find_season(catalog.seasons, season_name, "first_term")
  calendar = Calendar { seasons: catalog.seasons, first_year, first_season }
  Student {
    completed,
    repeats: count_repeats(file.completed, codes),
    other_credits: file.other_credits,
    first_year,
    first_season,
    max_credits,
    dated_limits: read_dated_limits(file.max_credits, calendar),
    choices: read_choices(file, codes, calendar),
    substitute_for: read_substitutes(file, codes),
  }
}
