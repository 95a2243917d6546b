// Reads the user's JSON files, and turns the names in them into positions.
import format
import json { Json }
import scan
import unicode
import ./catalog { Catalog, Course, CourseId, Credits, Season }
import ./problem { Choice, Degree, Quota, Requirement, Student, Term }

pub data InvalidInput { message: Text }

fn has_at_an_end(text: Str, part: Str) -> Bool { text.starts_with(part) or text.ends_with(part) }

// Pasting can leave one of these in a name, which then looks right and matches nothing.
fn invisible_flaw(name: Str) -> Literal? {
  if name.contains("\u{AD}") { return "has the invisible character U+00AD" }
  if name.contains("\u{200B}") { return "has the invisible character U+200B" }
  if name.contains("\u{2060}") { return "has the invisible character U+2060" }
  if name.contains("\u{FEFF}") { return "has the invisible character U+FEFF" }

  // Some scripts spell with these two, between letters.
  if has_at_an_end(name, "\u{200C}") { return "begins or ends with the invisible character U+200C" }
  if has_at_an_end(name, "\u{200D}") { return "begins or ends with the invisible character U+200D" }
  none
}

fn name_flaw(name: Str) -> Literal? {
  if invisible_flaw(name) is some(flaw) { return flaw }
  if name.is_empty() or name != unicode.trim(name) or name.chars.any(c => c.is_unsafe_to_print()) {
    return "can't be blank, have spaces around it or hold a control character"
  }

  none
}

type Name = Text where name_flaw(it) is none

// A `where` can give only a fixed message, so this reader says which flaw it found.
Name is Json {
  fn put_to(self, edit out: json.Out, _: format.Levels) { out.put_text(self) }

  fn get_from<I: format.Reader of json.In>(edit input: I, _: format.Levels) -> Name? {
    name = try input.text()
    flaw = name_flaw(name) else return name
    input.is_unlike(flaw)
    none
  }
}

data CatalogFile { terms: List<Name>, courses: List<CourseEntry> }

data CourseEntry {
  code: Name,
  title: Text = "",
  credits: Credits,
  offered: List<Name>,
  prerequisites: List<Name> = [],
  tags: List<Name> = [],
  also_counts_toward: List<Name> = [],
}

data DegreeFile { name: Name, total_credits: Credits = 0, requirements: List<RequirementEntry> }

data RequirementEntry {
  name: Name,
  from: List<Name>?,
  tag: Name?,
  courses: Size?,
  credits: Credits?,
  including: List<QuotaEntry> = [],
}

data QuotaEntry { from: List<Name>?, tag: Name?, courses: Size?, credits: Credits? }

data StudentFile {
  completed: List<Name> = [],
  substitutes: Map<Text, Text> = Map(),
  other_credits: Credits = 0,
  first_term: Name,
  max_credits: Map<Text, Credits>,
  wanted: List<Name> = [],
  pinned: Map<Text, List<Name>> = Map(),
  avoid: List<Name> = [],
  away: List<Name> = [],
}

CatalogFile is Json
DegreeFile is Json
StudentFile is Json { wanted as "take" }

// Separates the alternatives in a prerequisite, as in "MATH 140 or MATH 150".
const alternative_separator = " or "

// Unknown fields are refused, since a misspelled "prerequisites" would give a wrong plan.
fn decode<T: Json + Owned>(text: Str) -> T {
  json.decode_strict<T>(text) catch e {
    place = if e.offset is some(offset) { "line {scan.position(text, offset).line}: " } else { "" }

    // The library's own message for an unknown field leaves out its name.
    is_unknown_field = "{e.reason}".ends_with("isn't allowed here")
    reason = if is_unknown_field { "\"{e.path}\": no such field" } else { "{e}" }
    fail InvalidInput { message: place + reason }
  }
}

// The refusal of some names that couldn't be looked up. A key or a part of a string isn't read as a
// Name, so an invisible character may be why. Then she's told that, in place of the `complaint`.
fn unmatched(names: [Str], place: Str, complaint: Str) -> InvalidInput {
  for name in names {
    flaw = invisible_flaw(name) else continue
    return InvalidInput { message: "{place}: \"{name}\" {flaw}" }
  }

  InvalidInput { message: "{place}: {complaint}" }
}

fn refuse_repeats(names: [Text], kind: Str) {
  var seen = Set<Text>()
  for name in names {
    if seen.has(name) {
      fail InvalidInput { message: "the {kind} \"{name}\" is listed twice" }
    }

    seen.add(name)
  }
}

// Finds courses by their codes.
type Codes { ids: Map<Text, CourseId> }

fn Codes.new(codes: [Text]) -> Codes {
  var ids = Map<Text, CourseId>()
  for id, code in codes { ids[code] = id }
  Codes { ids }
}

fn Codes.find(self, code: Str, place: Str) -> CourseId {
  @ids.get(code) else fail unmatched([code], place, "the catalog has no course \"{code}\"")
}

// Returns each course once, however often it's named.
fn Codes.find_all(self, codes: [Text], place: Str) -> List<CourseId> {
  var found = Set<CourseId>()
  for code in codes { found.add(@find(code, place)) }
  found.keys()
}

fn find_season(seasons: [Text], name: Str, place: Str) -> Season {
  if seasons.find_where(season => season == name) is some(season) { return season }

  // It may have been meant as a term and a year.
  fail unmatched(name.words().list(), place, "the catalog has no term \"{name}\"")
}

fn read_course(entry: CourseEntry, seasons: [Text], codes: Codes) -> Course {
  if entry.code.contains(alternative_separator) {
    fail InvalidInput { message: "{entry.code}: a course's code can't have the word \"or\" in it" }
  }

  prerequisites = entry.prerequisites.map(alternatives => {
    names = alternatives.split_text(alternative_separator).map(name => Text(name.trim()))
    codes.find_all(names, "prerequisites of {entry.code}")
  })

  Course {
    code: entry.code,
    title: entry.title,
    credits: entry.credits,
    offered: entry.offered.map(name => find_season(seasons, name, entry.code)),
    prerequisites,
    tags: entry.tags,
    also_counts_toward: entry.also_counts_toward,
  }
}

// The year goes up after the last term, so terms in a school year's order would get wrong dates.
// Names can't settle every calendar, and this knows only two.
fn refuse_school_year(terms: [Text]) {
  names = terms.map(term => unicode.fold_full(term))
  fall = names.find_where(name => name == "fall") else return
  for later in fall + 1..terms.size {
    if fall == 0 or names[later] == "spring" {
      fail InvalidInput {
        message: "\"terms\" are listed from January on,"
          + " so \"{terms[fall]}\" can't come before \"{terms[later]}\"",
      }
    }
  }
}

pub fn read_catalog(text: Str) -> Catalog {
  file = decode<CatalogFile>(text)
  if file.terms.is_empty() {
    fail InvalidInput { message: "\"terms\" needs at least one term" }
  }

  refuse_repeats(file.terms, "term")
  refuse_school_year(file.terms)

  names = file.courses.map(entry => Text(entry.code))
  refuse_repeats(names, "course")
  codes = Codes(names)
  Catalog {
    seasons: file.terms,
    courses: file.courses.map(entry => read_course(entry, file.terms, codes)),
  }
}

// Reads a quota on those of `within` that the entry selects. With no amount, it asks for them all.
fn read_quota(
  entry: QuotaEntry,
  within: [CourseId],
  catalog: Catalog,
  codes: Codes,
  place: Str,
) -> Quota {
  var among = if entry.from is some(names) { codes.find_all(names, place) } else { within.list() }
  allowed = Set.of(within)
  if among.first_where(id => not allowed.has(id)) is some(outsider) {
    code = catalog.courses[outsider].code
    fail InvalidInput {
      message: "{place}: \"including\" names {code}, which can't count toward it",
    }
  }

  if entry.tag is some(tag) { among.retain(id => catalog.courses[id].tags.has(tag)) }
  if among.is_empty() {
    fail InvalidInput { message: "{place}: no course matches its \"from\" and \"tag\"" }
  }

  if entry.courses is none and entry.credits is none {
    if entry.from is none and entry.tag is none {
      fail InvalidInput { message: "{place}: needs \"from\", \"tag\", \"courses\" or \"credits\"" }
    }

    return Quota { among, min_courses: among.size, min_credits: 0, needs_all: true }
  }

  Quota {
    among,
    min_courses: entry.courses else 0,
    min_credits: entry.credits else 0,
    tag: if entry.from is none { entry.tag } else { none },
  }
}

fn read_requirement(entry: RequirementEntry, catalog: Catalog, codes: Codes) -> Requirement {
  whole = QuotaEntry {
    from: entry.from,
    tag: entry.tag,
    courses: entry.courses,
    credits: entry.credits,
  }

  every_course = List.filled_by(catalog.courses.size, id => id)
  main_quota = read_quota(whole, every_course, catalog, codes, entry.name)
  parts =
    entry.including.map(part => read_quota(part, main_quota.among, catalog, codes, entry.name))
  Requirement { name: entry.name, eligible: main_quota.among, quotas: [main_quota] + parts }
}

// The names of one kind that a degree uses.
type Spellings { exact: Set<Text>, by_folded_case: Map<Text, Text> }

fn Spellings.new(names: [Text]) -> Spellings {
  Spellings {
    exact: Set.of(names),
    by_folded_case: Map.of(names, name => (unicode.fold_full(name), name)),
  }
}

// One catalog serves many degrees, so a course may have names that this one doesn't use. But one
// that differs from the degree's only in case is a slip, which could cost her a term.
fn Spellings.refuse_slips(self, names: [Text], code: Str, field: Str) {
  for name in names {
    if @exact.has(name) { continue }
    meant = @by_folded_case.get(unicode.fold_full(name)) else continue
    fail InvalidInput {
      message: "this degree spells it \"{meant}\","
        + " but the catalog's {code} has \"{name}\" in \"{field}\"",
    }
  }
}

fn RequirementEntry.tags(self) -> List<Text> {
  ([@tag] + @including.map(part => part.tag)).filter_map(tag => tag.map(name => Text(name)))
}

pub fn read_degree(text: Str, catalog: Catalog) -> Degree {
  file = decode<DegreeFile>(text)
  names = file.requirements.map(entry => Text(entry.name))
  refuse_repeats(names, "requirement")

  // This comes first, since a slip in a tag may be why a requirement matches no course.
  requirement_names = Spellings(names)
  tags = Spellings(file.requirements.flat_map(entry => entry.tags()))
  for course in catalog.courses {
    requirement_names.refuse_slips(course.also_counts_toward, course.code, "also_counts_toward")
    tags.refuse_slips(course.tags, course.code, "tags")
  }

  codes = Codes(catalog.courses.map(course => course.code))
  Degree {
    name: file.name,
    total_credits: file.total_credits,
    requirements: file.requirements.map(entry => read_requirement(entry, catalog, codes)),
  }
}

// Splits a date such as "Fall 2027" into the name of a term and a year.
fn split_date(date: Str) -> (Str, Int)? {
  (name, digits) = date.cut_last(' ')
  (name, try (try digits).to_int())
}

// There's only one first term, so its year may be spelled in any way, even as 02027. Every other
// date is counted from it, so this is where the year's range is checked.
fn read_first_term(date: Str) -> (Str, Int) {
  if split_date(date) is some((name, year)) and 1 <= year <= 9999 { return (name, year) }
  complaint = `must be a term and a year, such as "Fall 2027"`
  fail unmatched(date.words().list(), "first_term", complaint)
}

// Returns the year and the season of any date but her first term. It has to be spelled as a plan
// prints it, so that two entries can't give a term different limits.
fn read_date(seasons: [Text], date: Str) -> (Int, Season)? {
  (name, year) = try split_date(date)
  season = try seasons.find_where(season => season == name)
  if date == "{name} {year}" { (year, season) } else { none }
}

// How long after her first term a dated one may be.
const max_years_ahead = 20

// Finds her terms by their dates.
data Calendar { seasons: [Text], first_year: Int, first_season: Season }

fn Calendar.find(self, date: Str, place: Str) -> Term {
  (year, season) = read_date(@seasons, date) else {
    complaint = "\"{date}\" isn't one of the catalog's terms and a year,"
      + " such as \"{@seasons[@first_season]} {@first_year}\""
    fail unmatched(date.words().list(), place, complaint)
  }

  if (year, season) < (@first_year, @first_season) {
    fail InvalidInput { message: "{place}: {date} is before first_term" }
  }

  if (year, season) > (@first_year + max_years_ahead, @first_season) {
    fail InvalidInput {
      message: "{place}: {date} is more than {max_years_ahead} years after first_term",
    }
  }

  (year - @first_year) * @seasons.size + season - @first_season
}

// The name of one of the catalog's terms may itself look like a date, as "Summer 2" does.
fn is_dated(seasons: [Text], name: Str) -> Bool {
  not seasons.any(season => season == name) and read_date(seasons, name) is not none
}

fn read_dated_limits(limits: Map<Text, Credits>, calendar: Calendar) -> List<Credits?> {
  var by_term = List<Credits?>()
  for name, limit in limits {
    if not is_dated(calendar.seasons, name) { continue }
    term = calendar.find(name, "max_credits")
    by_term.grow_to(term + 1, none)
    by_term[term] = limit
  }

  by_term
}

fn StudentFile.chosen_courses(self) -> List<Name> { @wanted + @pinned.values().flatten() + @avoid }

// Returns her choices by kind, and then in the catalog's order or by date.
fn read_choices(file: StudentFile, codes: Codes, calendar: Calendar) -> Set<Choice> {
  var pins = List<(CourseId, Term)>()
  for date, names in file.pinned {
    term = calendar.find(date, "pinned")
    pins.append(codes.find_all(names, "pinned").map(id => (id, term)))
  }

  var choices = Set<Choice>()
  for id in codes.find_all(file.wanted, "take").sorted() { choices.add(:taking(id)) }
  for (id, term) in pins.sorted() { choices.add(:pinning(id, term)) }
  for id in codes.find_all(file.avoid, "avoid").sorted() { choices.add(:avoiding(id)) }
  for term in file.away.map(date => calendar.find(date, "away")).sorted() {
    choices.add(:away(term))
  }

  var seen = Set<Text>()
  for code in file.chosen_courses() {
    if not seen.add(code) {
      fail InvalidInput { message: "{code} is in your choices twice" }
    }

    if file.completed.has(code) {
      fail InvalidInput { message: "{code} is in your choices, and is also completed" }
    }
  }

  choices
}

// Returns the substitute for each course that's replaced.
fn read_substitutes(file: StudentFile, codes: Codes) -> Map<CourseId, CourseId> {
  completed = Set.of(file.completed.map(code => Text(code)))
  chosen = Set.of(file.chosen_courses().map(code => Text(code)))
  var substitute_for = Map<CourseId, CourseId>()
  for substitute, replaced in file.substitutes {
    substitute_id = codes.find(substitute, "substitutes")
    replaced_id = codes.find(replaced, "substitutes")
    if not completed.has(substitute) {
      fail InvalidInput { message: "{substitute} is a substitute, but isn't completed" }
    }

    if completed.has(replaced) {
      fail InvalidInput { message: "{replaced} is replaced by {substitute}, and is also completed" }
    }

    if chosen.has(replaced) {
      fail InvalidInput {
        message: "{replaced} is replaced by {substitute}, and is also in your choices",
      }
    }

    if substitute_for.has(replaced_id) {
      fail InvalidInput { message: "{replaced} is replaced twice" }
    }

    substitute_for[replaced_id] = substitute_id
  }

  substitute_for
}

fn count_repeats(completed: [Text], codes: Codes) -> Map<CourseId, Int> {
  var counts = Map<CourseId, Int>()
  for code in completed { counts.increment(codes.find(code, "completed")) }
  counts.retain((_, count) => count > 1)
  counts
}

pub fn read_student(text: Str, catalog: Catalog) -> Student {
  file = decode<StudentFile>(text)
  (season_name, first_year) = read_first_term(file.first_term)

  var max_credits = List<Credits?>.filled(catalog.seasons.size, none)
  for name, limit in file.max_credits {
    if is_dated(catalog.seasons, name) { continue }
    max_credits[find_season(catalog.seasons, name, "max_credits")] = limit
  }

  codes = Codes(catalog.courses.map(course => course.code))
  completed = codes.find_all(file.completed, "completed")
  first_season = find_season(catalog.seasons, season_name, "first_term")
  calendar = Calendar { seasons: catalog.seasons, first_year, first_season }
  Student {
    completed,
    repeats: count_repeats(file.completed, codes),
    other_credits: file.other_credits,
    first_year,
    first_season,
    max_credits,
    dated_limits: read_dated_limits(file.max_credits, calendar),
    choices: read_choices(file, codes, calendar),
    substitute_for: read_substitutes(file, codes),
  }
}
