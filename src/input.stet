// Reads the user's JSON files, and turns the names in them into positions.
import json { Json }
import scan
import ./catalog { Catalog, Course, CourseId, Credits, Season }

pub data InvalidInput { message: Text }

type Name = Text
  where is_name(it), "can't be blank, have spaces around it or hold a control character"

fn is_name(text: Str) -> Bool {
  not text.is_empty() and text == text.trim() and not text.chars.any(c => c.is_unsafe_to_print())
}

data CatalogFile { terms: List<Name>, courses: List<CourseEntry> }

data CourseEntry {
  code: Name,
  title: Text = "",
  credits: Credits,
  offered: List<Name>,
  prerequisites: List<Name> = [],
  tags: List<Name> = [],
  also_counts_toward: List<Name> = [],
}

CatalogFile is Json

// Separates the choices in a prerequisite, as in "MATH 140 or MATH 150".
const choice_separator = " or "

// Unknown fields are refused, since a misspelled "prerequisites" would give a wrong plan.
fn decode<T: Json + Owned>(text: Str) -> T {
  json.decode_strict<T>(text) catch e {
    place = if e.offset is some(offset) { "line {scan.position(text, offset).line}: " } else { "" }

    // The library's own message for an unknown field leaves out its name.
    is_unknown_field = "{e.reason}".ends_with("isn't allowed here")
    reason = if is_unknown_field { "\"{e.path}\": no such field" } else { "{e}" }
    fail InvalidInput { message: place + reason }
  }
}

fn refuse_repeats(names: [Text], kind: Str) {
  var seen = Set<Text>()
  for name in names {
    if seen.has(name) {
      fail InvalidInput { message: "the {kind} \"{name}\" is listed twice" }
    }

    seen.add(name)
  }
}

// Finds courses by their codes.
type Codes { ids: Map<Text, CourseId> }

fn Codes.new(codes: [Text]) -> Codes {
  var ids = Map<Text, CourseId>()
  for id, code in codes { ids[code] = id }
  Codes { ids }
}

// Returns each course once, however often it's named.
fn Codes.find_all(self, codes: [Text], place: Str) -> List<CourseId> {
  var found = Set<CourseId>()
  for code in codes {
    id = @ids.get(code)
      else fail InvalidInput { message: "{place}: the catalog has no course \"{code}\"" }
    found.add(id)
  }

  found.keys()
}

fn find_season(seasons: [Text], name: Str, place: Str) -> Season {
  seasons.find_where(season => season == name)
    else fail InvalidInput { message: "{place}: the catalog has no term \"{name}\"" }
}

fn read_course(entry: CourseEntry, seasons: [Text], codes: Codes) -> Course {
  if entry.code.contains(choice_separator) {
    fail InvalidInput { message: "{entry.code}: a course's code can't have the word \"or\" in it" }
  }

  prerequisites = entry.prerequisites.map(choices => {
    names = choices.split_text(choice_separator).map(name => Text(name.trim()))
    codes.find_all(names, "prerequisites of {entry.code}")
  })

  Course {
    code: entry.code,
    title: entry.title,
    credits: entry.credits,
    offered: entry.offered.map(name => find_season(seasons, name, entry.code)),
    prerequisites,
    tags: entry.tags,
    also_counts_toward: entry.also_counts_toward,
  }
}

pub fn read_catalog(text: Str) -> Catalog {
  file = decode<CatalogFile>(text)
  if file.terms.is_empty() {
    fail InvalidInput { message: "\"terms\" needs at least one term" }
  }

  refuse_repeats(file.terms, "term")

  names = file.courses.map(entry => Text(entry.code))
  refuse_repeats(names, "course")
  codes = Codes(names)
  Catalog {
    seasons: file.terms,
    courses: file.courses.map(entry => read_course(entry, file.terms, codes)),
  }
}
