// Reads the user's JSON files, and turns the names in them into positions. Each file's reader is a
// part, and this has what they share: names, decoding and the codes of courses.
part input/catalog_file, input/degree_file, input/student_file, input/terms

import format
import json { Json }
import scan
import unicode
import ./catalog { Catalog, Course, CourseId, Credits, Season }
import ./problem { Choice, Degree, Quota, Requirement, Student, Term }

pub data InvalidInput { message: Text }

fn has_at_an_end(text: Str, part: Str) -> Bool { text.starts_with(part) or text.ends_with(part) }

// Pasting can leave one of these in a name, which then looks right and matches nothing.
fn invisible_flaw(name: Str) -> Literal? {
  if name.contains("\u{AD}") { return "has the invisible character U+00AD" }
  if name.contains("\u{200B}") { return "has the invisible character U+200B" }
  if name.contains("\u{2060}") { return "has the invisible character U+2060" }
  if name.contains("\u{FEFF}") { return "has the invisible character U+FEFF" }

  // Some scripts spell with these two, between letters.
  if has_at_an_end(name, "\u{200C}") { return "begins or ends with the invisible character U+200C" }
  if has_at_an_end(name, "\u{200D}") { return "begins or ends with the invisible character U+200D" }
  none
}

fn name_flaw(name: Str) -> Literal? {
  if invisible_flaw(name) is some(flaw) { return flaw }
  if name.is_empty() or name != unicode.trim(name) or name.chars.any(c => c.is_unsafe_to_print()) {
    return "can't be blank, have spaces around it or hold a control character"
  }

  none
}

type Name = Text where name_flaw(it) is none

// A `where` can give only a fixed message, so this reader says which flaw it found.
Name is Json {
  fn put_to(self, edit out: json.Out, _: format.Levels) { out.put_text(self) }

  fn get_from<I: format.Reader of json.In>(edit input: I, _: format.Levels) -> Name? {
    name = try input.text()
    flaw = name_flaw(name) else return name
    input.is_unlike(flaw)
    none
  }
}

// Unknown fields are refused, since a misspelled "prerequisites" would give a wrong plan.
fn decode<T: Json + Owned>(text: Str) -> T {
  json.decode_strict<T>(text) catch e {
    place = if e.offset is some(offset) { "line {scan.position(text, offset).line}: " } else { "" }

    // The library's own message for an unknown field leaves out its name.
    is_unknown_field = "{e.reason}".ends_with("isn't allowed here")
    reason = if is_unknown_field { "\"{e.path}\": no such field" } else { "{e}" }
    fail InvalidInput { message: place + reason }
  }
}

// The refusal of some names that couldn't be looked up. A key or a part of a string isn't read as a
// Name, so an invisible character may be why. Then she's told that, in place of the `complaint`.
fn unmatched(names: [Str], place: Str, complaint: Str) -> InvalidInput {
  for name in names {
    flaw = invisible_flaw(name) else continue
    return InvalidInput { message: "{place}: \"{name}\" {flaw}" }
  }

  InvalidInput { message: "{place}: {complaint}" }
}

fn refuse_repeats(names: [Text], kind: Str) {
  var seen = Set<Text>()
  for name in names {
    if seen.has(name) {
      fail InvalidInput { message: "the {kind} \"{name}\" is listed twice" }
    }

    seen.add(name)
  }
}

// Finds courses by their codes.
type Codes { ids: Map<Text, CourseId> }

fn Codes.new(codes: [Text]) -> Codes {
  var ids = Map<Text, CourseId>()
  for id, code in codes { ids[code] = id }
  Codes { ids }
}

fn Codes.find(self, code: Str, place: Str) -> CourseId {
  @ids.get(code) else fail unmatched([code], place, "the catalog has no course \"{code}\"")
}

// Returns each course once, however often it's named.
fn Codes.find_all(self, codes: [Text], place: Str) -> List<CourseId> {
  var found = Set<CourseId>()
  for code in codes { found.add(@find(code, place)) }
  found.keys()
}
