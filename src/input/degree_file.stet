// Reads the degree's requirements, and checks the catalog's spelling against them.
part of input

data DegreeFile { name: Name, total_credits: Credits = 0, requirements: List<RequirementEntry> }

data RequirementEntry {
  name: Name,
  from: List<Name>?,
  tag: Name?,
  courses: Size?,
  credits: Credits?,
  including: List<QuotaEntry> = [],
}

data QuotaEntry { from: List<Name>?, tag: Name?, courses: Size?, credits: Credits? }

DegreeFile is Json

// Reads a quota on those of `within` that the entry selects. With no amount, it asks for them all.
fn read_quota(
  entry: QuotaEntry,
  within: [CourseId],
  catalog: Catalog,
  codes: Codes,
  place: Str,
) -> Quota {
  var among = if entry.from is some(names) { codes.find_all(names, place) } else { within.list() }
  allowed = Set.of(within)
  if among.first_where(id => not allowed.has(id)) is some(outsider) {
    code = catalog.courses[outsider].code
    fail InvalidInput {
      message: "{place}: \"including\" names {code}, which can't count toward it",
    }
  }

  if entry.tag is some(tag) { among.retain(id => catalog.courses[id].tags.has(tag)) }
  if among.is_empty() {
    fail InvalidInput { message: "{place}: no course matches its \"from\" and \"tag\"" }
  }

  if entry.courses is none and entry.credits is none {
    if entry.from is none and entry.tag is none {
      fail InvalidInput { message: "{place}: needs \"from\", \"tag\", \"courses\" or \"credits\"" }
    }

    return Quota { among, min_courses: among.size, min_credits: 0, needs_all: true }
  }

  Quota {
    among,
    min_courses: entry.courses else 0,
    min_credits: entry.credits else 0,
    tag: if entry.from is none { entry.tag } else { none },
  }
}

fn read_requirement(entry: RequirementEntry, catalog: Catalog, codes: Codes) -> Requirement {
  whole = QuotaEntry {
    from: entry.from,
    tag: entry.tag,
    courses: entry.courses,
    credits: entry.credits,
  }

  every_course = List.filled_by(catalog.courses.size, id => id)
  main_quota = read_quota(whole, every_course, catalog, codes, entry.name)
  parts =
    entry.including.map(part => read_quota(part, main_quota.among, catalog, codes, entry.name))
  Requirement { name: entry.name, eligible: main_quota.among, quotas: [main_quota] + parts }
}

// The names of one kind that a degree uses.
type Spellings { exact: Set<Text>, by_folded_case: Map<Text, Text> }

fn Spellings.new(names: [Text]) -> Spellings {
  Spellings {
    exact: Set.of(names),
    by_folded_case: Map.of(names, name => (unicode.fold_full(name), name)),
  }
}

// One catalog serves many degrees, so a course may have names that this one doesn't use. But one
// that differs from the degree's only in case is a slip, which could cost her a term.
fn Spellings.refuse_slips(self, names: [Text], code: Str, field: Str) {
  for name in names {
    if @exact.has(name) { continue }
    meant = @by_folded_case.get(unicode.fold_full(name)) else continue
    fail InvalidInput {
      message: "this degree spells it \"{meant}\","
        + " but the catalog's {code} has \"{name}\" in \"{field}\"",
    }
  }
}

fn RequirementEntry.tags(self) -> List<Text> {
  ([@tag] + @including.map(part => part.tag)).filter_map(tag => tag.map(name => Text(name)))
}

pub fn read_degree(text: Str, catalog: Catalog) -> Degree {
  file = decode<DegreeFile>(text)
  names = file.requirements.map(entry => Text(entry.name))
  refuse_repeats(names, "requirement")

  // This comes first, since a slip in a tag may be why a requirement matches no course.
  requirement_names = Spellings(names)
  tags = Spellings(file.requirements.flat_map(entry => entry.tags()))
  for course in catalog.courses {
    requirement_names.refuse_slips(course.also_counts_toward, course.code, "also_counts_toward")
    tags.refuse_slips(course.tags, course.code, "tags")
  }

  codes = Codes(catalog.courses.map(course => course.code))
  Degree {
    name: file.name,
    total_credits: file.total_credits,
    requirements: file.requirements.map(entry => read_requirement(entry, catalog, codes)),
  }
}
