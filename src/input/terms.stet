// Reads terms by their names, such as "Fall", and by their dates, such as "Fall 2027".
part of input

fn find_season(seasons: [Text], name: Str, place: Str) -> Season {
  if seasons.find_where(season => season == name) is some(season) { return season }

  // It may have been meant as a term and a year.
  fail unmatched(name.words().list(), place, "the catalog has no term \"{name}\"")
}

// Splits a date such as "Fall 2027" into the name of a term and a year.
fn split_date(date: Str) -> (Str, Int)? {
  (name, digits) = date.cut_last(' ')
  (name, try (try digits).to_int())
}

// There's only one first term, so its year may be spelled in any way, even as 02027. Every other
// date is counted from it, so this is where the year's range is checked.
fn read_first_term(date: Str) -> (Str, Int) {
  if split_date(date) is some((name, year)) and 1 <= year <= 9999 { return (name, year) }
  complaint = `must be a term and a year, such as "Fall 2027"`
  fail unmatched(date.words().list(), "first_term", complaint)
}

// Returns the year and the season of any date but her first term. It has to be spelled as a plan
// prints it, so that two entries can't give a term different limits.
fn read_date(seasons: [Text], date: Str) -> (Int, Season)? {
  (name, year) = try split_date(date)
  season = try seasons.find_where(season => season == name)
  if date == "{name} {year}" { (year, season) } else { none }
}

// How long after her first term a dated one may be.
const max_years_ahead = 20

// Finds her terms by their dates.
data Calendar { seasons: [Text], first_year: Int, first_season: Season }

fn Calendar.find(self, date: Str, place: Str) -> Term {
  (year, season) = read_date(@seasons, date) else {
    complaint = "\"{date}\" isn't one of the catalog's terms and a year,"
      + " such as \"{@seasons[@first_season]} {@first_year}\""
    fail unmatched(date.words().list(), place, complaint)
  }

  if (year, season) < (@first_year, @first_season) {
    fail InvalidInput { message: "{place}: {date} is before first_term" }
  }

  if (year, season) > (@first_year + max_years_ahead, @first_season) {
    fail InvalidInput {
      message: "{place}: {date} is more than {max_years_ahead} years after first_term",
    }
  }

  (year - @first_year) * @seasons.size + season - @first_season
}

// The name of one of the catalog's terms may itself look like a date, as "Summer 2" does.
fn is_dated(seasons: [Text], name: Str) -> Bool {
  not seasons.any(season => season == name) and read_date(seasons, name) is not none
}
