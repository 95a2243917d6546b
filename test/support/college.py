"""The spec's rules, worked out from the three files with none of the program's code.

Credits are in hundredths. Terms are numbered from 0, and include those that she sits out.
"""
from dataclasses import dataclass
from decimal import Decimal


def hundredths(credits):
    exact = Decimal(str(credits)) * 100
    assert exact == int(exact), credits
    return int(exact)


@dataclass
class Quota:
    among: set
    courses: int
    credits: int
    places: set  # The courses that it would take if she had no substitutes.


@dataclass
class Plan:
    terms: list  # The codes that she passes in each term.
    counted: dict  # The codes that count toward each requirement, by its name.


class College:
    def __init__(self, catalog, degree, student):
        self.files = catalog, degree, student
        self.courses = {course["code"]: course for course in catalog["courses"]}
        self.credits = {code: hundredths(course["credits"]) for code, course in self.courses.items()}
        self.substitutes = student.get("substitutes", {})
        self.replaced_by = {replaced: code for code, replaced in self.substitutes.items()}
        self.needs = {
            code: [self.fillers(need.split(" or ")) for need in course.get("prerequisites", [])]
            for code, course in self.courses.items()
        }
        self.requirements = {}
        for entry in degree["requirements"]:
            whole = self.read_quota(entry, self.courses, self.courses)
            parts = [self.read_quota(part, whole.places, whole.among) for part in entry.get("including", [])]
            self.requirements[entry["name"]] = [whole] + parts

        self.total = hundredths(degree.get("total_credits", 0))
        self.completed = set(student.get("completed", []))
        self.other_credits = hundredths(student.get("other_credits", 0))
        self.limits = {name: hundredths(limit) for name, limit in student["max_credits"].items()}
        self.seasons = catalog["terms"]
        self.first_term = self.since_year_zero(student["first_term"])

        self.pins = {
            code: self.term_number(name) for name, codes in student.get("pinned", {}).items() for code in codes
        }
        self.wishes = {*student.get("take", []), *self.pins}
        self.avoided = set(student.get("avoid", []))
        self.away = {self.term_number(name) for name in student.get("away", [])}
        dated = [self.term_number(name) for name in self.limits if name not in self.seasons]
        self.first_usual_term = 1 + max([-1, *dated, *self.away, *self.pins.values()])

    def choices(self):
        """The phrase for each of her choices, in the order that she's told about them."""
        kinds = {"taking": self.wishes - self.pins.keys(), "pinning": self.pins, "avoiding": self.avoided}
        phrases = [f"{verb} {code}" for verb, codes in kinds.items() for code in self.courses if code in codes]
        return phrases + [f"being away in {self.term_name(term)}" for term in sorted(self.away)]

    def with_student(self, **fields):
        catalog, degree, student = self.files
        return College(catalog, degree, student | fields)

    def without(self, phrases):
        def kept(verb, names):
            return [name for name in names if f"{verb} {name}" not in phrases]

        student = self.files[2]
        return self.with_student(
            take=kept("taking", student.get("take", [])),
            pinned={name: kept("pinning", codes) for name, codes in student.get("pinned", {}).items()},
            avoid=kept("avoiding", student.get("avoid", [])),
            away=kept("being away in", student.get("away", [])),
        )

    def after_failure(self):
        return self.with_student(take=sorted(self.wishes), pinned={}) if self.pins else self

    def fillers(self, places):
        """The courses that she would have in these places."""
        return [self.replaced_by.get(code, code) for code in places]

    def read_quota(self, entry, within, counting):
        """`within` has the requirement's places, and `counting` the courses that can fill them."""
        def selected(codes):
            return {
                code for code in entry.get("from", codes)
                if "tag" not in entry or entry["tag"] in self.courses[code].get("tags", [])
            }

        places = selected(within)
        among = set(self.fillers(places))
        if "courses" not in entry and "credits" not in entry:
            return Quota(among, len(among), 0, places)

        among |= selected(counting) - self.replaced_by.keys()
        return Quota(among, entry.get("courses", 0), hundredths(entry.get("credits", 0)), places)

    def since_year_zero(self, name):
        season, year = name.rsplit(" ", 1)
        return int(year) * len(self.seasons) + self.seasons.index(season)

    def term_number(self, name):
        return self.since_year_zero(name) - self.first_term

    def term_name(self, term):
        return f"{self.season(term)} {(self.first_term + term) // len(self.seasons)}"

    def season(self, term):
        return self.seasons[(self.first_term + term) % len(self.seasons)]

    def limit(self, term):
        """It's -1 if she sits the term out, so that not even a course with no credits fits."""
        if term in self.away:
            return -1
        return self.limits.get(self.term_name(term), self.limits.get(self.season(term), -1))

    def attends(self, term):
        return self.limit(term) >= 0

    def suits(self, code, term):
        """Whether she may take the course then, leaving aside its prerequisites and her load."""
        return (
            self.season(term) in self.courses[code]["offered"]
            and code not in self.avoided and code not in self.replaced_by and self.pins.get(code, term) == term
        )

    def credits_of(self, codes):
        return sum(self.credits[code] for code in codes)

    def may_share(self, code, name):
        return name in self.courses[code].get("also_counts_toward", [])

    def meets_quota(self, quota, codes):
        counting = quota.among & set(codes)
        return len(counting) >= quota.courses and self.credits_of(counting) >= quota.credits

    def meets(self, name, codes):
        return all(self.meets_quota(quota, codes) for quota in self.requirements[name])

    def check(self, plan):
        """Asserts that the plan keeps rules 1 to 4, 11 and 13 of NOTES.md, and returns her final credits."""
        passed = set(self.completed)
        for term, codes in enumerate(plan.terms):
            assert not codes or self.credits_of(codes) <= self.limit(term), codes
            assert len(set(codes)) == len(codes), codes
            for code in codes:
                assert code not in passed and self.suits(code, term), code
                assert all(passed.intersection(alternatives) for alternatives in self.needs[code]), code
            passed.update(codes)
        assert self.wishes <= passed, self.wishes - passed

        used_up = []
        for name, quotas in self.requirements.items():
            codes = plan.counted[name]
            assert len(set(codes)) == len(codes) and set(codes) <= passed & quotas[0].among, name
            assert self.meets(name, codes), name
            used_up += [code for code in codes if not self.may_share(code, name)]
        assert len(set(used_up)) == len(used_up), used_up

        total = self.credits_of(passed) + self.other_credits
        assert total >= self.total
        return total
