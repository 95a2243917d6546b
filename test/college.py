"""The spec's rules, worked out from the three files with none of the program's code.

Credits are in hundredths. Terms are numbered from 0, and include those that she sits out.
"""
from dataclasses import dataclass
from decimal import Decimal


def hundredths(credits):
    exact = Decimal(str(credits)) * 100
    assert exact == int(exact), credits
    return int(exact)


@dataclass
class Quota:
    among: set
    courses: int
    credits: int


@dataclass
class Plan:
    terms: list  # The codes that she passes in each term.
    counted: dict  # The codes that count toward each requirement, by its name.


class College:
    def __init__(self, catalog, degree, student):
        self.files = catalog, degree, student
        self.courses = {course["code"]: course for course in catalog["courses"]}
        self.credits = {code: hundredths(course["credits"]) for code, course in self.courses.items()}
        self.needs = {
            code: [need.split(" or ") for need in course.get("prerequisites", [])]
            for code, course in self.courses.items()
        }
        self.requirements = {}
        for entry in degree["requirements"]:
            whole = self.read_quota(entry, self.courses)
            parts = [self.read_quota(part, whole.among) for part in entry.get("including", [])]
            self.requirements[entry["name"]] = [whole] + parts

        self.total = hundredths(degree.get("total_credits", 0))
        self.completed = set(student.get("completed", []))
        self.other_credits = hundredths(student.get("other_credits", 0))
        self.limits = {season: hundredths(limit) for season, limit in student["max_credits"].items()}
        self.seasons = catalog["terms"]
        self.first_term = self.since_year_zero(student["first_term"])

    def read_quota(self, entry, within):
        among = {
            code for code in entry.get("from", within)
            if "tag" not in entry or entry["tag"] in self.courses[code].get("tags", [])
        }
        count = entry.get("courses", 0 if "credits" in entry else len(among))
        return Quota(among, count, hundredths(entry.get("credits", 0)))

    def since_year_zero(self, name):
        season, year = name.rsplit(" ", 1)
        return int(year) * len(self.seasons) + self.seasons.index(season)

    def term_number(self, name):
        return self.since_year_zero(name) - self.first_term

    def term_name(self, term):
        return f"{self.season(term)} {(self.first_term + term) // len(self.seasons)}"

    def season(self, term):
        return self.seasons[(self.first_term + term) % len(self.seasons)]

    def attends(self, term):
        return self.season(term) in self.limits

    def credits_of(self, codes):
        return sum(self.credits[code] for code in codes)

    def may_share(self, code, name):
        return name in self.courses[code].get("also_counts_toward", [])

    def meets_quota(self, quota, codes):
        counting = quota.among & set(codes)
        return len(counting) >= quota.courses and self.credits_of(counting) >= quota.credits

    def meets(self, name, codes):
        return all(self.meets_quota(quota, codes) for quota in self.requirements[name])

    def check(self, plan):
        """Asserts that the plan keeps rules 1 to 4 of NOTES.md, and returns her final credits."""
        passed = set(self.completed)
        for term, codes in enumerate(plan.terms):
            season = self.season(term)
            assert not codes or self.credits_of(codes) <= self.limits[season], codes
            assert len(set(codes)) == len(codes), codes
            for code in codes:
                assert code not in passed and season in self.courses[code]["offered"], code
                assert all(passed.intersection(choices) for choices in self.needs[code]), code
            passed.update(codes)

        used_up = []
        for name, quotas in self.requirements.items():
            codes = plan.counted[name]
            assert len(set(codes)) == len(codes) and set(codes) <= passed & quotas[0].among, name
            assert self.meets(name, codes), name
            used_up += [code for code in codes if not self.may_share(code, name)]
        assert len(set(used_up)) == len(used_up), used_up

        total = self.credits_of(passed) + self.other_credits
        assert total >= self.total
        return total
