"""Exact answers for a college of a dozen courses or so, by trying everything.

Having passed more courses never hurts her, so it tries only the loads that have no room for more.
"""
import functools
import itertools


def subsets(codes):
    return [frozenset(each) for size in range(len(codes) + 1) for each in itertools.combinations(codes, size)]


class Exhaustive:
    def __init__(self, college):
        self.college = college
        self.ways = {name: self.least_ways(name) for name in college.requirements}
        self.graduates = functools.cache(self.graduates)
        self.can_finish = functools.cache(self.can_finish)
        self.can_ever_finish = functools.cache(self.can_ever_finish)

    def least_ways(self, name):
        """Each set of courses that meets a requirement with none to spare, and those that it uses up."""
        enough = {
            codes for codes in subsets(self.college.requirements[name][0].among) if self.college.meets(name, codes)
        }
        return [
            (codes, {code for code in codes if not self.college.may_share(code, name)})
            for codes in enough if not any(codes - {code} in enough for code in codes)
        ]

    def graduates(self, passed, by_old_credits):
        college = self.college
        if college.credits_of(passed) + college.other_credits < college.total or not college.wishes <= passed:
            return False

        used_up = {frozenset()}
        for name, ways in self.ways.items():
            allowed = college.completed if name in by_old_credits else passed
            owns = [own for codes, own in ways if codes <= allowed]
            used_up = {used | own for used in used_up for own in owns if not used & own}
        return bool(used_up)

    def open_courses(self, passed, term):
        college, limit = self.college, self.college.limit(term)
        return [
            code for code in college.courses
            if code not in passed and college.suits(code, term) and college.credits[code] <= limit
            and all(passed.intersection(alternatives) for alternatives in college.needs[code])
        ]

    def full_loads(self, passed, term):
        credits, codes = self.college.credits, self.open_courses(passed, term)
        loads = [(frozenset(), self.college.limit(term))]
        for code in codes:
            loads += [(load | {code}, room - credits[code]) for load, room in loads if credits[code] <= room]
        return [load for load, room in loads if all(code in load or credits[code] > room for code in codes)]

    def can_finish(self, passed, term, term_count, by_old_credits=frozenset()):
        if term == term_count:
            return self.graduates(passed, by_old_credits)
        return any(
            self.can_finish(passed | load, term + 1, term_count, by_old_credits)
            for load in self.full_loads(passed, term)
        )

    def can_finish_with_fewer(self, credits, term_count, by_old_credits):
        """Whether a plan has fewer new credits. Here more courses do hurt, so it tries every load."""
        college, completed = self.college, frozenset(self.college.completed)
        reached = {completed: 0}  # The new credits in each set of courses that she could have passed.
        for term in range(term_count):
            for passed, so_far in list(reached.items()):
                most = min(so_far + college.limit(term), credits - 1)
                loads = {passed: so_far}
                for code in self.open_courses(passed, term):
                    more = college.credits[code]
                    loads |= {load | {code}: total + more for load, total in loads.items() if total + more <= most}
                reached |= loads
        return any(new < credits and self.graduates(passed, by_old_credits) for passed, new in reached.items())

    def full_ways(self, term_count):
        """Each set of requirements that completed courses satisfy in some full plan."""
        completed = frozenset(self.college.completed)
        ways = [names for names in subsets(self.ways) if self.can_finish(completed, 0, term_count, names)]
        return [names for names in ways if not any(names < more for more in ways)]

    def can_ever_finish(self, passed, term):
        if term < self.college.first_usual_term:
            return any(self.can_ever_finish(passed | load, term + 1) for load in self.full_loads(passed, term))

        for later in range(term, term + len(self.college.courses) * len(self.college.seasons)):
            passed = passed.union(self.open_courses(passed, later))
        return self.graduates(passed, frozenset())

    def soonest(self, passed, term):
        """How many terms will have gone by when she can first graduate, or None if she never can."""
        passed = frozenset(passed)
        if not self.can_ever_finish(passed, term):
            return None
        return next(count for count in itertools.count(term) if self.can_finish(passed, term, count))
