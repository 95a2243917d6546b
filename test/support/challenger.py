"""A second planner, which shares nothing with the program's search.

It builds plans greedily, and changes its tastes at random. So it may miss a plan, but any that it
returns has been checked, and is evidence against a program that said there was none.
"""
import functools
import math
import random

from .college import Plan


class Challenger:
    """Looks for a plan of at most `term_count` terms that begins with the terms in `history`."""

    def __init__(self, college, term_count, history=(), by_old_credits=(), hints=()):
        self.college, self.term_count = college.after_failure() if history else college, term_count
        self.history, self.by_old_credits = list(history), by_old_credits
        self.passed = college.completed.union(*history)
        self.rng = random.Random(0)
        self.tastes = dict.fromkeys(hints, 0.5)  # It prefers the courses with low numbers.
        self.is_offered = functools.cache(self.is_offered)
        self.last_chance = functools.cache(self.last_chance)
        self.can_pass = functools.cache(self.can_pass)
        self.shortlist = functools.cache(self.shortlist)

    def find(self, tries):
        least, best_tastes = math.inf, self.tastes
        for _ in range(tries):
            plan, chosen, lacking = self.attempt()
            if lacking == 0:
                self.college.check(plan)
                return plan
            if lacking <= least:
                least, best_tastes = lacking, self.tastes
            changed = self.rng.sample(chosen, min(len(chosen), self.rng.randint(1, 6)))
            self.tastes = best_tastes | {key: self.rng.uniform(0.5, 3) for key in changed}
        return None

    def taste(self, key):
        if key not in self.tastes:
            self.tastes[key] = self.rng.uniform(1, 1.5)
        return self.tastes[key]

    def is_offered(self, code, term):
        return self.college.suits(code, term) and self.college.credits[code] <= self.college.limit(term)

    def last_chance(self, code, end):
        return max((term for term in range(len(self.history), end) if self.is_offered(code, term)), default=None)

    def can_pass(self, code, end):
        """Whether she could pass it before the term `end`, if her load didn't matter."""
        if code in self.passed:
            return True
        term = self.last_chance(code, end)
        return term is not None and all(
            any(self.can_pass(other, term) for other in alternatives) for alternatives in self.college.needs[code]
        )

    def shortlist(self, name, position):
        """The likeliest courses for a quota, or with no name, for free electives."""
        college = self.college
        among = college.requirements[name][position].among if name else college.courses.keys() - self.passed
        ranked = sorted(among, key=lambda code: (code not in self.tastes, len(college.needs[code]), code))
        usable = (code for code in ranked if self.can_pass(code, self.term_count))
        return [code for code, _ in zip(usable, range(60 if name else 200))]

    def with_prerequisites(self, code, end, deadlines):
        """The last term for each course that she'd add or bring forward, to pass this one before `end`."""
        if code in self.passed or deadlines.get(code, end) < end:
            return {}
        term = self.last_chance(code, end)
        added = {code: term}
        for alternatives in self.college.needs[code]:
            usable = [other for other in alternatives if self.can_pass(other, term)]
            other = min(usable, key=lambda other: (other not in self.passed, other not in deadlines, self.taste(other)))
            for each, last in self.with_prerequisites(other, term, deadlines).items():
                added[each] = min(last, added.get(each, last))
        return added

    def price(self, code, deadlines):
        added = self.with_prerequisites(code, self.term_count, deadlines)
        return (1 + self.college.credits_of(added.keys() - deadlines.keys())) * self.taste(code)

    def choose(self):
        """Returns what counts toward what, each course's last term, and how many quotas fell short."""
        college, deadlines, used_up, short = self.college, {}, set(), 0
        counted = {name: [] for name in college.requirements}
        for code in sorted(college.wishes):
            if self.can_pass(code, self.term_count):
                deadlines |= self.with_prerequisites(code, self.term_count, deadlines)
            else:
                short += 1

        def urgency(name):
            whole = college.requirements[name][0]
            return name not in self.by_old_credits, len(whole.among) * self.taste((name,)) ** 2

        for name in sorted(counted, key=urgency):
            for position, quota in reversed(list(enumerate(college.requirements[name]))):
                if name in self.by_old_credits:
                    candidates = quota.among & college.completed
                else:
                    candidates = quota.among & (self.passed | deadlines.keys()) | set(self.shortlist(name, position))
                candidates = sorted(
                    code for code in candidates.difference(counted[name])
                    if code not in used_up or college.may_share(code, name)
                )
                while candidates and not college.meets_quota(quota, counted[name]):
                    code = min(candidates, key=lambda code: self.price(code, deadlines))
                    candidates.remove(code)
                    counted[name].append(code)
                    deadlines |= self.with_prerequisites(code, self.term_count, deadlines)
                    if not college.may_share(code, name):
                        used_up.add(code)
                short += not college.meets_quota(quota, counted[name])
        return counted, deadlines, short

    def attempt(self):
        """Returns a draft, the tastes that shaped it, and a measure of what it lacks."""
        college = self.college
        counted, deadlines, short = self.choose()
        passed, terms = set(self.passed), list(self.history)
        wanted = college.total - college.other_credits - college.credits_of(passed | deadlines.keys())
        needed = sorted(deadlines, key=lambda code: deadlines[code] + 2 * self.taste((code, "term")))
        needed.sort(key=lambda code: code not in college.pins)
        for term in range(len(terms), self.term_count):
            room, codes = college.limit(term), []
            spare = sorted(self.shortlist(None, 0), key=self.taste) if wanted > 0 else []
            for code in needed + [code for code in spare if code not in deadlines]:
                if code in passed or college.credits[code] > room or (code not in deadlines and wanted <= 0):
                    continue
                if self.is_offered(code, term) and all(passed.intersection(each) for each in college.needs[code]):
                    codes.append(code)
                    room -= college.credits[code]
                    wanted -= 0 if code in deadlines else college.credits[code]
            terms.append(codes)
            passed.update(codes)

        chosen = sorted(passed.union(deadlines) - self.passed | set().union(*counted.values()))
        keys = chosen + [(code, "term") for code in needed] + [(name,) for name in counted]
        unplaced = [code for code in needed if code not in passed]
        lacking = 1000 * short + len(unplaced) + college.credits_of(unplaced) + max(wanted, 0)
        return Plan(terms, counted), keys, lacking
