"""Runs the built program, $PROGRAM, and reads back what it tells the student."""
import collections
import json
import os
import re
import subprocess
import tempfile
from dataclasses import dataclass

from .college import Plan, hundredths

CREDITS_DOUBT = "Fewer new credits may be enough, but that search gave up. A higher --effort searches longer.\n"
CHOICES_DOUBT = "There may be more. A higher --effort searches longer."
ALL_CHOICES = "any of them"


def run(college, *options, timeout=None):
    with tempfile.TemporaryDirectory(dir=".") as folder:
        paths = [f"{folder}/{name}.json" for name in ["catalog", "degree", "student"]]
        for path, contents in zip(paths, college.files):
            with open(path, "w") as file:
                json.dump(contents, file)
        command = [os.environ["PROGRAM"], *paths, *options]
        return subprocess.run(command, capture_output=True, text=True, timeout=timeout)


@dataclass
class Flag:
    """What's said of the terms that she'll have needed in all, if she fails a course."""
    is_certain: bool  # That it's more than the plan has.
    term_count: int | None  # So many are enough.
    is_exact: bool  # No fewer are, except perhaps as many as the plan has.
    is_fatal: bool = False  # No number of terms is enough.


class Printout:
    """What a run printed. Reading it asserts that the plan is valid, and its figures are right."""

    def __init__(self, college, result):
        assert result.returncode == 0, result.stderr
        self.college, self.text = college, result.stdout
        self.marks, self.purposes = {}, {}
        self.plan = Plan(self.read_terms(), self.read_counted())
        self.min_terms = self.read_headline()
        self.delays = self.read_delays()
        self.flags = self.read_flags()
        self.stays = self.read_stays()
        self.may_be_lighter = self.text.endswith(CREDITS_DOUBT)

        total = college.check(self.plan)
        earned = college.credits_of(college.completed) + college.other_credits
        self.new_credits = total - earned
        last_line = self.text.removesuffix(CREDITS_DOUBT).splitlines()[-1]
        figures = re.match(r"Credits: (\S+) earned \+ (\S+) planned = ([\d.]+)", last_line)
        assert list(map(hundredths, figures.groups())) == [earned, self.new_credits, total]
        self.check_purposes()
        self.check_nothing_waits()
        self.check_repeats()

    def check_repeats(self):
        """Rule 14. Each entry of her `completed` either earns its credits, or is owned up to."""
        listed = collections.Counter(self.college.files[2].get("completed", []))
        lines = [
            f"{code} is listed {listed[code]} times, and counts once."
            " If each time earned credit, add the rest to other_credits."
            for code in self.college.courses if listed[code] > 1
        ]
        assert self.text.count(" is listed ") == len(lines), f"she isn't told just this: {lines}"
        assert not lines or self.text.split("\n\n")[-2] == "\n".join(lines)

    def check_purposes(self):
        """She could swap all the free electives for others, but no course that's called a prerequisite."""
        free = {code for code, purpose in self.purposes.items() if purpose == "free elective"}
        passed, dependents = set(self.college.completed), {code: set() for code in self.purposes}
        for codes in self.plan.terms:
            for code in codes:
                for alternatives in self.college.needs[code]:
                    ways = passed.intersection(alternatives)
                    assert ways, f"{code} depends on a free elective"
                    if len(ways) == 1:
                        dependents.setdefault(ways.pop(), set()).add(code)
            passed.update(set(codes) - free)

        for code, purpose in self.purposes.items():
            if names := [name for name, codes in self.plan.counted.items() if code in codes]:
                assert purpose == " and ".join(names), code
            elif code in self.college.wishes:
                assert purpose == "your choice", code
            elif code not in free:
                named = set(purpose.removeprefix("prerequisite of ").split(", "))
                assert named == dependents[code], f"{code} is called a {purpose}, and is needed by {dependents[code]}"

    def check_nothing_waits(self):
        """No course is put off past a term in which she could take it on top of the others."""
        college, passed = self.college, set(self.college.completed)
        for term, codes in enumerate(self.plan.terms):
            room = college.limit(term) - college.credits_of(codes)
            for code in sum(self.plan.terms[term + 1:], []):
                is_open = all(passed.intersection(alternatives) for alternatives in college.needs[code])
                fits = college.suits(code, term) and college.credits[code] <= room
                assert not (is_open and fits), f"{code} could be taken in {college.term_name(term)}"
            passed.update(codes)

    def doubts(self):
        hedges = ["possible sooner", "may postpone", "at the latest", "search gave up", "may be more"]
        rest = self.text.removesuffix(CREDITS_DOUBT)
        return [words for words in hedges if words in rest] + ["fewer credits"] * self.may_be_lighter

    def read_terms(self):
        terms = []
        for name, load, rows in re.findall(r"^(\w+ \d+): (\S+) .*\n((?:  .*\n)*)", self.text, re.M):
            while not self.college.attends(len(terms)):
                terms.append([])
            assert self.college.term_number(name) == len(terms), name
            codes = [row[4:].split()[0] for row in rows.splitlines()]
            assert self.college.credits_of(codes) == (hundredths(load) if codes else 0), name
            self.marks |= {code: row[2] for code, row in zip(codes, rows.splitlines()) if row[2] != " "}
            self.purposes |= {code: row.rsplit("  ", 1)[1] for code, row in zip(codes, rows.splitlines())}
            terms.append(codes)
        return terms

    def written(self, code, name):
        """How a course has to be written under a requirement."""
        replaced, quotas = self.college.substitutes.get(code), self.college.requirements.get(name)
        return f"{code} (for {replaced})" if quotas and replaced in quotas[0].places else code

    def read_counted(self):
        counted, name = {name: [] for name in self.college.requirements}, None
        for head, label, row in re.findall(r"^  (.*?) +(completed|planned) +(.*)", self.text, re.M):
            name, codes = head or name, re.sub(r" \(for .*?\)", "", row).split(", ")
            assert row == ", ".join(self.written(code, name) for code in self.college.courses if code in codes), row
            assert all((code in self.college.completed) == (label == "completed") for code in codes), row
            counted.setdefault(name, []).extend(codes)

        spare = counted.pop("(no requirement)", [])
        assert set(spare) == self.college.completed.difference(*counted.values())
        return counted

    def read_headline(self):
        """Returns the fewest terms that it says any plan could have."""
        if not self.plan.terms:
            assert ": you have already met every requirement.\n" in self.text
            return 0

        words, last = re.match(r".*: (the soonest you can finish is|you can finish in) (.*)\.\n", self.text).groups()
        assert self.college.term_number(last) + 1 == len(self.plan.terms)
        if words != "you can finish in":
            return len(self.plan.terms)

        floor = re.search(r"^It may be possible sooner(?:, though not before (.*?))?\. ", self.text, re.M)[1]
        return self.college.term_number(floor) + 1 if floor else 0

    def read_delays(self):
        """The terms that she's told she'd need without each choice that's named, or without them all."""
        section = re.match(r"(?:.+\n)+\nWhat your choices cost\n((?:  .*\n)+)\n", self.text)
        assert bool(section) == bool(self.college.choices()) == ("your choices cost" in self.text)
        lines = [line[2:] for line in section[1].splitlines()] if section else []
        if lines == ["Nothing: you couldn't finish sooner without them."]:
            return {}

        delays = {}
        for line in lines[:-1] if lines[-1:] == [CHOICES_DOUBT] else lines:
            phrase, last = re.fullmatch(r"Without (.*), you could finish (?:now|in (.*))\.", line).groups()
            assert phrase not in delays, line
            term_count = self.college.term_number(last) + 1 if last else 0
            to_beat = [len(self.plan.terms), *(delays.values() if phrase == ALL_CHOICES else [])]
            assert term_count < min(to_beat), line
            delays[phrase] = term_count
        assert list(delays) == [phrase for phrase in [*self.college.choices(), ALL_CHOICES] if phrase in delays]
        return delays

    def read_flags(self):
        flags = {}
        for code, name in re.findall(r"^  ! (\S+) +(\w+ \d+) +leaves no way to graduate$", self.text, re.M):
            assert code in self.plan.terms[self.college.term_number(name)] and self.marks[code] == "!", code
            flags[code] = Flag(is_certain=True, term_count=None, is_exact=False, is_fatal=True)

        pattern = r"^  ([!?]) (\S+) +(\w+ \d+) +(postpones|may postpone) graduation(?:,? to (\w+ \d+))?(.*)"
        for mark, code, name, verb, last, hedge in re.findall(pattern, self.text, re.M):
            assert code in self.plan.terms[self.college.term_number(name)] and code not in flags, code
            assert mark == self.marks[code] and (mark == "!") == (verb == "postpones"), code
            term_count = self.college.term_number(last) + 1 if last else None
            assert not last or term_count > len(self.plan.terms), code
            flags[code] = Flag(mark == "!", term_count, is_exact=bool(last) and not hedge)
        assert flags.keys() == self.marks.keys()
        return flags

    def read_stays(self):
        """Whether it's certain, for each course that stays, the requirement it would complete, and its holder."""
        pattern = r"^(\S+) would complete (.*?), but .* meets (.*) without it\.\n(That search gave up)?"
        return {(code, to, holder): not hedge for code, to, holder, hedge in re.findall(pattern, self.text, re.M)}
