# Reviews

## 2027-01-07, after substitutes (45b694b)
I found no wrong plan, date or flag, and no panic. There are two lesser bugs.

Tried:
- 46,000 colleges of 6 to 11 courses from a new generator, heavy in look-alike courses, pins, dated
  limits and substitutes. All matched the exact answers of test/exhaustive.py.
- 1,400 random students on the example catalog, and over 250 at universities of up to 4,000 courses,
  for crashes and time: part-time, with only dated terms, and with a pin 19 years on. For 24
  part-time students, test/rival.py never beat the date, even one that "may be possible sooner".
- By hand: a substitute in two places, or with either course's tags; odd credits, years and titles;
  repeated keys; files that are cut short, swapped, linked or piped in; and a full disk.

### Bugs
**1. A half-time student can wait nearly three minutes.**
- Input: the three files of `make_overlapping(24)` in test/made_up.py, with `max_credits` set to
  `{"Fall": 6, "Spring": 6}`. She has no choices, and `--effort` isn't given.
- Right answer: a plan in about a minute at most. README.md says that where large requirements
  overlap "a run can take a minute", and warns of minutes only for dozens of choices.
- What it did: the release build took 163 s on an idle machine, with nothing printed until the end.
  The date was still in doubt, and 15 of the 18 flags were `?`. With 15 credits a term it takes 0.9 s.
- `make_overlapping(3)` with `{"Fall": 6, "Spring": 6, "Summer": 3}` took 134 s on a busy machine.
  A light load is slow in a small catalog too. The 38-course example, with `"completed": []` and
  `{"Fall": 4, "Spring": 4, "Summer": 3}`, took 53 s and left the date open by nearly three years.

**2. A zero-width space after a tag silently costs her a term or more.**
- Input: terms Spring and Fall. A has `"tags": ["advanced\u200b"]`, as pasting from a web page can
  leave it. B has `"tags": ["advanced"]`, and runs in Spring. The one requirement is
  `{"name": "R", "tag": "advanced", "courses": 1}`. She has completed A, and starts in Fall 2027.
- Right answer: exit 2, as for a no-break space. NOTES.md says that a name "with any kind of space
  before or after it is refused", and she can't see this one.
- What it did: exit 0, "the soonest you can finish is Spring 2028". Without that character, she has
  "already met every requirement". U+FEFF, the zero-width no-break space, does the same.

### For the owner to decide
README.md or NOTES.md names each of these, but each could hurt a student. In the first three, she has
completed BIO 250, and it's her substitute for STAT 200.

1. **A substitute doesn't count twice where the replaced course could** (the open question in
   NOTES.md). Core needs STAT 200. Quant needs STAT 200 or a Spring course, and STAT 200 has
   `"also_counts_toward": ["Quant"]`. Without the substitute she finishes in Fall 2027. With it she
   finishes in Spring 2028, and isn't told why. If Quant takes only STAT 200, there's no plan.
2. **It can't fill its own place in another requirement.** Core needs STAT 200, and Science needs
   BIO 250. Without the substitute she finishes in Fall 2027, and with it there's no plan. The ticket
   says that it "still fills its own place too", but SPEC.md forbids counting twice.
3. **Two ways to write a requirement now differ.** `"from": ["STAT 200", "BIO 250"]` is met. Add
   `"courses": 2`, and there's no plan.
4. **Terms in school-year order are caught only if one is named just Fall.** With
   `["Fall Semester", "Spring Semester"]` or `["Autumn", "Spring"]`, a plan that starts in the fall of
   2027 ends in the spring of 2027. That's a year early, with no warning.
5. **A misspelled tag is ignored.** Bug 2's files with `"advnced"` give the same late date.
6. **A course can go unflagged though failing it would break a pin.** P needs A, and is pinned in the
   term after A. If the plan has a later term with room for P, A has no flag. Yet if she fails A, she
   can't take P in the term that she chose.
