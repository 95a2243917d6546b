# Reviews

## 2027-01-07, after substitutes (45b694b)
I found no wrong plan, date or flag, and no panic. There are two lesser bugs.

Tried:
- 46,000 colleges of 6 to 11 courses from a new generator, heavy in look-alike courses, pins, dated
  limits and substitutes. All matched the exact answers of test/exhaustive.py.
- 1,400 random students on the example catalog, and over 250 at universities of up to 4,000 courses,
  for crashes and time: part-time, with only dated terms, and with a pin 19 years on. For 24
  part-time students, test/rival.py never beat the date, even one that "may be possible sooner".
- By hand: a substitute in two places, or with either course's tags; odd credits, years and titles;
  repeated keys; files that are cut short, swapped, linked or piped in; and a full disk.

### Bugs
**1. A half-time student can wait nearly three minutes.**
- Input: the three files of `make_overlapping(24)` in test/made_up.py, with `max_credits` set to
  `{"Fall": 6, "Spring": 6}`. She has no choices, and `--effort` isn't given.
- Right answer: a plan in about a minute at most. README.md says that where large requirements
  overlap "a run can take a minute", and warns of minutes only for dozens of choices.
- What it did: the release build took 163 s on an idle machine, with nothing printed until the end.
  The date was still in doubt, and 15 of the 18 flags were `?`. With 15 credits a term it takes 0.9 s.
- `make_overlapping(3)` with `{"Fall": 6, "Spring": 6, "Summer": 3}` took 134 s on a busy machine.
  A light load is slow in a small catalog too. The 38-course example, with `"completed": []` and
  `{"Fall": 4, "Spring": 4, "Summer": 3}`, took 53 s and left the date open by nearly three years.

**2. A zero-width space after a tag silently costs her a term or more.**
- Input: terms Spring and Fall. A has `"tags": ["advanced\u200b"]`, as pasting from a web page can
  leave it. B has `"tags": ["advanced"]`, and runs in Spring. The one requirement is
  `{"name": "R", "tag": "advanced", "courses": 1}`. She has completed A, and starts in Fall 2027.
- Right answer: exit 2, as for a no-break space. NOTES.md says that a name "with any kind of space
  before or after it is refused", and she can't see this one.
- What it did: exit 0, "the soonest you can finish is Spring 2028". Without that character, she has
  "already met every requirement". U+FEFF, the zero-width no-break space, does the same.

### For the owner to decide
README.md or NOTES.md names each of these, but each could hurt a student. In the first three, she has
completed BIO 250, and it's her substitute for STAT 200.

1. **A substitute doesn't count twice where the replaced course could** (the open question in
   NOTES.md). Core needs STAT 200. Quant needs STAT 200 or a Spring course, and STAT 200 has
   `"also_counts_toward": ["Quant"]`. Without the substitute she finishes in Fall 2027. With it she
   finishes in Spring 2028, and isn't told why. If Quant takes only STAT 200, there's no plan.
2. **It can't fill its own place in another requirement.** Core needs STAT 200, and Science needs
   BIO 250. Without the substitute she finishes in Fall 2027, and with it there's no plan. The ticket
   says that it "still fills its own place too", but SPEC.md forbids counting twice.
3. **Two ways to write a requirement now differ.** `"from": ["STAT 200", "BIO 250"]` is met. Add
   `"courses": 2`, and there's no plan.
4. **Terms in school-year order are caught only if one is named just Fall.** With
   `["Fall Semester", "Spring Semester"]` or `["Autumn", "Spring"]`, a plan that starts in the fall of
   2027 ends in the spring of 2027. That's a year early, with no warning.
5. **A misspelled tag is ignored.** Bug 2's files with `"advnced"` give the same late date.
6. **A course can go unflagged though failing it would break a pin.** P needs A, and is pinned in the
   term after A. If the plan has a later term with room for P, A has no flag. Yet if she fails A, she
   can't take P in the term that she chose.

## 2027-01-07, a second look (fee1e9c)
I found no invalid plan, wrong date or panic. There are two more bugs, and four more gaps. The program
hasn't changed since the review above, so its findings stand, and aren't repeated here.

Tried:
- 5,000 colleges of up to about 250 courses, each built around a known plan, with overlapping
  requirements, dated limits and choices. Each was run again with its courses and requirements
  shuffled. No "soonest" date was beaten by the known plan or by the shuffled run.
- 96 universities of 200 to 4,000 courses in other shapes: quarters, blocks, monthly terms, European
  credits, thirds of a credit, no real limit, a requirement that takes any course, and five conditions.
- 1,600 degrees whose requirements, in credits, compete for 20 to 32 courses.
- By hand: a byte-order mark, UTF-16, `null`, control characters in titles, an empty catalog, the year
  9999, a course that needs itself, and the reasons given for "no plan".

### Bugs
Times are for the release build, with up to four runs at once on four cores.

**1. Unrelated electives in the catalog turn seconds into over 20 minutes, and she may get no plan.**
- Input: a full-time student with no choices, and eight requirements in credits that compete for 28
  courses. There are no prerequisites, and `--effort` isn't given. With test/made_up.py:

      catalog, degree, student = make_switcher(299)
      electives = [{"code": f"X{n}", "credits": 3, "offered": ["Spring", "Fall"]} for n in range(1000)]
      catalog["courses"] = catalog["courses"][:28] + electives
      degree["total_credits"], student["completed"] = 120, []

- Right answer: "the soonest you can finish is Spring 2031", or at worst exit 4 in about a minute.
  README.md says that where large requirements overlap "a run can take a minute". It also says that
  `--effort 10` searches ten times as long, yet that prints this date, with no doubts, in 69 s.
- What it did: it had printed nothing when I stopped it after 20 minutes. With 200 electives it took
  176 s to exit 4 with "found no plan", where `--effort 10` gives the plan in 21 s. With no electives
  and no total, it exits 4 in 3 s.
- A run that does end in a plan can be as slow. Seed 246, with its first 24 courses and 200
  electives, took 350 s. With no electives and no total, it takes 7 s.
- Such degrees are rare. Of the 1,600 above, with no electives, 5 exited 4 and 3 took over 20 s.

**2. The order of the requirements in the degree's file can cost her credits, and a satisfied requirement.**
- Input: every course runs in Spring and Fall, with no prerequisites. A, B, X and Y have 3 credits,
  M1 to M3 have 4, and L1 and L2 have 1. She has completed A and B, starts in Fall 2027, and can take
  18 credits a term. The requirements are:

      {"name": "Major", "from": ["A", "B", "M1", "M2", "M3"], "courses": 3},
      {"name": "Labs", "from": ["A", "B", "L1", "L2"], "courses": 2},
      {"name": "Math", "from": ["A", "X"], "courses": 1},
      {"name": "Writing", "from": ["B", "Y"], "courses": 1}

- Right answer: A satisfies Math, B satisfies Writing, and she takes 14 credits. It prints just that
  if the four are listed in reverse. README.md says that after the date it looks "to satisfy
  requirements with completed courses, and then for the fewest new credits", and this plan is as short
  and better on both counts. README.md also says that when no doubt is printed, her completed courses
  can't satisfy one more requirement, "however many are moved".
- What it did: A and B satisfy only Labs, and she takes 18 credits, with no doubt printed. The date is
  right. SPEC.md's rule on moving one course is kept, so it's README.md that rules this out.
- In 16 of the 5,000 colleges, shuffling changed how many requirements her completed courses satisfy.

### For the owner to decide
README.md or NOTES.md names each of these, but each could hurt a student.

1. **Satisfying a requirement can double her new credits, and she isn't told.** Take bug 2's files
   with only Major and Labs. A and B go to Labs, and she takes 12 credits. With them in Major, she'd
   finish in the same term with 6: M1, L1 and L2.
2. **"Leaves no way to graduate" is said of a course that the degree doesn't need.** Add to the example
   a 3-credit ART 250 that runs only in Summer, `"Summer 2028": 3` and `"take": ["ART 250"]`. Its flag
   ends that way, though she'd only have to give up her wish for it. The flag doesn't say so.
3. **A course that she has repeated for credit counts once, without a word.** With the 1-credit MUS 105
   listed four times in `completed` and a total of 4, she has "1 earned" and is sent back for a term.
4. **A free elective can be the prerequisite of a course that she has passed.** She has completed
   MATH 210, having placed out of MATH 140, and needs 3 more credits. She's sent to MATH 140, though
   ART 100 is open too. Many colleges give no credit for that.
