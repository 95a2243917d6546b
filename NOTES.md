# Notes

## Rules that must always hold
The scripts in test/ cite these by number.

1. If I pass what the plan lists, I graduate: every requirement is met.
2. No course counts toward two requirements unless the catalog allows it.
3. Credit totals are exact, and no term has more credits than I said I can take.
4. I'm only sent to a course in a term when it's offered, after its prerequisites.
5. A completed course is reassigned whenever that alone would satisfy another requirement without
   breaking one.
6. I'm never told that a term is the earliest, or that I can't graduate, when a better plan keeps my
   choices.
7. If a course isn't flagged, I can fail it and still graduate on time, within my choices as they
   stand after a failure.
8. If my files have one of these slips, I'm told what to correct, and get no plan:
   - Fall is the first of several terms, or comes before Spring.
   - A name is blank, has any kind of space around it, or has a control character or one of the
     invisible characters that README.md lists.
   - A course's tag or `also_counts_toward` name differs from the degree's only in upper and lower
     case, even if the course has the right spelling too, or couldn't count toward that requirement
     anyway. Case is Unicode's, so "É" matches "é" and "SS" matches "ß".
   - A course, term or field is unknown, or a requirement or a condition matches no course. Names are
     compared exactly.
9. If a search for fewer credits gave up on my plan, I'm told. If I'm not, no plan as short that keeps
   my choices has fewer new credits, if it's full or has completed courses satisfy the same
   requirements as mine. README.md says what a full plan is.
10. A higher `--effort` reaches every search that a message says it will.
11. Every plan that I'm given keeps all of my choices and dated limits.
12. If I'm told that I could finish in some term without a choice, I can. Unless I'm told that there
    may be more, no choice that alone delays me goes unmentioned.
13. I'm never sent to a course that I have a substitute for, and the substitute earns me only its own
    credits.
14. If a completed course is listed twice, my plan says so.
15. Unless I'm told that a search gave up, my date and my new credits don't depend on the order of
    the requirements.

## Other rules
### Completed courses
- A completed course has to be in the catalog. It counts even if its own prerequisites weren't
  completed.
- Moving one "breaks" a requirement if completed courses met it and no longer would, or if it could
  then no longer be met by the graduation term, within her choices. So it stays if moving it would
  postpone graduation, or if the search gives up before it can tell. It does move if the only price
  is more credits in the same terms.
- One that alone would finish a requirement, but stays in another that isn't finished yet, gets a
  line that says so, and a second if that search gave up. Any other requirement gets a line if the
  search for a way to satisfy it with completed courses gave up.

### Planned courses
- Prerequisites are finished in an earlier term. There are no corequisites or minimum grades.
- One course may meet several `including` conditions of the same requirement, and its credits always
  count toward the degree's total too.
- Credit amounts are minimums, so a plan may go over one, and a term has no minimum load.
- No course but a pinned one waits for a later term if an earlier one could have it too. Free
  electives mostly come last, but one may go before a required course, as when the credits fit
  better that way.
- Any course that she doesn't avoid or have a substitute for may be picked as a free elective. She can
  swap them all for others and still have every prerequisite, since a course is called a prerequisite
  of just those that she couldn't take without it.
- "One failure" means that she fails that one course, passes all else up to the end of its term, and
  then plans afresh. She may retake the course, or take another in its place unless she chose it.

### Terms and choices
- The year of `first_term` is 1 to 9999, and may have a plus sign or leading zeros. Every other date
  has to be written as a plan prints it. In `max_credits`, a name that's exactly one of the catalog's
  terms is never read as a date.
- She attends a term whose limit is 0, dated or not, and it's printed.
- A pin doesn't open a term or raise its limit. So a pin in a term that she sits out, or is away in,
  leaves no plan, and isn't refused as bad input.
- A term that's listed twice in `away` is one choice. Being away in a term that she'd sit out anyway
  is a choice that costs nothing.
- A course that she chose counts toward a requirement ahead of one that she didn't, but after a
  completed one. If it counts toward none, it's `your choice` even if it's also a prerequisite.
- She gets the section on what her choices cost even if she has nothing left to take.

### Substitutes
- A course is the substitute for one other at most.
- A requirement or a condition that needs every one of its courses, and has both a substitute and the
  course that it replaces, gets both from the substitute. Toward a number of `courses` or `credits`,
  the substitute counts once. If two requirements both can't do without it, and it may not count
  twice, there's no plan.
- A substitute keeps its own tags, so they meet the conditions of a requirement that takes it only in
  the other course's place. That course's tags help only in a requirement that would take that course.

### Effort
- A search for fewer credits gets a quarter of the effort that the others do. Comparing the ways to be
  full takes many searches, and stops once they've used the usual effort between them. It's left out
  if a search for fewer credits has given up already. Either way she's told that fewer may be enough.
- If a search for a date gives up, a second one with a twentieth of the effort counts the courses as
  an earlier answer did. It can find her a plan, but never rules one out.
