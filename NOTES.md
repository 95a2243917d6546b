# Notes

## Open questions about the spec
- **When does moving a completed course "break" a requirement?** We say that it does if completed
  courses met that requirement and no longer would, or if the requirement could then no longer be
  met by the graduation term. So an old credit stays where it is if moving it would postpone
  graduation. It does move if the only price is more credits in the same terms.
- **What if a search can't tell in time whether a move would postpone graduation?** Rule 5 asks for
  the move if it wouldn't, but deciding that is as hard as planning. We keep the date, leave the
  course where it is, and say that the search gave up, so that she can raise `--effort`.
- **What is "one failure"?** She fails that one course, passes all else up to the end of its term,
  and then plans afresh. She may retake the course or take another in its place.
- **How does the catalog allow a course to count twice?** The course names the requirements that it
  may count toward on top of one other. A degree's credit total isn't a requirement in this sense.
- **Should a catalog say which term begins the year?** We take `terms` to start in January. With
  `["Fall", "Spring"]`, the plan is right but Fall 2027 is followed by "Spring 2027". A term's name
  doesn't tell us its month, so refusing that would take a new, required field.
- **Should an unknown name in `also_counts_toward` get a warning?** We ignore it, since one catalog
  serves many degrees. So a misspelled one can make her date later with no word said, and so can a
  misspelled tag on a course. A warning would also name every other degree's requirements.
- **Should she be told when the search for fewer credits gives up?** We say nothing, since the spec
  doesn't ask for the fewest and her date doesn't change. It's common in large catalogs, and she may
  then take a few more credits than she has to.

## Rules that must always hold
1. If I pass what the plan lists, I graduate: every requirement is met.
2. No course counts toward two requirements unless the catalog allows it.
3. Credit totals are exact, and no term has more credits than I said I can take.
4. I'm only sent to a course in a term when it's offered, after its prerequisites.
5. A completed course is reassigned whenever that alone would satisfy another requirement without
   breaking one.
6. I'm never told that a term is the earliest, or that I can't graduate, when a better plan exists.
7. If a course isn't flagged, I can fail it and still graduate on time.

## Other rules
- A completed course that alone would finish a requirement, but has to stay in another that isn't
  finished yet, gets a line that says so. If the search for a way to move it gave up, a second line
  says that. Any other requirement gets a line if the search for a way to satisfy it with completed
  courses gave up.
- A completed course has to be in the catalog. It counts once however often it's listed, and counts
  even if its own prerequisites weren't completed.
- Prerequisites are finished in an earlier term. There are no corequisites or minimum grades.
- One course may meet several `including` conditions of the same requirement.
- An unknown course, term or field is refused, and so is a requirement or a condition that matches
  no course. The first year is 1 to 9999.
- Names are compared exactly, and one with any kind of space before or after it is refused.
- Credit amounts are minimums, so a plan may go over one, and a term has no minimum load.
- No course waits for a later term if an earlier one could have it too. Free electives mostly come
  last, but one may go before a required course, as when the credits fit better that way.
- Any course in the catalog may be picked as a free elective.
- A course is called a prerequisite only of those that she couldn't take without it. She can swap
  all of the free electives for others, and still have every prerequisite.
- The same files and `--effort` always give the same plan.
