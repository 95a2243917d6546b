# Notes

## Open questions about the spec
- **When does moving a completed course "break" a requirement?** We say that it does if completed
  courses met that requirement and no longer would, or if the requirement could then no longer be
  met by the graduation term. So an old credit stays where it is if moving it would postpone
  graduation. It does move if the only price is more credits in the same terms.
- **What is "one failure"?** She fails that one course, passes all else up to the end of its term,
  and then plans afresh. She may retake the course or take another in its place.
- **How does the catalog allow a course to count twice?** The course names the requirements that it
  may count toward on top of one other. A degree's credit total isn't a requirement in this sense.

## Rules that must always hold
1. If I pass what the plan lists, I graduate: every requirement is met.
2. No course counts toward two requirements unless the catalog allows it.
3. Credit totals are exact, and no term has more credits than I said I can take.
4. I'm only sent to a course in a term when it's offered, after its prerequisites.
5. A completed course is reassigned whenever that alone would satisfy another requirement without
   breaking one.
6. I'm never told that a term is the earliest, or that I can't graduate, when a better plan exists.
7. If a course isn't flagged, I can fail it and still graduate on time.
