"""What the scripts in test/ and slow/ share. Nothing here is run by itself.

To make inputs:
  small_inputs     made-up colleges of a dozen courses
  universities     made-up universities of real size
  seeds            other seeds than the usual ones, from the command line

To run the program and check its answers, with none of its code:
  college          the spec's rules, worked out from the three files
  printout         runs the program, and reads back what it tells the student
  exhaustive       exact answers for a small college
  compare          checks an answer against the exact one
  challenger       a second planner, for inputs that are too large for exact answers
  audit            checks an answer against the challenger
  timing           times a run
"""
