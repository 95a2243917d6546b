"""What the scripts in test/ and slow/ share. Nothing here is run by itself.

To make inputs:
  universities     made-up universities of real size

To run the program and check its answers, with none of its code:
  college          the spec's rules, worked out from the three files
  printout         runs the program, and reads back what it tells the student
  exhaustive       exact answers for a small college
  challenger       a second planner, for inputs that are too large for exact answers
  audit            checks an answer against the challenger
"""
