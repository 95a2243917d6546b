{
  "completed": [
    "BIO 101", "BIO 102", "BIO 210", "BIO 215", "BIO 220", "BIO 330",
    "CHEM 101", "CHEM 102", "CHEM 201", "CHEM 202", "PHYS 101",
    "CS 101", "MATH 140", "STAT 200", "ENG 101", "PHIL 120", "PSY 100"
  ],
  "other_credits": 12,
  "first_term": "Fall 2027",
  "max_credits": {"Fall": 15, "Spring": 15},
  "take": ["CS 420"],
  "pinned": {"Fall 2027": ["ART 100"]},
  "avoid": ["MUS 105", "PE 110"],
  "away": ["Spring 2028"]
}
