{
  "name": "BS in Computer Science",
  "total_credits": 120,
  "requirements": [
    {"name": "Core", "from": ["CS 101", "CS 102", "CS 201", "CS 230", "CS 301", "CS 490"]},
    {
      "name": "CS electives",
      "from": ["CS 310", "CS 320", "CS 410", "CS 420", "BIO 330"],
      "courses": 3,
      "including": [{"tag": "advanced", "courses": 1}]
    },
    {"name": "Mathematics", "from": ["MATH 140", "MATH 210", "MATH 220", "STAT 200"], "courses": 3},
    {"name": "Science", "tag": "science", "credits": 8},
    {"name": "Humanities", "tag": "humanities", "courses": 2},
    {"name": "Ethics", "from": ["PHIL 120", "PHIL 240"], "courses": 1},
    {"name": "Writing", "from": ["ENG 101", "ENG 210", "CS 490"], "courses": 2}
  ]
}
