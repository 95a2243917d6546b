{
  "terms": ["Spring", "Summer", "Fall"],
  "courses": [
    {"code": "CS 101", "title": "Programming I", "credits": 4, "offered": ["Spring", "Fall"]},
    {"code": "CS 102", "title": "Programming II", "credits": 4, "offered": ["Spring", "Fall"], "prerequisites": ["CS 101"]},
    {"code": "CS 201", "title": "Data Structures", "credits": 4, "offered": ["Spring", "Fall"], "prerequisites": ["CS 102"]},
    {"code": "CS 230", "title": "Computer Systems", "credits": 4, "offered": ["Spring"], "prerequisites": ["CS 102"]},
    {"code": "CS 301", "title": "Algorithms", "credits": 3, "offered": ["Fall"], "prerequisites": ["CS 201", "MATH 210"]},
    {"code": "CS 310", "title": "Databases", "credits": 3, "offered": ["Spring", "Fall"], "prerequisites": ["CS 201"]},
    {"code": "CS 320", "title": "Web Applications", "credits": 3, "offered": ["Spring", "Fall"], "prerequisites": ["CS 102"]},
    {"code": "CS 410", "title": "Operating Systems", "credits": 3, "offered": ["Fall"], "prerequisites": ["CS 201", "CS 230"], "tags": ["advanced"]},
    {"code": "CS 420", "title": "Machine Learning", "credits": 3, "offered": ["Spring"], "prerequisites": ["CS 301", "STAT 200 or MATH 220"], "tags": ["advanced"]},
    {"code": "CS 490", "title": "Senior Project", "credits": 3, "offered": ["Spring", "Fall"], "prerequisites": ["CS 301", "ENG 101"], "also_counts_toward": ["Writing"]},
    {"code": "MATH 140", "title": "Calculus I", "credits": 4, "offered": ["Spring", "Summer", "Fall"]},
    {"code": "MATH 210", "title": "Discrete Mathematics", "credits": 3, "offered": ["Spring", "Fall"], "prerequisites": ["MATH 140"]},
    {"code": "MATH 220", "title": "Linear Algebra", "credits": 3, "offered": ["Spring", "Fall"], "prerequisites": ["MATH 140"]},
    {"code": "STAT 200", "title": "Statistics", "credits": 3, "offered": ["Spring", "Summer", "Fall"]},
    {"code": "BIO 101", "title": "Biology I", "credits": 4, "offered": ["Fall"], "tags": ["science"]},
    {"code": "BIO 102", "title": "Biology II", "credits": 4, "offered": ["Spring"], "prerequisites": ["BIO 101"], "tags": ["science"]},
    {"code": "BIO 210", "title": "Genetics", "credits": 4, "offered": ["Fall"], "prerequisites": ["BIO 102"], "tags": ["science"]},
    {"code": "BIO 215", "title": "Genetics Lab", "credits": 1.5, "offered": ["Fall"], "prerequisites": ["BIO 102"], "tags": ["science"]},
    {"code": "BIO 220", "title": "Ecology", "credits": 4, "offered": ["Spring"], "prerequisites": ["BIO 102"], "tags": ["science"]},
    {"code": "BIO 330", "title": "Bioinformatics", "credits": 3, "offered": ["Spring"], "prerequisites": ["BIO 210", "CS 101"], "tags": ["science"]},
    {"code": "CHEM 101", "title": "Chemistry I", "credits": 4, "offered": ["Fall"], "tags": ["science"]},
    {"code": "CHEM 102", "title": "Chemistry II", "credits": 4, "offered": ["Spring"], "prerequisites": ["CHEM 101"], "tags": ["science"]},
    {"code": "CHEM 201", "title": "Organic Chemistry I", "credits": 4, "offered": ["Fall"], "prerequisites": ["CHEM 102"], "tags": ["science"]},
    {"code": "CHEM 202", "title": "Organic Chemistry II", "credits": 4, "offered": ["Spring"], "prerequisites": ["CHEM 201"], "tags": ["science"]},
    {"code": "PHYS 101", "title": "Physics I", "credits": 4, "offered": ["Spring", "Fall"], "prerequisites": ["MATH 140"], "tags": ["science"]},
    {"code": "ENG 101", "title": "Composition", "credits": 3, "offered": ["Spring", "Summer", "Fall"]},
    {"code": "ENG 210", "title": "Technical Writing", "credits": 3, "offered": ["Spring", "Fall"], "prerequisites": ["ENG 101"]},
    {"code": "PHIL 120", "title": "Ethics", "credits": 3, "offered": ["Spring", "Fall"], "tags": ["humanities"]},
    {"code": "PHIL 240", "title": "Technology and Society", "credits": 3, "offered": ["Spring"], "tags": ["humanities"]},
    {"code": "HIST 110", "title": "World History", "credits": 3, "offered": ["Spring", "Summer", "Fall"], "tags": ["humanities"]},
    {"code": "ART 100", "title": "Drawing", "credits": 3, "offered": ["Spring", "Fall"], "tags": ["humanities"]},
    {"code": "SPAN 101", "title": "Spanish I", "credits": 4, "offered": ["Fall"], "tags": ["humanities"]},
    {"code": "SPAN 102", "title": "Spanish II", "credits": 4, "offered": ["Spring"], "prerequisites": ["SPAN 101"], "tags": ["humanities"]},
    {"code": "ECON 101", "title": "Microeconomics", "credits": 3, "offered": ["Spring", "Summer", "Fall"]},
    {"code": "PSY 100", "title": "Psychology", "credits": 3, "offered": ["Spring", "Summer", "Fall"]},
    {"code": "SOC 100", "title": "Sociology", "credits": 3, "offered": ["Spring", "Fall"]},
    {"code": "MUS 105", "title": "Choir", "credits": 1, "offered": ["Spring", "Fall"]},
    {"code": "PE 110", "title": "Swimming", "credits": 0.5, "offered": ["Spring", "Summer", "Fall"]}
  ]
}
