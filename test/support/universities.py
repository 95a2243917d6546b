"""Made-up universities of real size, each as the contents of the three files."""
import random

SEASONS = ["Spring", "Summer", "Fall"]


def make_department(rng, name, size, credit_values):
    courses = []
    for number in range(size):
        level = 1 + 4 * number // size
        lower = [course["code"] for course in courses[: max(0, number - 1)]][-12:]
        need_count = 0 if not lower else rng.choice([0, 0, 1] if level == 1 else [0, 1, 1, 1, 2])
        offered = rng.choice([["Fall"], ["Spring"], ["Fall", "Spring"], ["Fall", "Spring"], SEASONS])
        courses.append({
            "code": f"{name}-{level}{number:02}",
            "credits": rng.choice(credit_values),
            "offered": offered,
            "prerequisites": [
                " or ".join(rng.sample(lower, min(len(lower), rng.choice([1, 1, 2]))))
                for _ in range(need_count)
            ],
            "tags": ["advanced"] * (level == 4)
            + [f"area{area}" for area in range(5) if level <= 2 and rng.random() < 0.12],
            "also_counts_toward": ["Writing"] * (rng.random() < 0.08),
        })
    return courses


def make_university(seed):
    rng = random.Random(seed)
    credit_values = rng.choice([[3], [3, 3, 4], [3, 3, 3, 3, 4, 4, 1], [3] * 12 + [4] * 5 + [1.5, 2, 5]])
    departments = [
        make_department(rng, f"D{index}", 40, credit_values)
        for index in range(rng.choice([5, 20, 100]))
    ]
    courses = [course for department in departments for course in department]
    major, support, old_major = ([course["code"] for course in each] for each in departments[:3])
    writing = [course["code"] for course in courses if course["also_counts_toward"]]
    requirements = [
        {"name": "Core", "from": rng.sample(major[:24], 8)},
        {"name": "Track", "from": rng.sample(major[12:], 10), "courses": 2},
        {"name": "Electives", "from": major[16:], "courses": 4,
         "including": [{"tag": "advanced", "courses": 1}]},
        {"name": "Support", "from": support[:20] + old_major[:6], "credits": 12},
        {"name": "Writing", "from": writing, "courses": 2},
    ] + [
        {"name": f"Area{area}", "tag": f"area{area}", rng.choice(["courses", "credits"]): 3}
        for area in range(rng.randint(2, 5))
    ]
    easy = [course["code"] for course in courses if not course["prerequisites"]]
    limit = rng.choice([9, 12, 15, 15, 16, 17, 18])
    student = {
        "completed": old_major[: rng.randint(0, 10)] + rng.sample(easy, rng.randint(0, 12)),
        "first_term": rng.choice(["Fall 2027", "Spring 2028"]),
        "max_credits": {"Fall": limit, "Spring": limit} | rng.choice([{}, {}, {"Summer": 6}]),
    }
    degree = {"name": "BS", "total_credits": rng.choice([0, 120, 120]), "requirements": requirements}
    return {"terms": SEASONS, "courses": courses}, degree, student


def make_overlapping(seed):
    """Adds a requirement that overlaps most others: every upper-level course may count toward it too."""
    catalog, degree, student = make_university(seed)
    for course in catalog["courses"]:
        if course["code"].split("-")[1][0] in "34":
            course["tags"].append("upper")
            course["also_counts_toward"].append("Upper")
    degree["requirements"].append({"name": "Upper", "tag": "upper", "credits": 36})
    return catalog, degree, student


def make_contested(seed):
    """Has her complete courses that Support can use, and that would each finish another requirement."""
    catalog, degree, student = make_overlapping(seed)
    requirements = {requirement["name"]: requirement for requirement in degree["requirements"]}
    courses = {course["code"]: course for course in catalog["courses"]}
    support = requirements["Support"]["from"]
    student["completed"] = [code for code in student["completed"] if code not in support] + support[:2]
    for number, code in enumerate(support[:2]):
        others = [other for other in courses if other.startswith(f"D{3 + number}-")]
        degree["requirements"].append({"name": f"Breadth{number}", "from": [code] + others[:10], "courses": 1})
    return catalog, degree, student


def make_university_with_choices(seed):
    """Gives her choices of every kind, and dated limits. One of those opens a summer for field work."""
    catalog, degree, student = make_university(seed)
    rng = random.Random(f"choices {seed}")
    courses = [course for course in catalog["courses"] if course["code"] not in student["completed"]]
    near = [course for course in courses if course["code"].startswith(("D0-", "D1-", "D2-"))]
    far = [course["code"] for course in courses if course not in near]
    easy = [course for course in near if not course["prerequisites"]]

    student["pinned"] = {}
    for course, year in zip(rng.sample(easy, rng.randint(0, 3)), [2029, 2030, 2031]):
        season = rng.choice([season for season in course["offered"] if season != "Summer"])
        student["pinned"][f"{season} {year}"] = [course["code"]]
        near.remove(course)
    student["take"] = [course["code"] for course in rng.sample(near, rng.randint(0, 3))]
    student["avoid"] = rng.sample(far, rng.choice([1, 10, len(far) // 3]))
    student["away"] = rng.sample(["Spring 2028", "Fall 2028", "Spring 2040"], rng.randint(0, 2))
    student["max_credits"] |= {rng.choice(["Fall 2028", "Spring 2029"]): rng.choice([6, 21]), "Summer 2029": 8}
    if rng.random() < 0.5:
        field = [{"code": f"GEO-{number}", "credits": 4, "offered": ["Summer"]} for number in range(3)]
        catalog["courses"] += field
        degree["requirements"].append({"name": "Field", "from": [course["code"] for course in field], "courses": 2})
    return catalog, degree, student


def make_university_with_substitutes(seed):
    """A student with choices, whose old courses replace some in her new major, and in its support."""
    catalog, degree, student = make_university_with_choices(seed)
    rng = random.Random(f"substitutes {seed}")
    named = {*student["completed"], *student["take"], *student["avoid"], *sum(student["pinned"].values(), [])}
    near = [course["code"] for course in catalog["courses"][:60] if course["code"] not in named]
    old = sorted(set(student["completed"]))
    student["substitutes"] = dict(zip(rng.sample(old, min(len(old), 6)), rng.sample(near, 6)))
    return catalog, degree, student


def make_switcher(seed):
    """A student with many old courses, most of which fit several requirements that are in credits."""
    rng = random.Random(seed)
    size, area_count = rng.choice([60, 120, 300]), rng.randint(4, 8)
    courses = [
        {
            "code": f"C{number}",
            "credits": rng.choice([3, 3, 3, 4, 4, 1, 2, 5]),
            "offered": rng.choice([["Fall"], ["Spring"], ["Fall", "Spring"]]),
            "tags": [f"area{area}" for area in range(area_count) if rng.random() < 0.35],
        }
        for number in range(size)
    ]
    degree = {
        "name": "BA",
        "total_credits": rng.choice([0, 120]),
        "requirements": [
            {"name": f"Area{area}", "tag": f"area{area}", "credits": rng.choice([6, 9, 12, 15])}
            for area in range(area_count)
        ],
    }
    student = {
        "completed": [course["code"] for course in courses[: rng.randint(8, 30)]],
        "first_term": "Fall 2027",
        "max_credits": {"Fall": 15, "Spring": 15},
    }
    return {"terms": SEASONS, "courses": courses}, degree, student


def make_crowded(seed, contested, electives):
    """Requirements in credits compete for a few courses, and the rest of the catalog fits none of them."""
    catalog, degree, student = make_switcher(seed)
    catalog["courses"] = catalog["courses"][:contested] + [
        {"code": f"X{number}", "credits": 3, "offered": ["Spring", "Fall"]} for number in range(electives)
    ]
    return catalog, degree | {"total_credits": 120}, student | {"completed": []}
