"""Made-up colleges of 8 to 13 courses, each as the contents of the three files."""
import random

from .college import College

CALENDARS = [["Year"], ["Spring", "Fall"], ["Spring", "Summer", "Fall"], ["Winter", "Spring", "Summer", "Fall"]]
TAGS = ["lab", "upper"]


def some_of(rng, items, chance):
    """At least one of the items."""
    return [item for item in items if rng.random() < chance] or [rng.choice(items)]


def make_quota(rng, within, tags, most):
    """A quota in any of its forms, and the courses that it selects."""
    quota = {"from": some_of(rng, within, 0.45)} if rng.random() < 0.7 else {}
    among = quota.get("from", within)
    tag = rng.choice(TAGS)
    if rng.random() < 0.35 and any(tag in tags[code] for code in among):
        quota["tag"], among = tag, [code for code in among if tag in tags[code]]

    if quota and len(among) <= most and rng.random() < 0.6:
        return quota, among
    for field in rng.choice([["courses"], ["courses"], ["credits"], ["courses", "credits"]]):
        count = rng.randint(1, min(most, len(among)))
        quota[field] = count if field == "courses" else rng.choice([2.25, 3]) * count
    return quota, among


def make_college(seed):
    """Uses every field of the catalog and the degree. She has no choices or substitutes."""
    rng = random.Random(seed)
    seasons = rng.choice(CALENDARS)
    codes = [f"C{number}" for number in range(rng.randint(8, 13))]
    tags = {code: [tag for tag in TAGS if rng.random() < 0.5] for code in codes}

    requirements = []
    for number in range(rng.randint(2, 4)):
        whole, among = make_quota(rng, codes, tags, 3)
        parts = [make_quota(rng, among, tags, 1)[0] for _ in range(rng.choice([0, 0, 1, 2]))]
        requirements.append({"name": f"R{number}", **whole, "including": parts})
    if rng.random() < 0.5 and any("upper" in each for each in tags.values()):
        requirements.append({"name": "Upper", "tag": "upper", "credits": rng.choice([6, 9, 12])})
    rng.shuffle(requirements)

    courses = []
    for number, code in enumerate(codes):
        earlier = codes if rng.random() < 0.05 else codes[:number]
        courses.append({
            "code": code,
            "title": rng.choice(["", "Writing II", "Étude\nin two lines"]),
            "credits": rng.choice([0, 0.1, 1.5, 2.25, 3, 3, 3, 3, 4, 4]),
            "offered": some_of(rng, seasons, 0.7) if rng.random() < 0.95 else [],
            "prerequisites": [" or ".join(some_of(rng, earlier, 0.1)) for _ in range(rng.randint(0, 4) // 2) if earlier],
            "tags": tags[code],
            "also_counts_toward": ["Upper"] * ("upper" in tags[code])
            + [f"R{other}" for other in range(4) if rng.random() < 0.06],
        })
    rng.shuffle(courses)

    student = {
        "completed": rng.choices(codes, k=rng.randint(0, 5)),
        "other_credits": rng.choice([0, 0, 0.2, 3]),
        "first_term": f"{rng.choice(seasons)} {rng.randint(2027, 2030)}",
        "max_credits": {season: rng.choice([4, 6, 6, 7.5, 9, 12]) for season in some_of(rng, seasons, 0.85)},
    }
    degree = {"name": "BA", "total_credits": rng.choice([0, 0, 15, 19.35, 24]), "requirements": requirements}
    return {"terms": seasons, "courses": courses}, degree, student


def make_college_with_choices(seed):
    """Gives her choices of every kind, and dated limits."""
    catalog, degree, student = make_college(seed)
    rng = random.Random(f"choices {seed}")

    # Most random degrees are only just within reach, which leaves nothing to steer.
    degree["requirements"] = degree["requirements"][: rng.choice([1, 2, 2, 5])]
    for course in catalog["courses"]:
        course["offered"] = course["offered"] or catalog["terms"]

    plain = College(catalog, degree, student)
    dates = [plain.term_name(term) for term in range(2 * len(plain.seasons) + 1)]
    if len(student["max_credits"]) > 1 and rng.random() < 0.2:
        student["max_credits"].popitem()
    for date in rng.sample(dates, rng.choice([0, 0, 1, 2, 3])):
        student["max_credits"][date] = rng.choice([0, 3, 4, 6, 9])

    student |= {"take": [], "pinned": {}, "avoid": [], "away": rng.choices(dates, k=rng.choice([0, 0, 1, 2]))}
    for code, course in plain.courses.items():
        if code in plain.completed or rng.random() < 0.7:
            continue
        field = rng.choice(["take", "take", "pinned", "avoid", "avoid"])
        if field == "pinned":
            offered = [date for date in dates[len(course["prerequisites"]):] if date.split()[0] in course["offered"]]
            student[field].setdefault(rng.choice(offered or dates), []).append(code)
        else:
            student[field].insert(0, code)
    return catalog, degree, student


def make_college_with_substitutes(seed):
    """Gives her substitutes, and with an odd seed, choices too."""
    catalog, degree, student = (make_college_with_choices if seed % 2 else make_college)(seed)
    rng = random.Random(f"substitutes {seed}")

    # Most random degrees are only just within reach, and a substitute takes a course away.
    degree["requirements"] = degree["requirements"][: rng.choice([1, 2, 2, 5])]
    degree["total_credits"] = rng.choice([0, 12, degree["total_credits"]])
    if labs := [course["code"] for course in catalog["courses"] if "lab" in course["tags"]]:
        listed = [rng.choice(labs)] + [course["code"] for course in rng.sample(catalog["courses"], 3)]
        condition = {"tag": "lab", "courses": 1}
        degree["requirements"].append({"name": "Lab", "from": listed, "courses": 1, "including": [condition]})

    college = College(catalog, degree, student)
    spare = sorted(college.courses.keys() - college.completed - college.wishes - college.avoided)
    rng.shuffle(spare)
    substitutes = [code for code in sorted(college.completed) if rng.random() < 0.7]
    return catalog, degree, student | {"substitutes": dict(zip(substitutes, spare))}
