// A slow, plain model of the spec, and small random problems to try it on. It tries every set of
// courses in every term, and every way of counting them. It calls none of the program's code.
import random
import ./catalog { Catalog, Course, CourseId, Credits }
import ./problem { Choice, Degree, Problem, Quota, Requirement, Student }

fn some_of(edit rng: random.Rng, count: Int, chance: F64) -> List<Int> {
  List.filled_by(count, index => index).filter(_ => rng.chance(chance))
}

fn one_of(edit rng: random.Rng, values: [Credits]) -> Credits { values[rng.below(values.size)] }

fn random_quota(edit rng: random.Rng, among: [CourseId], most: Int) -> Quota {
  if rng.chance(0.3) {
    Quota {
      among: among.list(),
      min_courses: rng.below(2),
      min_credits: one_of(edit rng, [1.5, 3, 4, 6]),
    }
  } else {
    Quota { among: among.list(), min_courses: 1 + rng.below(most), min_credits: 0 }
  }
}

// An overlapping problem is larger, and has a requirement that each of its courses may count toward
// on top of another, like "36 upper-division credits". A dated one has limits for particular terms.
// In a steered one she has choices, and it may be of those kinds too. A substituted one is steered,
// and has courses that she can't take because she has substitutes for them. In a contested one,
// several requirements want the same completed courses.
pub type Family = plain | overlapping | dated | steered | substituted | contested

pub fn random_problem(seed: Int, family: Family = :plain) -> Problem {
  var rng = random.new(seed)
  count = if family is :overlapping | :contested { 6 + rng.below(4) } else { 3 + rng.below(5) }
  var problem = plain_problem(edit rng, count)
  match family {
    :plain => {}
    :overlapping => add_overlap(edit rng, edit problem)
    :contested => contest(edit rng, edit problem)
    :dated => add_dated_limits(edit rng, edit problem)
    :steered | :substituted => {
      if rng.chance(0.1) { add_overlap(edit rng, edit problem) }
      if rng.chance(0.3) { add_dated_limits(edit rng, edit problem) }
      add_choices(edit rng, edit problem)
      if family is :substituted { add_substitutes(edit rng, edit problem) }
    }
  }

  problem
}

fn contest(edit rng: random.Rng, edit problem: Problem) {
  count = problem.catalog.courses.size
  old_count = 2 + rng.below(2)
  problem.student.completed = List.filled_by(old_count, id => id)
  problem.student.max_credits = problem.catalog.seasons.map(_ => one_of(edit rng, [7, 18]))
  problem.degree.total_credits = 0
  problem.degree.requirements = List.filled_by(3 + rng.below(2), index => {
    eligible = some_of(edit rng, old_count, 0.7)
      + some_of(edit rng, count - old_count, 0.4).map(at => old_count + at)
    Requirement { name: "R{index}", eligible, quotas: [random_quota(edit rng, eligible, 2)] }
  })
}

fn add_choices(edit rng: random.Rng, edit problem: Problem) {
  // Most random degrees are out of reach, which leaves nothing to steer.
  if rng.chance(0.6) {
    problem.degree.requirements.truncate(1)
    problem.degree.total_credits = one_of(edit rng, [0, 0, 7, 9])
  }

  for id in some_of(edit rng, problem.catalog.courses.size, 0.4) {
    if problem.student.completed.has(id) { continue }
    kinds: List<Choice> = [:taking(id), :pinning(id, rng.below(6)), :avoiding(id)]
    problem.student.choices.add(kinds[rng.below(kinds.size)])
  }

  for term in some_of(edit rng, 6, 0.15) { problem.student.choices.add(:away(term)) }
}

fn add_substitutes(edit rng: random.Rng, edit problem: Problem) {
  var taken = Set.of(problem.student.completed)
  for choice in problem.student.choices {
    if choice is :taking(id) | :pinning(id, _) | :avoiding(id) { taken.add(id) }
  }

  for substitute in problem.student.completed {
    replaced = rng.below(problem.catalog.courses.size)
    if taken.add(replaced) { problem.student.substitute_for[replaced] = substitute }
  }
}

fn add_dated_limits(edit rng: random.Rng, edit problem: Problem) {
  // Some courses then fit only in a term with a dated limit.
  for edit limit in problem.student.max_credits {
    if rng.chance(0.3) {
      limit = if rng.chance(0.6) { none } else { 3 }
    }
  }

  problem.student.dated_limits = List.filled_by(1 + rng.below(6), _ => {
    if rng.chance(0.5) { none } else { one_of(edit rng, [0, 2, 3, 4, 6, 9]) }
  })
}

fn add_overlap(edit rng: random.Rng, edit problem: Problem) {
  count = problem.catalog.courses.size
  upper = some_of(edit rng, count, 0.7)
  for id in upper { problem.catalog.courses[id].also_counts_toward.push("Upper") }
  quota = Quota {
    among: upper,
    min_courses: rng.below(4),
    min_credits: one_of(edit rng, [0, 6, 9]),
  }

  problem.degree.requirements.insert(rng.below(problem.degree.requirements.size + 1), Requirement {
    name: "Upper",
    eligible: upper,
    quotas: [quota],
  })
}

// Some problems of each family. There are fewer of the larger ones, since the model is slow on
// them.
pub fn random_problems(plain_count: Int) -> List<Problem> {
  List.filled_by(plain_count, seed => random_problem(seed))
    + List.filled_by(plain_count / 3, seed => random_problem(seed, :overlapping))
    + List.filled_by(plain_count / 2, seed => random_problem(seed, :dated))
    + List.filled_by(plain_count, seed => random_problem(seed, :steered))
    + List.filled_by(plain_count / 3, seed => random_problem(seed, :substituted))
}

fn plain_problem(edit rng: random.Rng, count: Int) -> Problem {
  seasons: List<Text> = if rng.chance(0.7) {
    ["Spring", "Fall"]
  } else {
    ["Spring", "Summer", "Fall"]
  }

  names = List.filled_by(1 + rng.below(3), index => "R{index}")

  var courses = List.filled_by(count, id => {
    // A prerequisite is usually an earlier course, but may make a circle.
    need_count = if id == 0 { 0 } else { rng.below(7) / 3 }
    prerequisites = List.filled_by(need_count, _ => {
      alternatives =
        List.filled_by(1 + rng.below(2), _ => rng.below(if rng.chance(0.9) { id } else { count }))
      Set.of(alternatives).keys()
    })

    Course {
      code: "C{id}",
      title: "",
      credits: one_of(edit rng, [0, 1.5, 2, 3, 3, 3, 3, 4, 4]),
      offered: some_of(edit rng, seasons.size, 0.8).map(season => Size(season)),
      prerequisites,
      tags: [],
      also_counts_toward: names.filter(_ => rng.chance(0.1)),
    }
  })

  // The search takes short cuts among courses that are alike, so some problems have many.
  has_twins = rng.chance(0.3)
  for id in 1..count {
    if has_twins and rng.chance(0.6) { courses[id] = Course { ..courses[id - 1], code: "C{id}" } }
  }

  requirements = names.map(name => {
    eligible = some_of(edit rng, count, if has_twins { 0.85 } else { 0.6 })
    var quotas: List<Quota> = [random_quota(edit rng, eligible, 2)]
    while rng.chance(0.2) {
      quotas.push(random_quota(edit rng, eligible.filter(_ => rng.chance(0.7)), 1))
    }

    Requirement { name, eligible, quotas }
  })

  student = Student {
    completed: some_of(edit rng, count, 0.25),
    other_credits: one_of(edit rng, [0, 0, 0.5]),
    first_year: 2027,
    first_season: rng.below(seasons.size),
    max_credits: seasons.map(_ => if rng.chance(0.1) {
      none
    } else {
      one_of(edit rng, [3, 4, 6, 7, 9])
    }),
  }

  total_credits = one_of(edit rng, [0, 0, 0, 7, 9, 10.5, 12, 15])
  degree = Degree { name: "BA", total_credits, requirements }
  Problem { catalog: Catalog { seasons, courses }, degree, student }
}

// A set of courses, with a bit for each.
pub fn mask_of(ids: [CourseId]) -> Int { ids.sum(id => 1 << id) }

fn is_in(id: CourseId, mask: Int) -> Bool { ((mask >> id) & 1) == 1 }

pub fn ids_in(problem: Problem, mask: Int) -> List<CourseId> {
  List.filled_by(problem.catalog.courses.size, id => id).filter(id => is_in(id, mask))
}

fn subsets(mask: Int) -> List<Int> {
  var found: List<Int> = [mask], subset = mask
  while subset > 0 {
    subset = (subset - 1) & mask
    found.push(subset)
  }

  found
}

pub fn hundredths(problem: Problem, mask: Int) -> Int {
  ids_in(problem, mask).sum(id => problem.catalog.courses[id].credits.units)
}

pub fn satisfies(problem: Problem, requirement: Requirement, mask: Int) -> Bool {
  requirement.quotas.all(quota => {
    counting = mask & mask_of(quota.among)
    ids_in(problem, counting).size >= quota.min_courses
      and hundredths(problem, counting) >= quota.min_credits.units
  })
}

// Whether the requirements from `index` on can be met, each from its own allowed courses.
fn can_count(problem: Problem, allowed: [Int], index: Int, used_up: Int) -> Bool {
  requirement = problem.degree.requirements.get(index) else return true
  shareable = mask_of(requirement.eligible.filter(id => {
    problem.catalog.courses[id].also_counts_toward.has(requirement.name)
  }))

  usable = allowed[index] & mask_of(requirement.eligible)
  subsets(usable & ~shareable & ~used_up).any(own => {
    satisfies(problem, requirement, own | (usable & shareable))
      and can_count(problem, allowed, index + 1, used_up | own)
  })
}

// Whether these courses include her own picks and earn the degree, with the listed requirements met
// by old credits alone.
pub fn graduates(problem: Problem, passed: Int, by_old_credits: [Int] = []) -> Bool {
  for choice in problem.student.choices {
    if choice is :taking(id) | :pinning(id, _) and not is_in(id, passed) { return false }
  }

  allowed = List.filled_by(problem.degree.requirements.size, index => {
    if by_old_credits.has(index) { mask_of(problem.student.completed) } else { passed }
  })

  credits = hundredths(problem, passed) + problem.student.other_credits.units
  credits >= problem.degree.total_credits.units and can_count(problem, allowed, 0, 0)
}

// Every set of courses that she could have passed after a term, given those from before it.
pub fn after_term(problem: Problem, before: Set<Int>, term: Int) -> Set<Int> {
  season = (problem.student.first_season + term) % problem.catalog.seasons.size
  var allowed = problem.student.max_credits[season]
  for dated_term, dated in problem.student.dated_limits {
    if dated_term == term and dated is not none { allowed = dated }
  }

  var barred = mask_of(problem.student.substitute_for.keys())

  // A pinned course that misses its term is never passed, so she doesn't graduate.
  for choice in problem.student.choices {
    match choice {
      :taking(_) => {}
      :pinning(id, pinned_term) => if pinned_term != term { barred |= 1 << id }
      :avoiding(id) => barred |= 1 << id
      :away(away_term) => if away_term == term { return before }
    }
  }

  limit = allowed else return before
  var after = Set<Int>()
  for passed in before {
    open = ids_in(problem, ~passed & ~barred).filter(id => {
      course = problem.catalog.courses[id]
      course.offered.has(season)
        and course.prerequisites.all(alternatives => (mask_of(alternatives) & passed) != 0)
    })

    for load in subsets(mask_of(open)) {
      if hundredths(problem, load) <= limit.units { after.add(passed | load) }
    }
  }

  after
}

// Every set of courses that she could have passed after her first so many terms.
pub fn after_terms(problem: Problem, term_count: Int) -> List<Int> {
  var reached = Set.of([mask_of(problem.student.completed)])
  for term in 0..term_count { reached = after_term(problem, reached, term) }
  reached.keys()
}

// How many terms will have gone by when she can first graduate, if `start` have gone by now.
pub fn soonest(problem: Problem, passed: Int, start: Int = 0) -> Int? {
  var reached = Set.of([passed]), tried = Set<Int>()

  // No random problem names a term past its eighth, and from there one course a year will do.
  for term in start..=start + 8 + problem.catalog.courses.size * problem.catalog.seasons.size {
    if reached.any(mask => not tried.has(mask) and graduates(problem, mask)) { return term }
    tried.add_all(reached)
    reached = after_term(problem, reached, term)
  }

  none
}

pub fn without(problem: Problem, dropped: [Choice]) -> Problem {
  var relaxed = copy problem
  relaxed.student.choices.retain(choice => not dropped.has(choice))
  relaxed
}

// Her choices as they stand after a failure.
pub fn with_loose_pins(problem: Problem) -> Problem {
  var loose = copy problem
  for choice in problem.student.choices {
    :pinning(id, _) = choice else continue
    loose.student.choices.swap_remove(choice)
    loose.student.choices.add(:taking(id))
  }

  loose
}

// The requirements that the completed ones among their courses meet.
pub fn satisfied(problem: Problem, counted: [List<CourseId>]) -> List<Int> {
  completed = mask_of(problem.student.completed)
  List.filled_by(counted.size, index => index).filter(index => {
    satisfies(problem, problem.degree.requirements[index], mask_of(counted[index]) & completed)
  })
}

// The fewest new credits of any full plan with so many terms. A plan is full if no plan as short
// has completed courses satisfy the same requirements and another besides.
pub fn fewest_when_full(problem: Problem, term_count: Int) -> Int? {
  completed = mask_of(problem.student.completed)
  reached = after_terms(problem, term_count)

  // For each set of requirements that completed courses can satisfy, the fewest credits.
  var fewest = Map<Int, Int>()
  indexes = List.filled_by(problem.degree.requirements.size, index => index)
  lightest_first = reached.sorted_by(passed => hundredths(problem, passed))
  for mask in subsets(mask_of(indexes)) {
    by_old_credits = indexes.filter(index => is_in(index, mask))
    passed = lightest_first.first_where(each_set => graduates(problem, each_set, by_old_credits))
      else continue
    fewest[mask] = hundredths(problem, passed - completed)
  }

  fewest
    .filter_map((mask, credits) => {
      if fewest.any((other, _) => other != mask and (other & mask) == mask) {
        none
      } else {
        credits
      }
    })
    .min()
}

// Each requirement and completed course where counting the one toward the other, and taking it from
// wherever it can't then stay, satisfies more requirements and no fewer.
pub fn moves(problem: Problem, counted: [List<CourseId>]) -> List<(Int, CourseId)> {
  before = satisfied(problem, counted)
  var found = List<(Int, CourseId)>()
  for to, requirement in problem.degree.requirements {
    for id in problem.student.completed.filter(id => not counted[to].has(id)) {
      extras = problem.catalog.courses[id].also_counts_toward
      after = satisfied(problem, List.filled_by(counted.size, index => {
        if index == to { return counted[index] + [id] }
        can_stay =
          extras.has(requirement.name) or extras.has(problem.degree.requirements[index].name)
        counted[index].filter(other => other != id or can_stay)
      }))

      if after.size > before.size and before.all(index => after.has(index)) { found.push((to, id)) }
    }
  }

  found
}
