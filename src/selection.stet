// A partly made selection of courses, and of the requirements that they count toward. Credits are
// in hundredths.
import ./catalog { CourseId }
import ./outlook { Outlook }
import ./problem { Problem, Requirement, may_share }

// What a quota still lacks, and the courses that could still make that up.
pub data Shortfall { quota: Int, courses: Int, credits: Int, candidates: List<CourseId> }

pub data Progress {
  counted: List<CourseId> = [],
  shortfalls: List<Shortfall>,    // This is empty once the requirement is met.
  shareable: Frozen<List<Bool>>,  // For each course in the catalog.
}

// A chosen course's prerequisite, which any of the candidates could meet.
pub data OpenNeed { course: CourseId, candidates: List<CourseId> }

// One decision of the search.
pub type Step =
  | count(requirement: Int, course: CourseId)
  | prepare(need: Int, by: CourseId)
  | elect(course: CourseId)

pub data Selection {
  // The courses to take, each with the chosen courses that have to come before it.
  chosen: Map<CourseId, List<CourseId>> = Map(),
  is_held: List<Bool>,  // Whether each course is completed or chosen.
  credits: Int = 0,     // Of the chosen courses.
  open_needs: List<OpenNeed> = [],
  requirements: List<Progress>,
  declined_kinds: Set<Int> = Set(),  // She takes no more of these as free electives.
}

// Begins with the courses that she has chosen herself.
pub fn Selection.new(problem: Problem, outlook: Outlook) -> Selection {
  is_held = outlook.courses.map(course => course.is_completed)
  requirements = problem.degree.requirements.map(requirement => {
    Progress(problem, requirement, id => is_held[id] or outlook.can_take(id))
  })

  var selection = Selection { is_held, requirements }
  for id in problem.student.wishes() { selection.choose(outlook, id) }
  selection
}

fn Progress.new(
  problem: Problem,
  requirement: Requirement,
  is_usable: fn(CourseId) -> Bool,
) -> Progress {
  shortfalls = List.filled_by(requirement.quotas.size, position => {
    quota = requirement.quotas[position]
    Shortfall {
      quota: position,
      courses: quota.min_courses,
      credits: quota.min_credits.units,
      candidates: quota.among.filter(id => is_usable(id)),
    }
  })

  Progress {
    shortfalls: shortfalls.filter(shortfall => shortfall.is_open()),
    shareable: Frozen.of(problem.catalog.courses.map(course => may_share(course, requirement))),
  }
}

fn Shortfall.is_open(self) -> Bool { @courses > 0 or @credits > 0 }

pub fn Progress.wants(self, id: CourseId) -> Bool {
  @shortfalls.any(shortfall => shortfall.candidates.has(id))
}

pub fn Progress.drop_candidates(edit self, should_drop: fn(CourseId) -> Bool) {
  for edit shortfall in @shortfalls { shortfall.candidates.retain(id => not should_drop(id)) }
}

// Adds a course to those that she takes, unless it's held already.
fn Selection.choose(edit self, outlook: Outlook, id: CourseId) {
  if @is_held[id] { return }
  @is_held[id] = true
  @chosen[id] = []
  @credits += outlook.credits[id]
  for candidates in outlook.courses[id].needs {
    @open_needs.push(OpenNeed { course: id, candidates })
  }
}

fn Progress.count(edit self, id: CourseId, credits: Int) {
  @counted.push(id)
  for edit shortfall in @shortfalls {
    at = shortfall.candidates.find(id) else continue
    shortfall.candidates.remove(at)
    shortfall.courses -= 1
    shortfall.credits -= credits
  }

  @shortfalls.retain(shortfall => shortfall.is_open())
}

fn Selection.count(edit self, outlook: Outlook, requirement: Int, id: CourseId) {
  @choose(outlook, id)
  @requirements[requirement].count(id, outlook.credits[id])
  if @requirements[requirement].shareable[id] { return }
  for edit other in @requirements {
    if not other.shareable[id] { other.drop_candidates(candidate => candidate == id) }
  }
}

pub fn Selection.apply(edit self, outlook: Outlook, step: Step) {
  match step {
    :count(requirement, id) => @count(outlook, requirement, id)
    :prepare(need, id) => {
      course = @open_needs.remove(need).course
      @chosen.get_or_insert(course, []).push(id)
      @choose(outlook, id)
    }
    :elect(id) => @choose(outlook, id)
  }
}

// Drops a step that led nowhere, along with those that differ only by a course of the same kind.
pub fn Selection.rule_out(edit self, outlook: Outlook, step: Step) {
  match step {
    :count(requirement, id) => {
      is_held = @is_held
      kind = outlook.courses[id].kind
      @requirements[requirement].drop_candidates(other => {
        other == id
          or (outlook.courses[other].kind == kind and not is_held[id] and not is_held[other])
      })
    }
    :prepare(need, id) => @open_needs[need].candidates.retain(other => other != id)
    :elect(id) => @declined_kinds.add(outlook.courses[id].kind)
  }
}

// Takes every step that's forced or costs nothing. Returns false if something can't be met.
pub fn Selection.settle(edit self, outlook: Outlook) -> Bool {
  loop {
    while @open_needs.find_last_where(need => need.candidates.size <= 1) is some(need) {
      only = @open_needs[need].candidates.first() else return false
      @apply(outlook, :prepare(need, only))
    }

    var has_changed = false
    suitors = @suitor_counts(id => @is_held[id])
    for requirement in 0..@requirements.size {
      for id in @sure_courses(outlook, requirement, suitors) else return false {
        if not @requirements[requirement].wants(id) { continue }
        @count(outlook, requirement, id)
        has_changed = true
      }
    }

    if not has_changed { return true }
  }
}

// How many requirements would use up each course that's of interest.
pub fn Selection.suitor_counts(self, is_of_interest: fn(CourseId) -> Bool) -> List<Int> {
  var counts = List.filled(@is_held.size, 0), last_suitor = List.filled(@is_held.size, -1)
  for requirement, progress in @requirements {
    for shortfall in progress.shortfalls {
      for id in shortfall.candidates {
        if not is_of_interest(id) { continue }
        if not progress.shareable[id] and last_suitor[id] != requirement { counts[id] += 1 }
        last_suitor[id] = requirement
      }
    }
  }

  counts
}

// The courses that a requirement can't do without, and the held ones that it can have at no loss
// to another. Returns none if all its candidates together aren't enough.
fn Selection.sure_courses(
  self,
  outlook: Outlook,
  requirement: Int,
  suitors: [Int],
) -> List<CourseId>? {
  progress = @requirements[requirement]
  heaviest = outlook.pools.last()?.credits else 0
  var sure = List<CourseId>()
  for shortfall in progress.shortfalls {
    spare_courses = shortfall.candidates.size - shortfall.courses

    // Once she could spare even the heaviest course, the rest make no difference.
    var spare_credits = -shortfall.credits
    for id in shortfall.candidates {
      if spare_credits >= heaviest { break }
      spare_credits += outlook.credits[id]
    }

    if spare_courses < 0 or spare_credits < 0 { return none }
    for id in shortfall.candidates {
      is_needed =
        spare_courses == 0 or (spare_credits < heaviest and outlook.credits[id] > spare_credits)
      is_free = @is_held[id] and (progress.shareable[id] or suitors[id] == 1)
      if is_needed or is_free { sure.push(id) }
    }
  }

  sure
}
