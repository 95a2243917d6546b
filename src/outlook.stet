// What she could take within a number of terms, before anything is chosen. Credits are in
// hundredths.
import ./catalog { CourseId, Season }
import ./problem { Problem, Term, may_share }
import ./sums { Sums }
import ./timetable { Slot }

// A course, as it stands for this student.
pub data Prospect {
  is_completed: Bool,
  // The seasons in which it's offered, and some term that she attends has room for it. There are
  // none if she avoids it, or has a substitute for it.
  seasons: List<Season>,
  pinned_to: Term?,
  // The first term that its prerequisites allow. It's none if she can't take it, or already has.
  earliest: Term? = none,
  // The prerequisites that she still lacks, each with the courses that could meet it in time.
  needs: List<List<CourseId>> = [],
  is_prerequisite: Bool = false,  // Of a course that she can take.
  // An estimate of the credits that it takes, along with its prerequisites.
  cost: Int = 0,
  // Courses of one kind can stand in for each other in any plan.
  kind: Int = 0,
}

// Courses with the same credits and seasons. Those that she can take are listed as they open up.
pub data Pool { credits: Int, seasons: List<Season>, open: List<CourseId> = [] }

pub data Outlook {
  slots: List<Slot>,
  courses: List<Prospect>,
  // Each course's credits. A search reads thousands of these at each step, so they're kept out of
  // `courses`, in a table that's small enough to stay in the cache.
  credits: List<Int>,
  // A large catalog has few pools, so these are quicker to go through than its courses.
  pools: List<Pool> = [],   // From the lightest up.
  pool_of: List<Int> = [],  // For each course.
}

pub fn Outlook.new(problem: Problem, term_count: Size) -> Outlook {
  var outlook = with_earliest_terms(problem, term_count)
  outlook.mark_prerequisites()
  outlook.find_kinds(problem)
  outlook.drop_unusable_room()
  outlook.find_pools()
  outlook
}

// The courses that she could take some day.
pub fn within_reach(problem: Problem) -> List<CourseId> {
  count = problem.catalog.courses.size
  outlook = with_earliest_terms(problem, problem.time_enough(count))
  List.filled_by(count, id => id).filter(id => outlook.can_take(id))
}

// The courses that she could take some day, by whether it matters when.
pub data Reach {
  // She can put these off until every year is alike, and still take them all, whatever she does
  // first.
  patient: List<CourseId>,
  // The others depend on a particular term, or are prerequisites of one that does.
  pressing: List<CourseId>,
}

pub fn Reach.new(problem: Problem) -> Reach {
  reachable = within_reach(problem)
  if problem.first_usual_term() == 0 { return Reach { patient: reachable, pressing: [] } }

  var usual = copy problem
  usual.student.dated_limits = []
  usual.student.choices.retain(choice => choice is :avoiding(_))

  // Every plan has her pinned courses, so the others can count on those.
  usual.student.completed.append(problem.student.pins().keys())
  assured = Set.of(within_reach(usual))

  is_reachable = Set.of(reachable)
  var pressing = is_reachable.difference(assured), traced = 0
  while traced < pressing.size {
    prerequisites = problem.catalog.courses[pressing.key_at(traced)].prerequisites.flatten()
    pressing.extend(prerequisites.filter(id => is_reachable.has(id)))
    traced += 1
  }

  Reach { patient: reachable.filter(id => not pressing.has(id)), pressing: pressing.keys() }
}

fn with_earliest_terms(problem: Problem, term_count: Size) -> Outlook {
  slots = List.filled_by(term_count, term => {
    if problem.attends(term) and problem.limit_in(term) is some(limit) {
      Slot { season: problem.season_of(term), room: limit.units }
    } else {
      Slot { season: none, room: 0 }
    }
  })

  limits = problem.highest_limits()
  pins = problem.student.pins()
  completed = Set.of(problem.student.completed)
  courses = List.filled_by(problem.catalog.courses.size, id => {
    course = problem.catalog.courses[id]
    is_barred = problem.student.choices.has(:avoiding(id)) or problem.student.substitute_for.has(id)
    seasons = Set.of(course.offered).filter(season => {
      not is_barred and limits[season] is some(limit) and course.credits <= limit
    })

    Prospect {
      is_completed: completed.has(id),
      seasons: seasons.keys().sorted(),
      pinned_to: pins.get(id),
      needs: course.prerequisites.filter(
        alternatives => not alternatives.any(other => completed.has(other))
      ),
    }
  })

  credits = problem.catalog.courses.map(course => course.credits.units)
  var outlook = Outlook { slots, courses, credits }
  outlook.find_earliest_terms(problem.first_usual_term(), problem.catalog.seasons.size)
  outlook
}

pub fn Outlook.can_take(self, id: CourseId) -> Bool { @courses[id].earliest is not none }

// Whether the term could have the course, leaving aside prerequisites and the other courses.
fn Outlook.suits(self, term: Term, id: CourseId) -> Bool {
  course = @courses[id]
  @slots[term].is_in(course.seasons)
    and @credits[id] <= @slots[term].room
    and (course.pinned_to else term) == term
}

pub fn Outlook.last_chance(self, id: CourseId) -> Term? {
  for term in reverse 0..@slots.size {
    if @suits(term, id) { return term }
  }

  none
}

// The credits of those of the courses that could go in a term.
pub fn Outlook.credits_open_in(self, term: Term, ids: [CourseId]) -> List<Int> {
  ids.filter_map(id => {
    if try @courses[id].earliest <= term and @suits(term, id) { @credits[id] } else { none }
  })
}

fn Outlook.drop_unusable_room(edit self) {
  ids = List.filled_by(@courses.size, id => id)
  for term in 0..@slots.size {
    room = @slots[term].room
    @slots[term].room = Sums(@credits_open_in(term, ids), room).largest_within(room)
  }
}

fn Outlook.find_pools(edit self) {
  var positions = Map<(Int, List<Season>), Int>()
  @pool_of = List.filled(@courses.size, 0)
  ids = List.filled_by(@courses.size, id => id)
  for id in ids.sorted_by(id => (@credits[id], @courses[id].earliest else 0)) {
    credits = @credits[id]
    seasons = @courses[id].seasons
    position = positions.get_or_insert((credits, seasons), @pools.size)
    if position == @pools.size { @pools.push(Pool { credits, seasons }) }
    if @can_take(id) { @pools[position].open.push(id) }
    @pool_of[id] = position
  }
}

// Supposes that she takes every course as soon as it opens up, whatever the load.
fn Outlook.find_earliest_terms(edit self, first_usual_term: Term, terms_per_year: Int) {
  var waiting = List.filled_by(@courses.size, id => id).filter(id => not @courses[id].is_completed)
  var last_opening = -1
  for term in 0..@slots.size {
    if term > max(last_opening, first_usual_term - 1) + terms_per_year { break }
    opened = waiting.filter(id => {
      @suits(term, id)
        and @courses[id].needs.all(alternatives => alternatives.any(other => @can_take(other)))
    })

    for id in opened { @courses[id].cost = @cost_with_prerequisites(id) }
    for id in opened { @courses[id].earliest = term }
    if not opened.is_empty() { last_opening = term }
    waiting.retain(id => not @can_take(id))
  }

  is_possible = @courses.map(course => course.earliest is not none)
  for edit course in @courses {
    for edit alternatives in course.needs { alternatives.retain(id => is_possible[id]) }
  }
}

// Only the costliest prerequisite is added, since the others often have courses in common with it.
fn Outlook.cost_with_prerequisites(self, id: CourseId) -> Int {
  costs = @courses[id].needs.filter_map(alternatives => {
    alternatives.filter(other => @can_take(other)).map(other => @courses[other].cost).min()
  })

  @credits[id] + (costs.max() else 0)
}

fn Outlook.mark_prerequisites(edit self) {
  for id in 0..@courses.size {
    if not @can_take(id) { continue }
    for other in @courses[id].needs.flatten() { @courses[other].is_prerequisite = true }
  }
}

// All that tells one course from another.
data Traits {
  credits: Int,
  seasons: List<Season>,
  needs: List<List<CourseId>>,
  // The requirement and the quota of each place where it counts, and whether it may be shared.
  uses: List<(Int, Int, Bool)> = [],
  // A prerequisite is one of a kind.
  id_if_prerequisite: CourseId? = none,
}

fn Outlook.find_kinds(edit self, problem: Problem) {
  var traits = List.filled_by(@courses.size, id => {
    Traits { credits: @credits[id], seasons: @courses[id].seasons, needs: @courses[id].needs }
  })

  for id, course in @courses {
    if course.is_prerequisite { traits[id].id_if_prerequisite = id }
  }

  for index, requirement in problem.degree.requirements {
    for position, quota in requirement.quotas {
      for id in quota.among {
        traits[id].uses.push((index, position, may_share(problem.catalog.courses[id], requirement)))
      }
    }
  }

  var first_of_kind = Map<Traits, CourseId>()
  for id in 0..traits.size {
    @courses[id].kind = first_of_kind.get_or_insert(traits[id], id)
  }
}
