// Finds a plan that fits in a number of terms, or shows that there's none. Credits are in
// hundredths.
//
// It decides one course at a time, and after each it checks that the courses so far still fit in a
// timetable, along with stand-ins for the rest.
import ./bounds
import ./catalog { CourseId, CreditTotal }
import ./effort { Effort }
import ./electives
import ./outlook { Outlook }
import ./plan { Plan }
import ./problem { Problem, Term }
import ./selection { Selection, Shortfall, Step }
import ./timetable { Job }

pub data Goal {
  term_count: Size,
  by_old_credits: List<Int> = [],    // The requirements that completed courses have to meet alone.
  max_credits: CreditTotal? = none,  // In all the planned courses.
  // For each requirement, the only courses that may count toward it.
  only_counting: List<List<CourseId>>? = none,
}

// What a search for the goal gets of the effort that she asked for. It repeats the shares in
// effort.stet on purpose, since those are what it checks.
pub spec fn allowance(goal: Goal, asked: Effort) -> Effort {
  if goal.only_counting is not none { return asked / 20 }
  if goal.max_credits is none { asked } else { asked / 4 }
}

pub type Outcome = found(Plan) | impossible | gave_up

// A dead end here takes about as long as this many in a timetable.
const dead_end_effort: Effort = 50

// Something that a selection has yet to decide.
type Gap = quota(requirement: Int, quota: Int) | prerequisite(course: CourseId) | total

// A timetable's answer, and the effort that it took.
data Arranged { terms: List<Term>?, cost: Effort }

// Only recent ones come up again, and a long search mustn't fill her memory.
const max_arranged = 1000

type Search {
  outlook: Outlook,
  min_credits: Int,  // What she lacks of the degree's total.
  max_credits: Int,
  effort: Effort,
  // How many dead ends each gap has led to. Deciding the troublesome ones first saves finding the
  // same trouble again under each way of deciding the others.
  blame: Map<Gap, Int> = Map(),
  // Courses that are tried in turn often differ in nothing that a timetable sees.
  arranged: Map<List<Job>, Arranged> = Map(),
}

pub fn find_plan(problem: Problem, goal: Goal, effort: Effort) -> Outcome {
  claim if result is :found(plan) {
    plan.is_valid(problem) and plan.terms.size <= goal.term_count
  }

  attempt(problem, goal, effort).outcome
}

// A search's outcome, and the effort that it took.
pub data Attempt { outcome: Outcome, cost: Effort }

pub fn attempt(problem: Problem, goal: Goal, effort: Effort) -> Attempt {
  claim if result.outcome is :found(plan) {
    plan.is_valid(problem) and plan.terms.size <= goal.term_count
  }

  // It takes about this much to get started.
  setup = Effort(problem.catalog.courses.size) + dead_end_effort
  outlook = Outlook(problem, goal.term_count)
  var start = Selection(problem, outlook)
  if not start.chosen.all((id, _) => outlook.can_take(id)) {
    return Attempt { outcome: :impossible, cost: setup }
  }

  for requirement in goal.by_old_credits {
    start.requirements[requirement].drop_candidates(id => not outlook.courses[id].is_completed)
  }

  for requirement, allowed in goal.only_counting else [] {
    start.requirements[requirement].drop_candidates(id => not allowed.has(id))
  }

  min_credits = (problem.degree.total_credits - problem.earned_credits()).units
  room = outlook.slots.sum(slot => slot.room)
  max_credits = if goal.max_credits is some(limit) { min(limit.units, room) } else { room }
  var search = Search { outlook, min_credits, max_credits, effort }
  found = search.complete(start) catch _ {
    return Attempt { outcome: :gave_up, cost: setup + effort }
  }

  cost = setup + effort - search.effort
  plan = found else return Attempt { outcome: :impossible, cost }
  if not plan.is_valid(problem) or plan.terms.size > goal.term_count {
    panic("the search made a plan that breaks a rule")
  }

  Attempt { outcome: :found(plan), cost }
}

fn Search.complete(edit self, take selection: Selection) -> Plan? {
  loop {
    if not selection.settle(@outlook) { return none }
    terms = try @try_timetable(selection)
    (gap, step) = @next_step(selection) else match @pad_with_electives(selection, terms) {
      :done(plan) => return plan
      :hopeless => return none
      :decide(id) => (Gap.total, Step.elect(id))
    }

    var next = copy selection
    next.apply(@outlook, step)
    if @complete(next) is some(plan) { return plan }

    @effort.spend(dead_end_effort)
    @blame.increment(gap)
    selection.rule_out(@outlook, step)
  }
}

// Returns terms for the chosen courses, in their order, or none if the selection is hopeless.
fn Search.try_timetable(edit self, selection: Selection) -> List<Term>? {
  for_new = bounds.demands_for_new(@outlook, selection)
  to_come = try bounds.credits_to_come(@outlook, selection, for_new)
  if max(selection.credits + to_come, @min_credits) > @max_credits { return none }

  // These tests are slow in a large catalog, so they wait until the search has met trouble.
  if not @blame.is_empty() {
    if bounds.best_lead(@outlook, selection, to_come) is some(lead) {
      if selection.credits + lead.credits > @max_credits { return none }
      _ = try @arrange_with_stand_ins(selection, lead.for_new)
    }

    if selection.credits < @min_credits { _ = try @leave_room_for_electives(selection) }
  }

  @arrange_with_stand_ins(selection, for_new)
}

fn Search.arrange_with_stand_ins(
  edit self,
  selection: Selection,
  for_new: bounds.Demands,
) -> List<Term>? {
  jobs = jobs_of(@outlook, selection) + bounds.stand_ins(@outlook, for_new)
  if @arranged.get(jobs) is some(known) {
    // It's charged as if it were worked out again, so that what happens to be remembered changes
    // only how long a search takes, and never where it gives up.
    @effort.spend(known.cost)
    return known.terms
  }

  before = @effort
  terms = timetable.arrange(jobs, @outlook.slots, 0, edit @effort)
  if @arranged.size == max_arranged { @arranged.clear() }
  @arranged[jobs] = Arranged { terms, cost: before - @effort }
  terms
}

// Returns terms for the chosen courses whose gaps free electives might fill to the total.
fn Search.leave_room_for_electives(edit self, selection: Selection) -> List<Term>? {
  slots = electives.slots_with_extras(@outlook, selection)
  timetable.arrange(jobs_of(@outlook, selection), slots, @min_credits, edit @effort)
}

// What comes of adding free electives.
type Padded = done(Plan) | hopeless | decide(elective: CourseId)

// Adds free electives to a selection that meets every requirement, if it needs any.
fn Search.pad_with_electives(edit self, selection: Selection, terms: [Term]) -> Padded {
  counted = selection.requirements.map(progress => progress.counted)
  wanted = @min_credits - selection.credits
  if wanted <= 0 {
    return :done(Plan { terms: by_term(selection, terms), counted })
  }

  candidates = electives.candidates(@outlook, selection)
  if candidates.sum(id => @outlook.credits[id]) < wanted { return :hopeless }

  roomy = @leave_room_for_electives(selection) else return :hopeless
  if electives.top_up(@outlook, by_term(selection, roomy), candidates, wanted) is some(filled) {
    credits = filled.flatten().sum(id => @outlook.credits[id])
    if credits <= @max_credits { return :done(Plan { terms: filled, counted }) }
  }

  :decide(electives.rarest(@outlook, candidates) else panic("the candidates have enough credits"))
}

fn jobs_of(outlook: Outlook, selection: Selection) -> List<Job> {
  var positions = List.filled(outlook.courses.size, -1)
  for position, id in selection.chosen.keys() { positions[id] = position }
  selection.chosen.map((id, prerequisites) => {
    course = outlook.courses[id]
    Job {
      credits: outlook.credits[id],
      seasons: course.seasons,
      earliest: course.earliest else panic("only a course that she can take is chosen"),
      after: prerequisites.map(other => positions[other]),
      latest: outlook.last_chance(id),
    }
  })
}

fn by_term(selection: Selection, terms: [Term]) -> List<List<CourseId>> {
  var courses = List<List<CourseId>>()
  for position, id in selection.chosen.keys() {
    courses.grow_to(terms[position] + 1, [])
    courses[terms[position]].push(id)
  }

  courses
}

// Picks the gap with the fewest candidates for its blame, and the most promising step for it.
// Returns none if every requirement and prerequisite is met.
fn Search.next_step(self, selection: Selection) -> (Gap, Step)? {
  needs = selection.open_needs
  var options = List.filled_by(needs.size, at => {
    (Gap.prerequisite(needs[at].course), at, needs[at].candidates.size)
  })

  for requirement, progress in selection.requirements {
    for at, shortfall in progress.shortfalls {
      options.push((:quota(requirement, shortfall.quota), at, shortfall.candidates.size))
    }
  }

  (gap, at, _) =
    try options.min_by(((gap, _, count)) => F64(count) / F64(1 + (@blame.get(gap) else 0)))
  if gap is :quota(requirement, _) {
    shortfall = selection.requirements[requirement].shortfalls[at]
    return (gap, :count(requirement, @best_candidate(selection, requirement, shortfall)))
  }

  id = needs[at].candidates.min_by(
    id => (@price(selection, id), @outlook.courses[id].earliest else 0)
  ) else panic("a settled need has candidates")
  (gap, :prepare(at, id))
}

// An estimate of the new credits that it takes to hold a course.
fn Search.price(self, selection: Selection, id: CourseId) -> Int {
  if selection.is_held[id] { return 0 }
  @outlook.credits[id] + @outlook.courses[id].needs.sum(alternatives => {
    alternatives
        .map(other => if selection.is_held[other] { 0 } else { @outlook.courses[other].cost })
        .min()
      else panic("a course that she can take has a way to meet each prerequisite")
  })
}

fn Search.best_candidate(
  self,
  selection: Selection,
  requirement: Int,
  shortfall: Shortfall,
) -> CourseId {
  suitors = selection.suitor_counts(_ => true)
  shareable = selection.requirements[requirement].shareable

  // The bounds count on the lightest candidates. So where there has been trouble, those are tried
  // first, since ruling them out may show that none of the rest will do.
  is_troublesome = @blame.has(:quota(requirement, shortfall.quota))
  shortfall.candidates.min_by(id => {
    course = @outlook.courses[id]
    credits = @outlook.credits[id]

    // The credits that the quota asks for have to be taken anyway.
    waste = @price(selection, id) - min(credits, max(shortfall.credits, 0))
    competition = if shareable[id] { -suitors[id] } else { suitors[id] }
    weight = if is_troublesome { credits } else { 0 }
    (
      not selection.is_held[id],
      weight,
      waste,
      competition,
      course.earliest else -1,
      -course.seasons.size,
    )
  }) else panic("a settled shortfall has candidates")
}
