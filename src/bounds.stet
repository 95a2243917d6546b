// The least that a partly made selection still has to add. A search stops early when even this
// doesn't fit. Credits are in hundredths.
//
// Each bound lets a requirement have its shareable courses for nothing. The courses that it still
// needs are then its own, so they can be added up across requirements.
//
// That asks nothing of a requirement like "36 upper-division credits", whose courses are all
// shareable. So a bound may have a lead: one requirement that pays for all of its courses, while
// the others have its candidates for nothing.
import graph { Network }
import ./catalog { CourseId, Season }
import ./outlook { Outlook }
import ./selection { Selection, Shortfall }
import ./timetable { Job }

// It takes at least `count` of the candidates, and at least `credits` from among them.
data Demand { candidates: List<CourseId>, count: Int, credits: Int }

// What's left of a shortfall after it's given the candidates that are free.
fn demand(outlook: Outlook, shortfall: Shortfall, is_free: fn(CourseId) -> Bool) -> Demand {
  free = shortfall.candidates.filter(id => is_free(id))
  candidates = shortfall.candidates.filter(id => not is_free(id))
  credits = shortfall.credits - free.sum(id => outlook.courses[id].credits)

  rising = candidates.map(id => outlook.courses[id].credits).sorted()
  var count = max(shortfall.courses - free.size, 0)
  while rising[rising.size - count..].sum() < credits { count += 1 }
  Demand { candidates, count, credits: max(credits, rising[..count].sum()) }
}

// What each requirement's quotas need in new courses, even if it gets every held one that it wants.
fn demands_for_new(outlook: Outlook, selection: Selection, lead: Int?) -> List<List<Demand>> {
  var is_free = copy selection.is_held
  if lead is some(requirement) {
    for shortfall in selection.requirements[requirement].shortfalls {
      for id in shortfall.candidates { is_free[id] = true }
    }
  }

  List.filled_by(selection.requirements.size, requirement => {
    progress = selection.requirements[requirement]
    progress.shortfalls.map(shortfall => if requirement == lead {
      demand(outlook, shortfall, id => selection.is_held[id])
    } else {
      demand(outlook, shortfall, id => is_free[id] or progress.shareable[id])
    })
  })
}

// Placeholders for the courses that have yet to be chosen. Each is as easy to fit as any course
// that could take its place. The selection has to be settled.
pub fn stand_ins(outlook: Outlook, selection: Selection, lead: Int? = none) -> List<Job> {
  var jobs = List<Job>()
  for demands in demands_for_new(outlook, selection, lead) {
    largest = demands.max_by(each_demand => each_demand.count) else continue
    earliest = largest.candidates.filter_map(id => outlook.courses[id].earliest).min() else continue

    var seasons = List<Season>()
    for id in largest.candidates {
      for season in outlook.courses[id].seasons { seasons.push_unique(season) }
    }

    rising = largest.candidates.map(id => outlook.courses[id].credits).sorted()
    for credits in rising[..largest.count] {
      jobs.push(Job { credits, seasons, earliest, after: [] })
    }
  }

  jobs
}

// A lower bound on the credits that have yet to be chosen, or none if the requirements have too few
// courses between them. The selection has to be settled.
pub fn credits_to_come(outlook: Outlook, selection: Selection) -> Int? {
  by_courses = try cheapest_matching(outlook, selection)
  by_credits = max(credits_demanded(outlook, selection, none), credits_unfunded(outlook, selection))
  max(by_courses, by_credits)
}

// The credits that the requirements would still lack, even if each held course could be split
// between them. Its credits flow from the source, through it and the requirements, to the sink.
fn credits_unfunded(outlook: Outlook, selection: Selection) -> Int {
  source = selection.requirements.size
  sink = source + 1
  var pipes = Map<(Int, Int), u32>(), nodes = Map<CourseId, Int>(), wanted = 0
  for requirement, progress in selection.requirements {
    demands =
      progress.shortfalls.map(shortfall => demand(outlook, shortfall, id => progress.shareable[id]))
    largest = demands.max_by(each_demand => each_demand.credits) else continue

    // A pipe's capacity is a u32. Asking for less only lowers the bound.
    credits = min(largest.credits, u32.max_value())
    wanted += credits
    pipes[(requirement, sink)] = u32(credits)
    for id in largest.candidates.filter(id => selection.is_held[id]) {
      node = nodes.get_or_insert(id, sink + 1 + nodes.size)
      pipes[(source, node)] = u32(outlook.courses[id].credits)
      pipes[(node, requirement)] = u32(outlook.courses[id].credits)
    }
  }

  network =
    Network.from_edges(sink + 1 + nodes.size, pipes.keys()) else panic("each pipe joins two nodes")
  wanted - network.max_flow(source, sink, pipes.values()).total
}

fn credits_demanded(outlook: Outlook, selection: Selection, lead: Int?) -> Int {
  demands_for_new(outlook, selection, lead)
    .sum(demands => { demands.map(each_demand => each_demand.credits).max() else 0 })
}

// A requirement, and the bound on the credits to come when it's the lead.
pub data Lead { requirement: Int, credits: Int }

// A smaller requirement is better left to the search, which learns from its dead ends to decide it
// first. As the lead, it would cut those short.
const min_lead_courses = 3

// The lead that gives the highest bound, if that's above the one that's known. The selection has to
// be settled.
pub fn best_lead(outlook: Outlook, selection: Selection, known_credits: Int) -> Lead? {
  var best: Lead? = none
  for requirement, progress in selection.requirements {
    is_worth_trying = progress.shortfalls.any(shortfall => {
      shortfall.candidates.any(id => progress.shareable[id])
        and progress.counted.size + demand(outlook, shortfall, _ => false).count >= min_lead_courses
    })

    if not is_worth_trying { continue }
    credits = credits_demanded(outlook, selection, requirement)
    if credits > (best?.credits else known_credits) { best = Lead { requirement, credits } }
  }

  best
}

// Courses in the seats that the requirements have to fill.
type Seating {
  seat_counts: List<Int>,
  seated: List<List<CourseId>>,
  suitors: List<List<Int>>,  // For each course, the requirements that have a seat for it.
}

// The fewest new credits that give each requirement enough courses of its own. Seating the
// cheapest first is exact, since a seated course may move but never loses its seat.
fn cheapest_matching(outlook: Outlook, selection: Selection) -> Int? {
  var seating = Seating {
    seat_counts: List.filled(selection.requirements.size, 0),
    seated: List.filled(selection.requirements.size, List<CourseId>()),
    suitors: List.filled(outlook.courses.size, List<Int>()),
  }

  var wanted = List<CourseId>()
  for requirement, progress in selection.requirements {
    demands =
      progress.shortfalls.map(shortfall => demand(outlook, shortfall, id => progress.shareable[id]))
    largest = demands.max_by(each_demand => each_demand.count) else continue
    seating.seat_counts[requirement] = largest.count
    for id in largest.candidates {
      if seating.suitors[id].is_empty() { wanted.push(id) }
      seating.suitors[id].push(requirement)
    }
  }

  prices = List.filled_by(outlook.courses.size, id => {
    if selection.is_held[id] { 0 } else { outlook.courses[id].credits }
  })

  wanted.sort_by_int(id => prices[id])

  var empty_seats = seating.seat_counts.sum(), total = 0
  var was_tried = List.filled(selection.requirements.size, false)
  for id in wanted {
    if not seating.seat(id, edit was_tried) { continue }
    was_tried.fill(false)
    empty_seats -= 1
    total += prices[id]
  }

  if empty_seats == 0 { total } else { none }
}

// Finds the course a seat, moving others to different requirements if it has to.
fn Seating.seat(edit self, id: CourseId, edit was_tried: [Bool]) -> Bool {
  for at in 0..@suitors[id].size {
    requirement = @suitors[id][at]
    if was_tried[requirement] { continue }
    was_tried[requirement] = true
    if @seated[requirement].size < @seat_counts[requirement] {
      @seated[requirement].push(id)
      return true
    }

    for position in 0..@seated[requirement].size {
      if not @seat(@seated[requirement][position], edit was_tried) { continue }
      @seated[requirement][position] = id
      return true
    }
  }

  false
}
