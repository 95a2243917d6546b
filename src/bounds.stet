// The least that a partly made selection still has to add. A search stops early when even this
// doesn't fit. Credits are in hundredths.
//
// Each bound lets a requirement have its shareable courses for nothing. The courses that it still
// needs are then its own, so they can be added up across requirements.
//
// That asks nothing of a requirement like "36 upper-division credits", whose courses are all
// shareable. So a bound may have a lead: one requirement that pays for all of its courses, while
// the others have its candidates for nothing.
import graph { Network }
import ./catalog { CourseId, Season }
import ./outlook { Outlook }
import ./selection { Selection, Shortfall }
import ./timetable { Job }

// It takes at least `count` of the candidates, and at least `credits` from among them.
pub data Demand {
  candidates: List<CourseId> = [],
  tally: List<Int> = [],  // How many of the candidates are in each pool.
  count: Int = 0,
  credits: Int = 0,
}

// The credits of the lightest `count` courses in a tally.
fn lightest_credits(outlook: Outlook, tally: [Int], count: Int) -> List<Int> {
  var credits = List<Int>()
  for at, pool in outlook.pools {
    credits.grow_by(min(tally[at], count - credits.size), pool.credits)
  }

  credits
}

// What's left of a shortfall after it's given the candidates that are free. There may be thousands,
// so they're tallied and not sorted.
fn demand(outlook: Outlook, shortfall: Shortfall, is_free: fn(CourseId) -> Bool) -> Demand {
  var courses = shortfall.courses, credits = shortfall.credits
  var candidates = List<CourseId>(), tally = List.filled(outlook.pools.size, 0)
  candidates.reserve(shortfall.candidates.size)
  for id in shortfall.candidates {
    if is_free(id) {
      courses -= 1
      credits -= outlook.credits[id]
      if courses <= 0 and credits <= 0 { return Demand {} }
    } else {
      candidates.push(id)
      tally[outlook.pool_of[id]] += 1
    }
  }

  var heaviest_count = 0, lacking = credits
  for at, pool in reverse outlook.pools {
    if lacking <= 0 { break }
    used = min(tally[at], lacking.ceil_div(pool.credits))
    heaviest_count += used
    lacking -= used * pool.credits
  }

  count = max(courses, heaviest_count)
  credits = max(credits, lightest_credits(outlook, tally, count).sum())
  Demand { candidates, tally, count, credits }
}

// For each requirement, a demand for each of its shortfalls.
pub type Demands = List<List<Demand>>

// What each requirement's quotas need in courses of its own, held or new.
fn demands_for_own(outlook: Outlook, selection: Selection) -> Demands {
  selection.requirements.map(progress => {
    progress.shortfalls.map(shortfall => demand(outlook, shortfall, id => progress.shareable[id]))
  })
}

// What each requirement's quotas need in new courses, even if it gets every held one that it wants.
// The selection has to be settled.
pub fn demands_for_new(outlook: Outlook, selection: Selection, lead: Int? = none) -> Demands {
  var is_free = copy selection.is_held
  if lead is some(requirement) {
    for shortfall in selection.requirements[requirement].shortfalls {
      for id in shortfall.candidates { is_free[id] = true }
    }
  }

  List.filled_by(selection.requirements.size, requirement => {
    progress = selection.requirements[requirement]
    progress.shortfalls.map(shortfall => if requirement == lead {
      demand(outlook, shortfall, id => selection.is_held[id])
    } else {
      demand(outlook, shortfall, id => is_free[id] or progress.shareable[id])
    })
  })
}

// Placeholders for the courses that have yet to be chosen. Each is as easy to fit as any course
// that could take its place.
pub fn stand_ins(outlook: Outlook, for_new: Demands) -> List<Job> {
  var jobs = List<Job>()
  for demands in for_new {
    largest = demands.max_by(each_demand => each_demand.count) else continue
    if largest.count == 0 { continue }

    var earliest = outlook.slots.size
    for id in largest.candidates {
      earliest = min(earliest, outlook.courses[id].earliest else panic("she can take a candidate"))
      if earliest == 0 { break }
    }

    var seasons = List<Season>()
    for at, pool in outlook.pools {
      if largest.tally[at] == 0 { continue }
      for season in pool.seasons { seasons.push_unique(season) }
    }

    for credits in lightest_credits(outlook, largest.tally, largest.count) {
      jobs.push(Job { credits, seasons, earliest, after: [] })
    }
  }

  jobs
}

// A lower bound on the credits that have yet to be chosen, or none if the requirements have too few
// courses between them. The selection has to be settled.
pub fn credits_to_come(outlook: Outlook, selection: Selection, for_new: Demands) -> Int? {
  own = demands_for_own(outlook, selection)
  by_courses = try cheapest_matching(outlook, selection, own)
  by_credits = max(credits_demanded(for_new), credits_unfunded(outlook, selection, own))
  max(by_courses, by_credits)
}

// The credits that the requirements would still lack, even if each held course could be split
// between them. Its credits flow from the source, through it and the requirements, to the sink.
fn credits_unfunded(outlook: Outlook, selection: Selection, own: Demands) -> Int {
  source = selection.requirements.size
  sink = source + 1
  var pipes = Map<(Int, Int), u32>(), nodes = Map<CourseId, Int>(), wanted = 0
  for requirement, demands in own {
    largest = demands.max_by(each_demand => each_demand.credits) else continue

    // A pipe's capacity is a u32. Asking for less only lowers the bound.
    credits = min(largest.credits, u32.max_value())
    wanted += credits
    pipes[(requirement, sink)] = u32(credits)
    for id in largest.candidates.filter(id => selection.is_held[id]) {
      node = nodes.get_or_insert(id, sink + 1 + nodes.size)
      pipes[(source, node)] = u32(outlook.credits[id])
      pipes[(node, requirement)] = u32(outlook.credits[id])
    }
  }

  network =
    Network.from_edges(sink + 1 + nodes.size, pipes.keys()) else panic("each pipe joins two nodes")
  wanted - network.max_flow(source, sink, pipes.values()).total
}

fn credits_demanded(for_new: Demands) -> Int {
  for_new.sum(demands => { demands.map(each_demand => each_demand.credits).max() else 0 })
}

// A requirement, and what's needed in new courses and credits when it's the lead.
pub data Lead { requirement: Int, for_new: Demands, credits: Int }

// A smaller requirement is better left to the search, which learns from its dead ends to decide it
// first. As the lead, it would cut those short.
const min_lead_courses = 3

// The lead that gives the highest bound, if that's above the one that's known. The selection has to
// be settled.
pub fn best_lead(outlook: Outlook, selection: Selection, known_credits: Int) -> Lead? {
  var best: Lead? = none
  for requirement, progress in selection.requirements {
    is_worth_trying = progress.shortfalls.any(shortfall => {
      shortfall.candidates.any(id => progress.shareable[id])
        and progress.counted.size + demand(outlook, shortfall, _ => false).count >= min_lead_courses
    })

    if not is_worth_trying { continue }
    for_new = demands_for_new(outlook, selection, requirement)
    credits = credits_demanded(for_new)
    if credits > (best?.credits else known_credits) {
      best = Lead { requirement, for_new, credits }
    }
  }

  best
}

// Courses in the seats that the unmet requirements have to fill.
type Seating {
  seat_counts: List<Int> = [],
  seated: List<List<CourseId>> = [],
  welcomes: List<List<Bool>> = [],  // For each requirement, whether it has a seat for each course.
}

// The fewest new credits that give each requirement enough courses of its own. Seating the
// cheapest first is exact, since a seated course may move but never loses its seat.
fn cheapest_matching(outlook: Outlook, selection: Selection, own: Demands) -> Int? {
  var seating = Seating {}, is_wanted = List.filled(outlook.courses.size, false)
  var wanted = List<CourseId>()
  seat_total = own.sum(demands => demands.map(each_demand => each_demand.count).max() else 0)
  for demands in own {
    largest = demands.max_by(each_demand => each_demand.count) else continue
    if largest.count == 0 { continue }

    // With a lighter candidate for every seat that there is, it has no use for a heavier one.
    var pool_count = 0, lighter = 0
    while lighter < seat_total and pool_count < largest.tally.size {
      lighter += largest.tally[pool_count]
      pool_count += 1
    }

    var welcome = List.filled(outlook.courses.size, false)
    for id in largest.candidates {
      if outlook.pool_of[id] >= pool_count and not selection.is_held[id] { continue }
      welcome[id] = true
      if not is_wanted[id] { wanted.push(id) }
      is_wanted[id] = true
    }

    seating.seat_counts.push(largest.count)
    seating.seated.push([])
    seating.welcomes.push(welcome)
  }

  wanted.sort_by_int(id => if selection.is_held[id] { -1 } else { outlook.pool_of[id] })

  var empty_seats = seating.seat_counts.sum(), total = 0
  var was_tried = List.filled(selection.requirements.size, false)
  for id in wanted {
    if empty_seats == 0 { break }
    if not seating.seat(id, edit was_tried) { continue }
    was_tried.fill(false)
    empty_seats -= 1
    if not selection.is_held[id] { total += outlook.credits[id] }
  }

  if empty_seats == 0 { total } else { none }
}

// Finds the course a seat, moving others to different requirements if it has to.
fn Seating.seat(edit self, id: CourseId, edit was_tried: [Bool]) -> Bool {
  for requirement in 0..@seat_counts.size {
    if was_tried[requirement] or not @welcomes[requirement][id] { continue }
    was_tried[requirement] = true
    if @seated[requirement].size < @seat_counts[requirement] {
      @seated[requirement].push(id)
      return true
    }

    for position in 0..@seated[requirement].size {
      if not @seat(@seated[requirement][position], edit was_tried) { continue }
      @seated[requirement][position] = id
      return true
    }
  }

  false
}
