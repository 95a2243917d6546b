// Spreads a fixed set of courses over a fixed number of terms, or shows that they don't fit.
// Credits are in hundredths.
import graph { Graph }
import ./catalog { Season }
import ./effort { Effort }
import ./problem { Term }
import ./sums { Sums }

// A course that needs a term.
pub data Job {
  credits: Int,
  seasons: List<Season>,
  earliest: Term,
  after: List<Int>,  // The positions of the jobs that have to come in earlier terms.
  latest: Term? = none,
}

pub data Slot {
  season: Season?,  // This is none if she sits the term out.
  room: Int,
  extras: List<Int> = [],  // The credits of other courses that could use what the jobs leave.
}

pub fn Slot.is_in(self, seasons: [Season]) -> Bool {
  @season is some(season) and seasons.has(season)
}

type Timetable {
  jobs: [Job],
  slots: List<Slot>,
  top_ups: List<Sums>,  // What each term's extras can add up to.
  prerequisites_first: List<Int>,
  urgent_first: List<Int>,
  deadlines: List<Term>,
  is_prerequisite: List<Bool>,
  terms: List<Term?>,
  // The terms from which there's no way on, each with the jobs that were placed before it and the
  // room that could still go to waste.
  dead_ends: Set<(Term, List<Bool>, Int)> = Set(),
}

// Returns each job's term. Jobs go as early as they can, and the urgent ones first, which leaves
// the most time to make up for a failure. With the best of each term's extras, the terms have to
// hold at least `min_credits`.
pub fn arrange(jobs: [Job], slots: [Slot], min_credits: Int, edit effort: Effort) -> List<Term>? {
  var timetable = try Timetable(jobs, slots)
  spare = timetable.slots.sum(slot => slot.room) - min_credits
  if not timetable.complete_from(0, spare, edit effort) { return none }
  timetable.terms.map(term => term else panic("a complete timetable places every job"))
}

// Returns none if a chain of prerequisites is circular, or too long for the terms.
fn Timetable.new(jobs: [Job], slots: [Slot]) -> Timetable? {
  order = Graph.of_lists(jobs.map(job => job.after)).reverse_toposort() catch _ { return none }
  prerequisites_first = order.map(index => Int(index))

  var deadlines = jobs.map(job => job.latest else (slots.size - 1))
  var is_prerequisite = List.filled(jobs.size, false)
  for _, index in reverse prerequisites_first {
    job = jobs[index]
    deadline = try slots[..deadlines[index] + 1].find_last_where(slot => slot.is_in(job.seasons))
    deadlines[index] = deadline
    for earlier in job.after {
      deadlines[earlier] = min(deadlines[earlier], deadline - 1)
      is_prerequisite[earlier] = true
    }
  }

  urgent_first = List.filled_by(jobs.size, index => index).sorted_by(index => {
    (deadlines[index], not is_prerequisite[index], jobs[index].seasons.size, -jobs[index].credits)
  })

  // A limit of 16 credits is worth only 15 if every course has 3.
  usable = List.filled_by(slots.size, term => {
    slot = slots[term]
    possible = urgent_first.filter(index => {
      jobs[index].earliest <= term <= deadlines[index] and slot.is_in(jobs[index].seasons)
    })

    sums = Sums(possible.map(index => jobs[index].credits) + slot.extras, slot.room)
    Slot { season: slot.season, room: sums.largest_within(slot.room) }
  })

  terms = List<Term?>.filled(jobs.size, none)
  Timetable {
    jobs,
    slots: usable,
    top_ups: slots.map(slot => Sums(slot.extras, slot.room)),
    prerequisites_first,
    urgent_first,
    deadlines,
    is_prerequisite,
    terms,
  }
}

// The part of a term's leftover room that no extras can use.
fn Timetable.waste(self, term: Term, room: Int) -> Int {
  room - @top_ups[term].largest_within(room)
}

// Places the remaining jobs in this term and later ones, wasting at most `spare` of their room. If
// it can't, it leaves them unplaced.
fn Timetable.complete_from(edit self, term: Term, spare: Int, edit effort: Effort) -> Bool {
  is_placed = @terms.map(placed => placed is not none)
  if is_placed.all(placed => placed) {
    var waste = 0
    for later in term..@slots.size { waste += @waste(later, @slots[later].room) }
    return waste <= spare
  }

  if spare < 0 or @dead_ends.has((term, is_placed, spare)) { return false }
  if @earliest_terms(term) is some(earliest) and @has_room(earliest) {
    ready = @urgent_first.filter(index => not is_placed[index] and earliest[index] == term)
    if @pack(Packing { term, ready, spare }, 0, @slots[term].room, edit effort) { return true }
  }

  @dead_ends.add((term, is_placed, spare))
  false
}

// The term that's being filled, and the jobs that could go in it.
data Packing { term: Term, ready: [Int], spare: Int }

// Tries each way to fill the rest of a term from `ready[from..]`.
fn Timetable.pack(edit self, packing: Packing, from: Int, room: Int, edit effort: Effort) -> Bool {
  Packing { term, ready, spare } = packing
  for at in from..ready.size {
    index = ready[at]
    credits = @jobs[index].credits
    if credits <= room and not ready[..at].any(other => @is_better_now(other, index)) {
      @terms[index] = term
      if @pack(packing, at + 1, room - credits, edit effort) { return true }
      @terms[index] = none
      effort.spend(1)
    }

    if @deadlines[index] == term { return false }
  }

  // It never helps to put off a job that would fit in wasted room.
  waste = @waste(term, room)
  if ready.any(index => @terms[index] is none and @jobs[index].credits <= waste) { return false }
  @complete_from(term + 1, spare - waste, edit effort)
}

// Whether `skipped` was left out of this term, though `index` could always swap terms with it. Its
// deadline is no later, since it comes first among the urgent.
fn Timetable.is_better_now(self, skipped: Int, index: Int) -> Bool {
  @terms[skipped] is none
    and not @is_prerequisite[index]
    and @jobs[skipped].credits == @jobs[index].credits
    and @jobs[skipped].seasons.all(season => @jobs[index].seasons.has(season))
}

// The first term from `now` that each unplaced job could have, or none if one would be too late.
fn Timetable.earliest_terms(self, now: Term) -> List<Term>? {
  var earliest = List.filled(@jobs.size, now)
  for index in @prerequisites_first {
    if @terms[index] is not none { continue }
    job = @jobs[index]
    var term = max(now, job.earliest)
    for earlier in job.after {
      if @terms[earlier] is none { term = max(term, earliest[earlier] + 1) }
    }

    if term > @deadlines[index] { return none }
    while not @slots[term].is_in(job.seasons) { term += 1 }
    earliest[index] = term
  }

  earliest
}

// Returns false only if the unplaced jobs can't fit. It looks at them all, and then at those that
// are tied to each season.
fn Timetable.has_room(self, earliest: [Term]) -> Bool {
  waiting = @urgent_first.filter(index => @terms[index] is none)
  if not @has_room_for(waiting, earliest, @slots.map(slot => slot.room)) { return false }

  tied = waiting.filter(index => @jobs[index].seasons.size == 1)
  tied.group_by(index => @jobs[index].seasons[0]).all((season, group) => {
    @has_room_for(group, earliest, @slots.map(slot => if slot.season == season {
      slot.room
    } else {
      0
    }))
  })
}

// Counts credits, and then whole courses, since 15 credits hold only three courses of 4.
fn Timetable.has_room_for(self, group: [Int], earliest: [Term], rooms: [Int]) -> Bool {
  if not @can_pour(group, earliest, rooms, 1) { return false }
  sizes = Set.of(group.map(index => @jobs[index].credits))
  sizes.all(size => size == 0 or @can_pour(group, earliest, rooms, size))
}

// Whether the jobs would fit if each could be split between terms, in pieces of `unit` credits, and
// what's left over cost nothing. They have to be in order of their deadlines.
fn Timetable.can_pour(self, group: [Int], earliest: [Term], rooms: [Int], unit: Int) -> Bool {
  var free = rooms.map(room => room / unit)
  for index in group {
    var left = @jobs[index].credits / unit, term = earliest[index]
    while left > 0 {
      if term > @deadlines[index] { return false }
      poured = min(left, free[term])
      free[term] -= poured
      left -= poured
      term += 1
    }
  }

  true
}
