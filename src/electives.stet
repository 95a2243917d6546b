// Free electives: the courses that she takes only to reach the degree's credit total. Credits are
// in hundredths.
import ./catalog { CourseId }
import ./outlook { Outlook }
import ./selection { Selection }
import ./sums { Sums }
import ./timetable { Slot }

fn is_candidate(outlook: Outlook, selection: Selection, id: CourseId) -> Bool {
  outlook.can_take(id)
    and outlook.credits[id] > 0
    and not selection.is_held[id]
    and not selection.declined_kinds.has(outlook.courses[id].kind)
}

pub fn candidates(outlook: Outlook, selection: Selection) -> List<CourseId> {
  List.filled_by(outlook.courses.size, id => id).filter(id => is_candidate(outlook, selection, id))
}

// The terms, each with the credits of the candidates that might go in it. Of those in one pool, it
// has only as many as a term could hold, so a large catalog takes no longer than a small one.
pub fn slots_with_extras(outlook: Outlook, selection: Selection) -> List<Slot> {
  most_room = outlook.slots.map(slot => slot.room).max() else 0
  var enough = List<CourseId>()
  for pool in outlook.pools {
    if pool.credits == 0 { continue }
    var room = most_room
    for id in pool.open {
      if pool.credits > room { break }
      if not is_candidate(outlook, selection, id) { continue }
      enough.push(id)
      room -= pool.credits
    }
  }

  List.filled_by(outlook.slots.size, term => {
    Slot { ..outlook.slots[term], extras: outlook.credits_open_in(term, enough) }
  })
}

// A quick try at adding `wanted` credits to the terms, without moving any course. It may miss a way
// that exists.
pub fn top_up(
  outlook: Outlook,
  take terms: List<List<CourseId>>,
  ids: [CourseId],
  wanted: Int,
) -> List<List<CourseId>>? {
  var is_passed = outlook.courses.map(course => course.is_completed), left = wanted

  // Courses with few seasons have the fewest chances, and a prerequisite opens up more.
  preferred =
    ids.sorted_by(id => (outlook.courses[id].seasons.size, not outlook.courses[id].is_prerequisite))
  for term, slot in outlook.slots {
    if left <= 0 { break }
    terms.grow_to(term + 1, [])
    var open = preferred.filter(id => {
      course = outlook.courses[id]
      not is_passed[id]
        and slot.is_in(course.seasons)
        and course.needs.all(alternatives => alternatives.any(other => is_passed[other]))
    })

    room = slot.room - terms[term].sum(id => outlook.credits[id])
    for credits in Sums(open.map(id => outlook.credits[id]), room).values_for(left) {
      at = open.find_where(id => outlook.credits[id] == credits)
        else panic("a sum uses each value at most once")
      terms[term].push(open.remove(at))
      left -= credits
    }

    for id in terms[term] { is_passed[id] = true }
  }

  if left <= 0 { terms } else { none }
}

// The candidate to decide on when a top-up fails. A timetable lets every term count on the same
// extras, so it's most often misled by a rare number of credits.
pub fn rarest(outlook: Outlook, ids: [CourseId]) -> CourseId? {
  var counts = Map<Int, Int>()
  for id in ids { counts.increment(outlook.credits[id]) }
  ids.min_by(id => (counts.get(outlook.credits[id]) else 0, outlook.courses[id].cost))
}
