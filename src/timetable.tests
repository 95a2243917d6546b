import random
import ./effort { GaveUp }

fn job(credits: Int, after: [Int] = [], seasons: [Season] = [0, 1]) -> Job {
  Job { credits, seasons: seasons.list(), earliest: 0, after: after.list() }
}

fn slots_of(rooms: [Int]) -> List<Slot> {
  List.filled_by(rooms.size, term => Slot { season: term % 2, room: rooms[term] })
}

fn arranged(jobs: [Job], rooms: [Int], dead_ends: Effort = 100_000) -> List<Term>? {
  var effort = dead_ends
  arrange(jobs, slots_of(rooms), 0, edit effort)
}

test "a chain starts first, and waits for its season" {
  expect arranged([job(3), job(3), job(3, [1], [0])], [3, 3, 3]) == [1, 0, 2]
  expect arranged([job(3), job(3, [0], [0])], [9, 9]) is none
  expect arranged([job(3, [1]), job(3, [0])], [9, 9, 9]) is none
}

test "finds a packing that taking the largest first would miss, or gives up" {
  jobs = [job(5), job(4), job(3), job(3), job(3), job(2)]
  expect arranged(jobs, [10, 10]) == [0, 1, 0, 1, 1, 0]
  expect arranged(jobs, [10, 10], dead_ends: 0) fails GaveUp {}
}

test "sees at once that whole courses don't fit" {
  expect arranged(List.filled(25, job(4)) + [job(3)], List.filled(8, 15), dead_ends: 0) is none
}

test "leaves gaps that the extras can fill" {
  slots = slots_of([7, 7]).map(slot => Slot { ..slot, extras: [4] })
  var effort = Effort(100)
  expect arrange([job(3), job(3)], slots, 10, edit effort) == [0, 0]
  expect arrange([job(3), job(3)], slots, 14, edit effort) == [0, 1]
  expect arrange([job(3), job(3)], slots, 15, edit effort) is none
}

fn is_allowed(jobs: [Job], rooms: [Int], terms: [Term]) -> Bool {
  var loads = List.filled(rooms.size, 0)
  for index, term in terms {
    placed = jobs[index]
    loads[term] += placed.credits
    if loads[term] > rooms[term] or term < placed.earliest { return false }
    if not placed.seasons.has(term % 2) or placed.after.any(other => terms[other] >= term) {
      return false
    }
  }

  true
}

fn any_way_on(jobs: [Job], rooms: [Int], terms: [Term]) -> Bool {
  if not is_allowed(jobs, rooms, terms) { return false }
  if terms.size == jobs.size { return true }
  List.filled_by(rooms.size, term => term).any(term => any_way_on(jobs, rooms, terms + [term]))
}

fn random_jobs(edit rng: random.Rng) -> List<Job> {
  List.filled_by(rng.below(9), index => {
    seasons: List<Season> = if rng.chance(0.6) { [0, 1] } else { [rng.below(2)] }
    after = List.filled_by(index, other => other).filter(_ => rng.chance(0.12))
    Job { credits: rng.below(5), seasons, earliest: rng.below(5) / 4, after }
  })
}

test "agrees with trying every term for every job" {
  for seed in 0..3000 {
    var rng = random.new(seed)
    jobs = random_jobs(edit rng)
    rooms = List.filled_by(rng.below(5), _ => 3 + rng.below(5))
    match arranged(jobs, rooms) {
      some(terms) => expect terms.size == jobs.size and is_allowed(jobs, rooms, terms)
      none => expect not any_way_on(jobs, rooms, [])
    }
  }
}
