// Makes the most of completed courses within a plan, by changing only what counts toward what.
import ./catalog { CourseId }
import ./problem { Problem, may_share }
import ./rules

// The courses that count toward each requirement.
type Counted = List<List<CourseId>>

fn without(ids: [CourseId], id: CourseId) -> List<CourseId> { ids.filter(other => other != id) }

fn meets(problem: Problem, requirement: Int, ids: [CourseId]) -> Bool {
  claim result == rules.meets(problem, requirement, ids)

  problem.degree.requirements[requirement].is_met_by(ids, problem.catalog)
}

fn completed_among(problem: Problem, ids: [CourseId]) -> List<CourseId> {
  ids.filter(id => problem.student.completed.has(id))
}

// Whether the completed ones among these courses meet the requirement by themselves.
pub fn is_satisfied(problem: Problem, requirement: Int, ids: [CourseId]) -> Bool {
  claim result == rules.is_satisfied(problem, requirement, ids)

  meets(problem, requirement, completed_among(problem, ids))
}

// The requirements that completed courses meet by themselves.
pub fn satisfied(problem: Problem, counted: Counted) -> List<Int> {
  List
    .filled_by(counted.size, index => index)
    .filter(index => is_satisfied(problem, index, counted[index]))
}

// The requirement that would have to give up a course for it to count toward `to`.
fn donor(problem: Problem, counted: Counted, id: CourseId, to: Int) -> Int? {
  course = problem.catalog.courses[id]
  if may_share(course, problem.degree.requirements[to]) { return none }
  for index, ids in counted {
    if ids.has(id) and not may_share(course, problem.degree.requirements[index]) { return index }
  }

  none
}

pub data Move { course: CourseId, from: Int?, to: Int }

// The move of a completed course to a requirement that isn't satisfied, if it's one of `moves`.
fn move_of(problem: Problem, counted: Counted, course: CourseId, to: Int) -> Move? {
  claim if rules.would_satisfy_another(problem, counted, course, to) { result is not none }
  claim if result is some(move) {
    move.course == course and move.to == to and names_donor(problem, counted, move)
  }

  if counted[to].has(course) or not is_satisfied(problem, to, counted[to] + [course]) {
    return none
  }

  from = donor(problem, counted, course, to)
  if from is some(index) and is_satisfied(problem, index, counted[index]) {
    if not is_satisfied(problem, index, without(counted[index], course)) { return none }
  }

  Move { course, from, to }
}

// The requirement that the move names, if any, has the course and would have to give it up.
pub spec fn names_donor(problem: Problem, counted: Counted, move: Move) -> Bool {
  from = move.from else return true
  0 <= from < counted.size
    and counted[from].has(move.course)
    and not rules.catalog_allows_extra(problem, move.course, move.to)
    and not rules.catalog_allows_extra(problem, move.course, from)
}

pub spec fn lists(moves: [Move], id: CourseId, to: Int) -> Bool {
  any move in moves { move.course == id and move.to == to }
}

// Each completed course that alone would satisfy another requirement, and leave satisfied all
// those that are.
pub fn moves(problem: Problem, counted: Counted) -> List<Move> {
  claim every to in 0..counted.size {
    every id in problem.student.completed {
      if rules.would_satisfy_another(problem, counted, id, to) { lists(result, id, to) }
    }
  }

  claim every move in result { names_donor(problem, counted, move) }

  var found = List<Move>()
  for to, requirement in problem.degree.requirements {
    if is_satisfied(problem, to, counted[to]) { continue }
    courses = completed_among(problem, requirement.eligible)
    for at, course in courses {
      invariant every done in 0..to {
        every id in problem.student.completed {
          if rules.would_satisfy_another(problem, counted, id, done) { lists(found, id, done) }
        }
      }

      invariant every id in courses[..at] {
        if rules.would_satisfy_another(problem, counted, id, to) { lists(found, id, to) }
      }

      if move_of(problem, counted, course, to) is some(move) { found.push(move) }
    }
  }

  found
}

// Whether the plan still meets the requirement that the course leaves.
pub fn Move.is_harmless(self, problem: Problem, counted: Counted) -> Bool {
  claim if not result and names_donor(problem, counted, self) {
    rules.would_break_one(problem, counted, @course, @to)
  }

  from = @from else return true
  meets(problem, from, without(counted[from], @course))
}

// Offers a requirement the spare courses that she has completed or chosen, and then keeps only what
// it needs. Planned courses are let go first, and of those, the ones that she didn't choose.
fn trimmed(problem: Problem, counted: Counted, requirement: Int) -> List<CourseId> {
  completed = problem.student.completed
  wishes = problem.student.wishes()
  spare = problem.degree.requirements[requirement].eligible.filter(id => {
    (completed.has(id) or wishes.has(id))
      and not counted[requirement].has(id)
      and donor(problem, counted, id, requirement) is none
  })

  offered =
    (counted[requirement] + spare).sorted_by(id => (not completed.has(id), not wishes.has(id)))
  var kept = copy offered
  for _, id in reverse offered {
    if meets(problem, requirement, without(kept, id)) { kept = without(kept, id) }
  }

  kept
}

// No completed course is left to reassign, either by `moves`, which the report words for her, or by
// the spec's own rule.
pub spec fn has_no_move_left(problem: Problem, counted: Counted) -> Bool {
  (every move in moves(problem, counted) { not move.is_harmless(problem, counted) })
    and rules.leaves_nothing_to_reassign(problem, counted)
}

pub fn reassigned(problem: Problem, take counted: Counted) -> Counted {
  claim has_no_move_left(problem, result)

  // What one requirement lets go may help an earlier one, in the next round.
  loop {
    before = copy counted
    for requirement in 0..counted.size {
      counted[requirement] = trimmed(problem, counted, requirement)
    }

    if counted == before { break }
  }

  // Each move satisfies one more requirement, so this ends.
  loop {
    possible = moves(problem, counted)
    move = possible.first_where(move => move.is_harmless(problem, counted)) else return counted
    if move.from is some(from) { counted[from] = without(counted[from], move.course) }
    counted[move.to] = completed_among(problem, counted[move.to]) + [move.course]
  }
}
