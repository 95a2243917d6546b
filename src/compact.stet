// Drops the planned courses that serve no purpose, and closes the gaps that they leave.
import ./catalog { CourseId }
import ./plan { Plan, fits_term, has_prerequisites }
import ./problem { Problem }
import ./purpose { free_electives }

// A course that comes forward may meet a prerequisite in another's place, so this goes in rounds.
pub fn compacted(problem: Problem, take plan: Plan) -> Plan {
  claim result.terms.size <= old plan.terms.size

  loop {
    before = copy plan.terms
    drop_needless(problem, edit plan)
    bring_forward(problem, edit plan)
    if plan.terms == before { break }
  }

  while plan.terms.last() is some(last) and last.is_empty() { plan.terms.pop() }
  plan
}

fn without(terms: [List<CourseId>], id: CourseId) -> List<List<CourseId>> {
  terms.map(ids => ids.filter(other => other != id))
}

fn drop_needless(problem: Problem, edit plan: Plan) {
  claim plan.terms.size == old plan.terms.size

  for _, id in reverse plan.courses() {
    if plan.counts(id) { continue }
    lighter = Plan { ..plan, terms: without(plan.terms, id) }
    if lighter.is_valid(problem) { plan = lighter }
  }
}

// A course that comes forward can be failed with no delay, since its old place is still open.
fn bring_forward(problem: Problem, edit plan: Plan) {
  claim plan.terms.size == old plan.terms.size

  free = free_electives(problem, plan)
  pins = problem.student.pins()
  var passed = Set.of(problem.student.completed)
  for term in 0..plan.terms.size {
    if not problem.attends(term) { continue }
    for id in plan.terms[term + 1..].flatten().sorted_by(id => free.has(id)) {
      if not pins.has(id)
          and has_prerequisites(problem.catalog.courses[id], passed)
          and fits_term(problem, term, plan.terms[term] + [id]) {
        plan.terms = without(plan.terms, id)
        plan.terms[term].push(id)
      }
    }

    passed.extend(plan.terms[term])
  }
}
