// Works out which planned courses she needs as prerequisites, and which only add to her credits.
import ./catalog { CourseId }
import ./plan { Plan, has_prerequisites }
import ./problem { Problem }

// The planned courses that she could swap for others, all at once, and still take the rest. Of two
// that meet the same prerequisite, the later one is free.
pub fn free_electives(problem: Problem, plan: Plan) -> Set<CourseId> {
  wishes = problem.student.wishes()
  var free = Set<CourseId>()
  for _, id in reverse plan.courses() {
    if plan.counts(id) or wishes.has(id) { continue }
    if dependents(problem, plan, id, free).is_empty() { free.add(id) }
  }

  free
}

// The planned courses that would lack a prerequisite without this one and the `free` ones.
pub fn dependents(
  problem: Problem,
  plan: Plan,
  id: CourseId,
  free: Set<CourseId>,
) -> List<CourseId> {
  var passed = Set.of(problem.student.completed), found = List<CourseId>()
  for ids in plan.terms {
    found.append(ids.filter(other => not has_prerequisites(problem.catalog.courses[other], passed)))
    passed.extend(ids.filter(other => other != id and not free.has(other)))
  }

  found
}
