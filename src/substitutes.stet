// Lets each of her substitutes go wherever the course that it replaces would.
//
// A replaced course stays in each list that had it, though she can never take it. That shows where
// its substitute stands in for it.
import ./catalog { Catalog, Course, CourseId }
import ./problem { Degree, Problem, Quota, Requirement, Student }

// The course is in the list, or is the substitute for one that is.
spec fn fills_a_place(student: Student, ids: [CourseId], id: CourseId) -> Bool {
  ids.has(id) or any other in ids { student.substitute_for.get(other) == id }
}

// The second list has just the courses that fill a place in the first.
spec fn is_widened(student: Student, before: [CourseId], after: [CourseId]) -> Bool {
  every id: CourseId { after.has(id) == fills_a_place(student, before, id) }
}

// Adds the substitute for each of the courses that has one.
fn widened(ids: [CourseId], student: Student) -> List<CourseId> {
  claim is_widened(student, ids, result)

  Set.of(ids + ids.filter_map(id => student.substitute_for.get(id))).keys()
}

// It's a substitute that counts toward the requirement, and has the quota's tag itself.
spec fn has_own_tag(problem: Problem, quota: Quota, eligible: [CourseId], id: CourseId) -> Bool {
  tag = quota.tag else return false
  course = problem.catalog.courses.get(id) else return false
  problem.student.substitute_for.values().has(id) and eligible.has(id) and course.tags.has(tag)
}

// The quota takes a substitute just where it would take either course, and asks for as much.
spec fn is_widened_quota(
  problem: Problem,
  eligible: [CourseId],
  before: Quota,
  after: Quota,
) -> Bool {
  after.min_credits == before.min_credits
    and if before.needs_all {
      is_widened(problem.student, before.among, after.among)
        and after.min_courses == after.among.count(id => not problem.student.substitute_for.has(id))
    } else {
      after.min_courses == before.min_courses and every id: CourseId {
        after.among.has(id)
          == (fills_a_place(problem.student, before.among, id)
            or has_own_tag(problem, before, eligible, id))
      }
    }
}

// The `eligible` courses are the requirement's, with their substitutes.
fn widened_quota(problem: Problem, quota: Quota, eligible: [CourseId]) -> Quota {
  claim is_widened_quota(problem, eligible, quota, result)

  substitute_for = problem.student.substitute_for
  among = widened(quota.among, problem.student)
  if quota.needs_all {
    // If it asks for both a substitute and the course that it replaces, the one fills both places.
    return Quota { ..quota, among, min_courses: among.count(id => not substitute_for.has(id)) }
  }

  // A substitute keeps its own tags, even where it's eligible only in the other course's place.
  tagged = substitute_for.values().filter(id => {
    quota.tag is some(tag) and problem.catalog.courses[id].tags.has(tag) and eligible.has(id)
  })

  Quota { ..quota, among: Set.of(among + tagged).keys() }
}

spec fn is_widened_requirement(problem: Problem, before: Requirement, after: Requirement) -> Bool {
  after.name == before.name
    and is_widened(problem.student, before.eligible, after.eligible)
    and after.quotas.size == before.quotas.size
    and every at, quota in before.quotas {
      is_widened_quota(problem, after.eligible, quota, after.quotas[at])
    }
}

fn widened_requirement(problem: Problem, requirement: Requirement) -> Requirement {
  claim is_widened_requirement(problem, requirement, result)

  eligible = widened(requirement.eligible, problem.student)
  quotas = requirement.quotas.map(quota => widened_quota(problem, quota, eligible))
  Requirement { ..requirement, eligible, quotas }
}

pub fn with_substitutes(problem: Problem) -> Problem {
  // A substitute earns her its own credits and no others, and the degree asks for as many as
  // before.
  claim identical(result.student, problem.student)
  claim result.degree.total_credits == problem.degree.total_credits
  claim result.catalog.courses.size == problem.catalog.courses.size
  claim every id, course in problem.catalog.courses {
    result.catalog.courses[id]
      == Course { ..course, prerequisites: result.catalog.courses[id].prerequisites }
  }

  claim every id, course in problem.catalog.courses {
    after = result.catalog.courses[id].prerequisites
    after.size == course.prerequisites.size and every at, alternatives in course.prerequisites {
      is_widened(problem.student, alternatives, after[at])
    }
  }

  claim result.degree.requirements.size == problem.degree.requirements.size
  claim every index, requirement in problem.degree.requirements {
    is_widened_requirement(problem, requirement, result.degree.requirements[index])
  }

  Problem { catalog, degree, student } = problem
  courses = catalog.courses.map(course => {
    Course {
      ..course,
      prerequisites: course.prerequisites.map(alternatives => widened(alternatives, student)),
    }
  })

  requirements = degree.requirements.map(requirement => widened_requirement(problem, requirement))
  Problem {
    catalog: Catalog { ..catalog, courses },
    degree: Degree { ..degree, requirements },
    student,
  }
}
