// Lets each of her substitutes go wherever the course that it replaces would.
//
// A replaced course stays in each list that had it, though she can never take it. That shows where
// its substitute stands in for it.
import ./catalog { Catalog, Course, CourseId }
import ./problem { Degree, Problem, Quota, Requirement, Student }

// Adds the substitute for each of the courses that has one.
fn widened(ids: [CourseId], student: Student) -> List<CourseId> {
  Set.of(ids + ids.filter_map(id => student.substitute_for.get(id))).keys()
}

// The `eligible` courses are the requirement's, with their substitutes.
fn widened_quota(problem: Problem, quota: Quota, eligible: [CourseId]) -> Quota {
  student = problem.student
  if quota.needs_all {
    // If it asks for both a substitute and the course that it replaces, the one fills both places.
    among = widened(quota.among, student)
    return Quota {
      ..quota,
      among,
      min_courses: among.count(id => not student.substitute_for.has(id)),
    }
  }

  // A substitute keeps its own tags, even where it's eligible only in the other course's place.
  tagged = student.substitute_for.values().filter(id => {
    quota.tag is some(tag) and problem.catalog.courses[id].tags.has(tag) and eligible.has(id)
  })

  Quota { ..quota, among: widened(quota.among + tagged, student) }
}

fn widened_requirement(problem: Problem, requirement: Requirement) -> Requirement {
  eligible = widened(requirement.eligible, problem.student)
  quotas = requirement.quotas.map(quota => widened_quota(problem, quota, eligible))
  Requirement { ..requirement, eligible, quotas }
}

pub fn with_substitutes(problem: Problem) -> Problem {
  Problem { catalog, degree, student } = problem
  courses = catalog.courses.map(course => {
    Course {
      ..course,
      prerequisites: course.prerequisites.map(choices => widened(choices, student)),
    }
  })

  requirements = degree.requirements.map(requirement => widened_requirement(problem, requirement))
  Problem {
    catalog: Catalog { ..catalog, courses },
    degree: Degree { ..degree, requirements },
    student,
  }
}
