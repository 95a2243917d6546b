// Lets each of her substitutes go wherever the course that it replaces would.
//
// A replaced course stays in each list that had it, though she can never take it. That shows where
// its substitute stands in for it.
import ./catalog { Catalog, Course, CourseId }
import ./problem { Degree, Problem, Quota, Requirement, Student }

// Adds the substitute for each of the courses that has one.
fn widened(ids: [CourseId], student: Student) -> List<CourseId> {
  Set.of(ids + ids.filter_map(id => student.substitute_for.get(id))).keys()
}

fn widened_quota(quota: Quota, student: Student) -> Quota {
  among = widened(quota.among, student)
  if not quota.needs_all { return Quota { ..quota, among } }

  // If it asks for both a substitute and the course that it replaces, the one fills both places.
  Quota { ..quota, among, min_courses: among.count(id => not student.substitute_for.has(id)) }
}

fn widened_requirement(requirement: Requirement, student: Student) -> Requirement {
  Requirement {
    ..requirement,
    eligible: widened(requirement.eligible, student),
    quotas: requirement.quotas.map(quota => widened_quota(quota, student)),
  }
}

pub fn with_substitutes(problem: Problem) -> Problem {
  Problem { catalog, degree, student } = problem
  courses = catalog.courses.map(course => {
    Course {
      ..course,
      prerequisites: course.prerequisites.map(choices => widened(choices, student)),
    }
  })

  requirements = degree.requirements.map(requirement => widened_requirement(requirement, student))
  Problem {
    catalog: Catalog { ..catalog, courses },
    degree: Degree { ..degree, requirements },
    student,
  }
}
