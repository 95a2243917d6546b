// Short ways to write a problem in a test. The calendar has a Spring (0) and a Fall (1), the
// student starts in the Fall, and course 0 has the code C0.
import ./catalog { Catalog, Course, CourseId, Credits, Season }
import ./effort { Effort }
import ./problem { Choice, Degree, Problem, Quota, Requirement, Student }

// No search in a small problem gives up with this much.
pub const ample = Effort(1_000_000)

pub const spring_only: List<Season> = [0]
pub const fall_only: List<Season> = [1]

pub fn course(
  credits: Credits = 3,
  offered: [Season] = [0, 1],
  after: [List<CourseId>] = [],
  also: [Text] = [],
) -> Course {
  Course {
    code: "",
    title: "",
    credits,
    offered: offered.list(),
    prerequisites: after.list(),
    tags: [],
    also_counts_toward: also.list(),
  }
}

pub fn pick(name: Str, count: Size, among: [CourseId], credits: Credits = 0) -> Requirement {
  quota = Quota { among: among.list(), min_courses: count, min_credits: credits }
  Requirement { name, eligible: among.list(), quotas: [quota] }
}

pub fn including(requirement: Requirement, count: Size, among: [CourseId]) -> Requirement {
  part = Quota { among: among.list(), min_courses: count, min_credits: 0 }
  Requirement { ..requirement, quotas: requirement.quotas + [part] }
}

pub fn problem_of(
  courses: [Course],
  requirements: [Requirement],
  completed: [CourseId] = [],
  max_credits: Credits = 15,
  total_credits: Credits = 0,
  choices: [Choice] = [],
  substitutes: [(CourseId, CourseId)] = [],  // Each is followed by the course that it replaces.
) -> Problem {
  named = List.filled_by(courses.size, id => Course { ..courses[id], code: "C{id}" })
  Problem {
    catalog: Catalog { seasons: ["Spring", "Fall"], courses: named },
    degree: Degree { name: "BA", total_credits, requirements: requirements.list() },
    student: Student {
      completed: completed.list(),
      other_credits: 0,
      first_year: 2027,
      first_season: 1,
      max_credits: [max_credits, max_credits],
      choices: Set.of(choices),
      substitute_for: Map.of(substitutes, ((substitute, replaced)) => (replaced, substitute)),
    },
  }
}
