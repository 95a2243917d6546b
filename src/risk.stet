// Finds the courses where one failure would postpone graduation, by planning afresh after each.
import ./catalog { CourseId }
import ./effort { Effort }
import ./plan { Plan }
import ./problem { Problem, Student, Term }
import ./search { Goal, find_plan }
import ./soonest { find_soonest }

pub data Risk {
  course: CourseId,
  term: Term,
  is_certain: Bool,  // This is false if the search for a way to stay on time gave up.
  finish: Finish,
}

// The term in which she'd graduate after the failure.
pub type Finish = exactly(Term) | at_latest(Term) | unknown

// A course is safe only if a plan was found that makes up for it in time.
type Verdict = safe(recovery: Plan) | risky(Risk)

// Where she stands when a term ends in which she failed one course, having passed all the others.
fn after_failing(problem: Problem, plan: Plan, term: Term, failed: CourseId) -> Problem {
  claim every id: CourseId {
    result.student.completed.has(id)
      == (problem.student.completed.has(id)
        or (id != failed and any done in 0..=term { plan.terms[done].has(id) }))
  }

  passed = plan.terms[..term + 1].flatten().filter(id => id != failed)
  student = Student {
    ..problem.student,
    completed: problem.student.completed + passed,
    first_year: problem.year_of(term + 1),
    first_season: problem.season_of(term + 1),
  }

  Problem { ..problem, student }
}

fn judge(problem: Problem, plan: Plan, term: Term, course: CourseId, effort: Effort) -> Verdict {
  claim if result is :safe(recovery) {
    recovery.is_valid(after_failing(problem, plan, term, course))
      and term + 1 + recovery.terms.size <= plan.terms.size
  }

  setback = after_failing(problem, plan, term, course)
  terms_left = plan.terms.size - term - 1
  is_certain = match find_plan(setback, Goal { term_count: terms_left }, effort) {
    :found(recovery) => return :safe(recovery)
    :impossible => true
    :gave_up => false
  }

  later = find_soonest(setback, terms_left + 1, effort) catch reason {
    if reason is :impossible {
      panic("she can always follow the rest of the plan a year late")
    }

    return :risky(Risk { course, term, is_certain, finish: :unknown })
  }

  term_count = later.plan.terms.size
  if term_count <= terms_left { return :safe(later.plan) }
  last = term + term_count
  finish: Finish = if later.min_terms == term_count { :exactly(last) } else { :at_latest(last) }
  :risky(Risk { course, term, is_certain, finish })
}

pub fn find_risks(problem: Problem, plan: Plan, effort: Effort) -> List<Risk> {
  var risks = List<Risk>()
  for term, courses in plan.terms {
    for course in courses.sorted() {
      if judge(problem, plan, term, course, effort) is :risky(risk) { risks.push(risk) }
    }
  }

  risks
}
