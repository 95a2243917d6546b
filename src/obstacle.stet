// Says why no plan earns the degree, however long she takes.
import ./catalog { CourseId }
import ./culprits
import ./effort { Effort, effort_advice }
import ./outlook
import ./problem { Problem, Requirement }
import ./report
import ./search { Goal, Outcome, find_plan }

// Returns the reason, and then a line for each choice or course that's in the way. There has to be
// no plan.
pub fn explain(problem: Problem, effort: Effort) -> List<Text> {
  choices = problem.student.choices.keys()
  if choices.is_empty() { return explain_degree(problem, effort) }

  findings = culprits.sift(problem, choices, none, effort)
  match findings.without_all {
    :found(_) => blame_choices(problem, findings)
    :impossible => explain_degree(problem.without(choices), effort)
    :gave_up => [
      "none keeps your choices, and the search for one without them gave up. {effort_advice}",
    ]
  }
}

fn blame_choices(problem: Problem, findings: culprits.Findings) -> List<Text> {
  var lines = findings.culprits.map(culprit => {
    "Without {report.phrase(problem, culprit.choice)}, you could graduate."
  })

  if findings.may_be_more {
    lines.push(report.choices_doubt)
  } else if lines.is_empty() {
    lines.push("You'd have to drop more than one of them.")
  }

  lines.insert(0, "your choices are the cause, and you could graduate without them")
  lines
}

// Explains it for a student who has made no choices.
fn explain_degree(problem: Problem, effort: Effort) -> List<Text> {
  reachable = problem.student.completed + outlook.within_reach(problem)
  for requirement in problem.degree.requirements {
    usable = reachable.filter(id => requirement.eligible.has(id))
    if requirement.is_met_by(usable, problem.catalog) { continue }

    short = requirement.quotas.filter(quota => not quota.is_met_by(usable, problem.catalog))
    reason = "too few of the courses for {requirement.name} can be taken"
    return [reason] + barriers(problem, short.flat_map(quota => quota.among), Set.of(reachable))
  }

  most = problem.catalog.credits_of(reachable) + problem.student.other_credits
  if most < problem.degree.total_credits {
    reason = "it takes {report.number(problem.degree.total_credits)} credits,"
      + " and you can reach only {report.number(most)}"
    return [reason]
      + barriers(problem, List.filled_by(problem.catalog.courses.size, id => id), Set.of(reachable))
  }

  if problem.first_usual_term() > 0 and with_all_passed(problem, effort) is not :impossible {
    return ["too few of the courses that depend on a dated limit fit in the terms that have one"]
  }

  competing = competing_requirements(problem, effort)
  reason = "these requirements need the same courses, which can't count twice: "
    + competing.map(requirement => requirement.name).join(", ")
  [reason]
    + barriers(problem, competing.flat_map(requirement => requirement.eligible), Set.of(reachable))
}

// Supposes that she had passed every course within her reach.
fn with_all_passed(problem: Problem, effort: Effort) -> Outcome {
  var finished = copy problem
  finished.student.completed.append(outlook.within_reach(problem))
  find_plan(finished, Goal { term_count: 0 }, effort)
}

// Leaves out each requirement without which the rest still can't be met.
fn competing_requirements(problem: Problem, effort: Effort) -> List<Requirement> {
  var competing = copy problem.degree.requirements, easier = copy problem
  for requirement in problem.degree.requirements {
    others = competing.filter(other => other.name != requirement.name)
    easier.degree.requirements = others
    if with_all_passed(easier, effort) is :impossible { competing = others }
  }

  competing
}

// Why each of the courses that's out of reach is so, and then each prerequisite that's to blame.
fn barriers(problem: Problem, ids: [CourseId], reachable: Set<CourseId>) -> List<Text> {
  var blocked = Set.of(ids).keys().filter(id => not reachable.has(id)), lines = List<Text>()
  highest_limits = problem.highest_limits()
  while blocked.get(lines.size) is some(id) {
    course = problem.catalog.courses[id]
    limits = course.offered.filter_map(season => highest_limits[season])
    if problem.student.substitute_for.get(id) is some(substitute) {
      lines.push("{course.code} is replaced by {problem.catalog.courses[substitute].code}")
    } else if limits.is_empty() {
      lines.push("{course.code} isn't offered in a term that you attend")
    } else if limits.all(limit => limit < course.credits) {
      lines.push("{course.code} has more credits than you can take in a term when it's offered")
    } else if course.prerequisites.first_where(
      alternatives => not alternatives.any(other => reachable.has(other))
    ) is some(alternatives) {
      names = alternatives.map(other => problem.catalog.courses[other].code).join(" or ")
      lines.push("{course.code} needs {names} first")
      for other in alternatives { blocked.push_unique(other) }
    } else {
      lines.push(
        "{course.code} fits only in terms with a dated limit, which come too soon for its prerequisites"
      )
    }
  }

  lines
}
