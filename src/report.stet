// Words the plan for the student.
import unicode
import ./catalog { CourseId, CreditTotal }
import ./plan { Plan }
import ./problem { Problem }
import ./soonest { Soonest }

pub fn report(problem: Problem, soonest: Soonest) -> Text {
  sections = [
    headline(problem, soonest),
    schedule(problem, soonest.plan),
    requirements(problem, soonest.plan),
    totals(problem, soonest.plan),
  ]
  sections.filter(section => not section.is_empty()).join("\n")
}

pub fn number(credits: CreditTotal) -> Text { Text(credits.text().without_trailing_zeros()) }

fn credit_count(credits: CreditTotal) -> Text {
  if credits == 1 { "1 credit" } else { "{number(credits)} credits" }
}

fn codes(problem: Problem, ids: [CourseId]) -> Text {
  ids.sorted().map(id => problem.catalog.courses[id].code).join(", ")
}

fn indented(rows: [List<Text>], alignments: [unicode.Align] = []) -> List<Text> {
  unicode.format_table(rows, alignments).lines().map(line => "  {line.trim_end()}\n")
}

fn headline(problem: Problem, soonest: Soonest) -> Text {
  name = problem.degree.name
  term_count = soonest.plan.terms.size
  if term_count == 0 { return "{name}: you have already met every requirement.\n" }

  last = problem.term_name(term_count - 1)
  if soonest.min_terms == term_count { return "{name}: the soonest you can finish is {last}.\n" }

  limit = if soonest.min_terms == 0 {
    ""
  } else {
    ", though not before {problem.term_name(soonest.min_terms - 1)}"
  }

  "{name}: you can finish in {last}.\n"
    + "It may be possible sooner{limit}. A higher --effort searches longer.\n"
}

// Why the course is in the plan.
fn purpose(problem: Problem, plan: Plan, id: CourseId) -> Text {
  var names = List<Text>()
  for index, requirement in problem.degree.requirements {
    if plan.counted[index].has(id) { names.push(requirement.name) }
  }

  if not names.is_empty() { return names.join(" and ") }
  later = plan.terms.last_items(plan.terms.size - 1 - plan.term_of(id)).flatten()
  opened = later.filter(other => {
    problem.catalog.courses[other].prerequisites.any(choices => {
      choices.has(id) and not choices.any(choice => problem.student.completed.has(choice))
    })
  })

  if opened.is_empty() { "free elective" } else { "prerequisite of {codes(problem, opened)}" }
}

fn schedule(problem: Problem, plan: Plan) -> Text {
  // The terms share one table, so that their columns line up.
  rows = plan.terms.flat_map(ids => ids.sorted()).map(id => {
    course = problem.catalog.courses[id]
    [course.code, course.title, number(course.credits), purpose(problem, plan, id)].list()
  })

  lines = indented(rows, [:left, :left, :right])

  var sections = List<Text>(), start = 0
  for term, ids in plan.terms {
    if not problem.attends(term) { continue }
    load = if ids.is_empty() {
      "nothing to take"
    } else {
      credit_count(problem.catalog.credits_of(ids))
    }

    sections.push("{problem.term_name(term)}: {load}\n" + lines[start..start + ids.size].join(""))
    start += ids.size
  }

  sections.join("\n")
}

fn requirements(problem: Problem, plan: Plan) -> Text {
  var rows = List<List<Text>>()
  for index, requirement in problem.degree.requirements {
    completed = plan.counted[index].filter(id => problem.student.completed.has(id))
    planned = plan.counted[index].filter(id => not completed.has(id))
    if not completed.is_empty() {
      rows.push([requirement.name, "completed", codes(problem, completed)])
    }

    if not planned.is_empty() {
      rows.push([
        if completed.is_empty() { requirement.name } else { "" },
        "planned",
        codes(problem, planned),
      ])
    }

    if plan.counted[index].is_empty() { rows.push([requirement.name, "needs nothing"]) }
  }

  spare = problem.student.completed.filter(id => not plan.counted.any(ids => ids.has(id)))
  if not spare.is_empty() {
    rows.push(["(no requirement)", "completed", codes(problem, spare)])
  }

  if rows.is_empty() { "" } else { "What counts toward what\n" + indented(rows).join("") }
}

fn totals(problem: Problem, plan: Plan) -> Text {
  planned = problem.catalog.credits_of(plan.courses())
  needed = problem.degree.total_credits
  "Credits: {number(problem.earned_credits())} earned + {number(planned)} planned"
    + " = {number(plan.total_credits(problem))}"
    + if needed > 0 { ", of {number(needed)} needed\n" } else { "\n" }
}
