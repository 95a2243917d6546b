// Words the plan for the student.
import unicode
import ./catalog { CourseId, CreditTotal }
import ./delays { Delays, has_feasible_dates }
import ./effort { effort_advice }
import ./old_credits
import ./plan { Plan }
import ./problem { Choice, Problem }
import ./purpose { dependents, free_electives }
import ./refine { Refined }
import ./risk { Risk, misses_no_risk }
import ./rules

// No plan has fewer than `min_terms` terms.
pub fn report(
  problem: Problem,
  refined: Refined,
  min_terms: Size,
  risks: [Risk],
  delays: Delays,
) -> Text {
  proved require refined.plan.is_valid(problem)
  proved require rules.leaves_nothing_to_reassign(problem, refined.plan.counted)
  proved require misses_no_risk(problem, refined.plan, risks)
  proved require has_feasible_dates(problem, refined.plan.terms.size, delays)

  Refined { plan, unsettled, may_be_lighter } = refined
  sections = [
    headline(problem, plan, min_terms),
    choice_costs(problem, delays),
    schedule(problem, plan, risks),
    failures(problem, risks),
    requirements(problem, plan),
    declined_moves(problem, plan, unsettled),
    repeats(problem),
    totals(problem, plan) + if may_be_lighter { credits_doubt } else { "" },
  ]
  sections.filter(section => not section.is_empty()).join("\n")
}

pub fn number(credits: CreditTotal) -> Text { Text(credits.text().without_trailing_zeros()) }

fn credit_count(credits: CreditTotal) -> Text {
  if credits == 1 { "1 credit" } else { "{number(credits)} credits" }
}

fn codes(problem: Problem, ids: [CourseId]) -> Text {
  ids.sorted().map(id => problem.catalog.courses[id].code).join(", ")
}

pub fn phrase(problem: Problem, choice: Choice) -> Text {
  match choice {
    :taking(id) => "taking {problem.catalog.courses[id].code}"
    :pinning(id, _) => "pinning {problem.catalog.courses[id].code}"
    :avoiding(id) => "avoiding {problem.catalog.courses[id].code}"
    :away(term) => "being away in {problem.term_name(term)}"
  }
}

pub const choices_doubt = "There may be more. {effort_advice}"

fn indented(rows: [List<Text>], alignments: [unicode.Align] = []) -> List<Text> {
  unicode.format_table(rows, alignments).lines().map(line => "  {line.trim_end()}\n")
}

fn headline(problem: Problem, plan: Plan, min_terms: Size) -> Text {
  // Otherwise a search was wrong to answer that there's no plan this short.
  require min_terms <= plan.terms.size

  name = problem.degree.name
  term_count = plan.terms.size
  if term_count == 0 { return "{name}: you have already met every requirement.\n" }

  last = problem.term_name(term_count - 1)
  if min_terms == term_count { return "{name}: the soonest you can finish is {last}.\n" }

  limit = if min_terms == 0 { "" } else { ", though not before {problem.term_name(min_terms - 1)}" }

  "{name}: you can finish in {last}.\nIt may be possible sooner{limit}. {effort_advice}\n"
}

fn sooner_without(problem: Problem, dropped: Str, term_count: Size) -> Text {
  date = if term_count == 0 { "now" } else { "in {problem.term_name(term_count - 1)}" }
  "Without {dropped}, you could finish {date}."
}

fn choice_costs(problem: Problem, delays: Delays) -> Text {
  if problem.student.choices.is_empty() { return "" }

  var lines = delays.alone.map(
    delay => sooner_without(problem, phrase(problem, delay.choice), delay.term_count)
  )
  if delays.together is some(term_count) {
    lines.push(sooner_without(problem, "any of them", term_count))
  }

  if delays.may_be_more { lines.push(choices_doubt) }
  if lines.is_empty() {
    lines.push("Nothing: you couldn't finish sooner without them.")
  }

  "What your choices cost\n" + lines.map(line => "  {line}\n").join("")
}

// Why the course is in the plan.
fn purpose(problem: Problem, plan: Plan, id: CourseId, free: Set<CourseId>) -> Text {
  var names = List<Text>()
  for index, requirement in problem.degree.requirements {
    if plan.counted[index].has(id) { names.push(requirement.name) }
  }

  if not names.is_empty() { return names.join(" and ") }
  if problem.student.wishes().has(id) { return "your choice" }
  if free.has(id) { return "free elective" }
  "prerequisite of {codes(problem, dependents(problem, plan, id, free))}"
}

fn flag(risk: Risk) -> Text {
  if risk.is_certain { "!" } else { "?" }
}

fn schedule(problem: Problem, plan: Plan, risks: [Risk]) -> Text {
  free = free_electives(problem, plan)

  // The terms share one table, so that their columns line up.
  rows = plan.terms.flat_map(ids => ids.sorted()).map(id => {
    course = problem.catalog.courses[id]
    mark = if risks.first_where(risk => risk.course == id) is some(risk) { flag(risk) } else { " " }
    [
      "{mark} {course.code}",
      course.title,
      number(course.credits),
      purpose(problem, plan, id, free),
    ].list()
  })

  lines = indented(rows, [:left, :left, :right])

  var sections = List<Text>(), start = 0
  for term, ids in plan.terms {
    if not problem.attends(term) { continue }
    load = if ids.is_empty() {
      "nothing to take"
    } else {
      credit_count(problem.catalog.credits_of(ids))
    }

    sections.push("{problem.term_name(term)}: {load}\n" + lines[start..start + ids.size].join(""))
    start += ids.size
  }

  sections.join("\n")
}

fn consequence(problem: Problem, risk: Risk) -> Text {
  verb = if risk.is_certain { "postpones" } else { "may postpone" }
  match risk.finish {
    :exactly(term) => "{verb} graduation to {problem.term_name(term)}"
    :at_latest(term) => "{verb} graduation, to {problem.term_name(term)} at the latest"
    :unknown => "{verb} graduation"
    :no_way => "leaves no way to graduate"
  }
}

fn failures(problem: Problem, risks: [Risk]) -> Text {
  if risks.is_empty() { return "" }
  rows = risks.map(risk => {
    code = problem.catalog.courses[risk.course].code
    ["{flag(risk)} {code}", problem.term_name(risk.term), consequence(problem, risk)].list()
  })

  doubt = if risks.all(risk => risk.is_certain) {
    ""
  } else {
    "A higher --effort may settle those marked ?.\n"
  }

  "Failing one of these\n" + indented(rows).join("") + doubt
}

const codes_per_line = 7

// A substitute is marked as one if the course that it replaces is `eligible`.
fn counted_code(problem: Problem, id: CourseId, eligible: [CourseId]) -> Text {
  code = problem.catalog.courses[id].code
  for replaced, substitute in problem.student.substitute_for {
    if substitute == id and eligible.has(replaced) {
      return "{code} (for {problem.catalog.courses[replaced].code})"
    }
  }

  code
}

// Rows that list some courses after a label. The name heads the first row only.
fn listing(
  problem: Problem,
  name: Str,
  eligible: [CourseId],
  groups: [(Str, List<CourseId>)],
) -> List<List<Text>> {
  var rows = List<List<Text>>()
  for (label, ids) in groups {
    for line in ids.sorted().chunks(codes_per_line) {
      listed = line.map(id => counted_code(problem, id, eligible)).join(", ")
      rows.push([if rows.is_empty() { name } else { "" }, label, listed])
    }
  }

  rows
}

fn requirements(problem: Problem, plan: Plan) -> Text {
  var rows = List<List<Text>>()
  for index, requirement in problem.degree.requirements {
    completed = plan.counted[index].filter(id => problem.student.completed.has(id))
    planned = plan.counted[index].filter(id => not completed.has(id))
    rows.append(listing(problem, requirement.name, requirement.eligible, [
      ("completed", completed),
      ("planned", planned),
    ]))
    if plan.counted[index].is_empty() { rows.push([requirement.name, "needs nothing"]) }
  }

  spare = problem.student.completed.filter(id => not plan.counts(id))
  rows.append(listing(problem, "(no requirement)", [], [("completed", spare)]))
  if rows.is_empty() { "" } else { "What counts toward what\n" + indented(rows).join("") }
}

// She may wonder why a completed course isn't where it would finish a requirement.
fn declined_moves(problem: Problem, plan: Plan, unsettled: [Int]) -> Text {
  moves = old_credits.moves(problem, plan.counted)
  lines = moves.map(move => {
    from = move.from else panic("a course that counts nowhere has been moved already")
    doubt = if unsettled.has(move.to) {
      "That search gave up, so there may be one. {effort_advice}\n"
    } else {
      ""
    }

    "{problem.catalog.courses[move.course].code} would complete {problem.degree.requirements[move.to].name},"
      + " but no plan as short was found that meets {problem.degree.requirements[from].name} without it.\n"
      + doubt
  })

  // It may take several moves to satisfy a requirement.
  others = unsettled.filter(to => not moves.any(move => move.to == to)).map(to => {
    "Your completed courses may be enough for {problem.degree.requirements[to].name} too,"
      + " but that search gave up. {effort_advice}\n"
  })

  (lines + others).join("")
}

// Her file can't show whether a repeat earned credit, so it's left to her.
fn repeats(problem: Problem) -> Text {
  problem.student.repeats
    .map((id, count) => (id, count))
    .sorted()
    .map(((id, count)) => {
      "{problem.catalog.courses[id].code} is listed {count} times, and counts once."
        + " If each time earned credit, add the rest to other_credits.\n"
    })
    .join("")
}

const credits_doubt = "Fewer new credits may be enough, but that search gave up. {effort_advice}\n"

fn totals(problem: Problem, plan: Plan) -> Text {
  planned = problem.catalog.credits_of(plan.courses())
  needed = problem.degree.total_credits
  "Credits: {number(problem.earned_credits())} earned + {number(planned)} planned"
    + " = {number(plan.total_credits(problem))}"
    + if needed > 0 { ", of {number(needed)} needed\n" } else { "\n" }
}
