// gradpath CATALOG DEGREE STUDENT
import cli
import io
import ./delays { find_delays }
import ./effort { Effort, base_effort, effort_advice }
import ./input
import ./obstacle
import ./problem { Problem }
import ./refine
import ./report
import ./risk
import ./search
import ./soonest
import ./substitutes { with_substitutes }

// Plans your remaining courses term by term, so that you graduate as soon as you can.
data Options {
  catalog: cli.File,        // the courses, their prerequisites and when they're offered
  degree: cli.File,         // the degree's requirements
  student: cli.File,        // your completed courses, first term, credit limits and choices
  effort: EffortLevel = 1,  // search N times as long before giving up on a hard case
}

type EffortLevel = Int where 1 <= it <= 1_000_000

Options is cli.Cli {
  catalog as "CATALOG", degree as "DEGREE", student as "STUDENT"
}

table Trouble | exit_code: u8 {
  no_plan     | 1
  bad_input   | 2
  lost_output | 3
  gave_up     | 4
}

data Failure { trouble: Trouble, message: Text, details: List<Text> = [] }

fn load<T: Owned>(file: cli.File, parse: fn(Str) -> T fails input.InvalidInput) -> T {
  text = io.read_text(file.path()) catch e { fail Failure { trouble: :bad_input, message: "{e}" } }
  parse(text) catch e {
    fail Failure { trouble: :bad_input, message: "{file.text()}: {e.message}" }
  }
}

// Returns the fewest terms that any plan could have, and her plan.
fn plan_for(problem: Problem, effort: Effort) -> (Size, refine.Refined) {
  claim before search.attempt(_, goal, given) { given == search.allowance(goal, effort) }

  found = soonest.find_soonest(problem, 0, effort) catch reason {
    fail match reason {
      :impossible => {
        lines = obstacle.explain(problem, effort)
        Failure {
          trouble: :no_plan,
          message: "no plan earns this degree: {lines[0]}",
          details: lines[1..].list(),
        }
      }
      :gave_up => Failure {
        trouble: :gave_up,
        message: "found no plan, though there may be one. {effort_advice}",
      }
    }
  }

  (found.min_terms, refine.refined(problem, found.plan, effort))
}

fn run(options: Options) {
  // Each step gets the effort that she asked for, and claims to give its searches their shares.
  spec asked = base_effort * options.effort
  claim before plan_for(_, given) { given == asked }
  claim before risk.find_risks(_, _, given) { given == asked }
  claim before find_delays(_, _, given) { given == asked }

  catalog = load(options.catalog, text => input.read_catalog(text))
  degree = load(options.degree, text => input.read_degree(text, catalog))
  student = load(options.student, text => input.read_student(text, catalog))
  problem = with_substitutes(Problem { catalog, degree, student })
  effort = base_effort * options.effort

  (min_terms, refined) = plan_for(problem, effort)
  risks = risk.find_risks(problem, refined.plan, effort)
  delays = find_delays(problem, refined.plan.terms.size, effort)
  io.with_stdout(add => add(report.report(problem, refined, min_terms, risks, delays))) catch e {
    fail Failure { trouble: :lost_output, message: "the output is incomplete: {e}" }
  }
}

fn main() -> u8 {
  options = cli.read<Options>("gradpath") catch e { return cli.report(e) }
  run(options) catch e {
    io.print_error((["gradpath: {e.message}"] + e.details).join("\n  "))
    return e.trouble.exit_code
  }

  0
}
