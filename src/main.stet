// understudies COMPANY [--hours N]
//
// Plans who learns which extra parts, and compares that with the old Python module's plan. With
// --hours, it prints a sheet of the lessons that fit instead.
import cli
import io
import system
import ./casting { Hours }
import ./company { Company }
import ./legacy
import ./planner
import ./report
import ./sheet

type Budget = Hours where 0 <= it <= 1_000_000

// Decides who should learn which extra parts, so that any one absence can be covered.
data Options {
  company: cli.File,  // a JSON file of dancers and pieces
  hours: Budget?,     // choose the lessons that fit in N hours, for all the pieces together
}

Options is cli.Cli { company as "COMPANY", hours as "--hours N" }

type Failure { exit_code: u8, message: Text }

fn run(options: Options) {
  source = io.read(options.company.path()) catch e { fail Failure { exit_code: 2, message: "{e}" } }
  company = Company.parse(source) catch e {
    fail Failure { exit_code: 1, message: "{options.company}: {e}" }
  }

  proposals = company.pieces.map(entry => {
    (piece, old_plan) = legacy.consult(company.dancers, entry) catch e {
      fail Failure { exit_code: 1, message: "{options.company}: {entry.name}: {e}" }
    }

    planner.propose(piece, old_plan)
  })

  output = match options.hours {
    some(hours) => sheet.render(company, proposals, hours)
    none => report.render(company, proposals)
  }

  io.with_stdout(add => add(output)) catch e {
    fail Failure { exit_code: 3, message: "the output is incomplete: {e}" }
  }
}

fn main() -> u8 {
  options = cli.read<Options>("understudies") catch e { return cli.report(e) }
  run(options) catch failure {
    return io.report(failure.exit_code, "understudies: {system.unquoted_line(failure.message)}")
  }

  0
}
