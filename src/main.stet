// understudies COMPANY [--hours N] [--away NAME]...
//
// Plans who learns which extra parts, and compares that with the old Python module's plan. With
// --hours, it prints a sheet of the lessons that fit instead. With --away, it prints tonight's cast
// list in place of either.
import cli
import io
import system
import ./cast_list
import ./casting { Hours }
import ./company { Company }
import ./legacy
import ./planner
import ./report
import ./sheet

type Budget = Hours where 0 <= it <= 1_000_000

// Decides who should learn which extra parts, so that any one absence can be covered.
data Options {
  company: cli.File,        // a JSON file of dancers and pieces
  hours: Budget?,           // choose the lessons that fit in N hours, for all the pieces together
  away: List<cli.AnyText>,  // print tonight's cast list without this dancer
}

Options is cli.Cli {
  company as "COMPANY", hours as "--hours N", away as "--away NAME"
}

type Failure { exit_code: u8, message: Text }

// Those who are away have to be dancers, spelled exactly as in the file.
fn check_away(company: Company, away: Set<Text>) {
  unknown = away.difference(Set<Text>.of(company.dancers.map(dancer => dancer.name)))
  if unknown.is_empty() { return }
  names = unknown.keys().sorted().map(name => "\"{name}\"")
  fail Failure { exit_code: 2, message: "--away: no dancer is named {names.join(" or ")}" }
}

fn run(options: Options) {
  source = io.read(options.company.path()) catch e { fail Failure { exit_code: 2, message: "{e}" } }
  company = Company.parse(source) catch e {
    fail Failure { exit_code: 1, message: "{options.company}: {e}" }
  }

  proposals = company.pieces.map(entry => {
    (piece, old_plan) = legacy.consult(company.dancers, entry) catch e {
      fail Failure { exit_code: 1, message: "{options.company}: {entry.name}: {e}" }
    }

    planner.propose(piece, old_plan)
  })

  away = Set.of(options.away.map(name => name.text()))
  check_away(company, away)
  output = if not away.is_empty() {
    cast_list.render(company, proposals, options.hours, away)
  } else if options.hours is some(hours) {
    sheet.render(company, proposals, hours)
  } else {
    report.render(company, proposals)
  }

  io.with_stdout(add => add(output)) catch e {
    fail Failure { exit_code: 3, message: "the output is incomplete: {e}" }
  }
}

fn main() -> u8 {
  options = cli.read<Options>("understudies") catch e { return cli.report(e) }
  run(options) catch failure {
    return io.report(failure.exit_code, "understudies: {system.unquoted_line(failure.message)}")
  }

  0
}
