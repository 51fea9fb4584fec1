// Prints the lessons that fit in the hours, and the recastings that they allow.
import ./budget
import ./casting { Hours, Plan }
import ./company { Company }
import ./layout { format_table, shown }
import ./planner { Proposal }
import ./recasting { recast }
import ./sections { section, whole_output }
import ./totals { old_and_new_totals }
import ./wording { chain_text, lesson_cells, obstacle }

// There's a proposal for each of the company's pieces, in order.
pub fn render(company: Company, proposals: [Proposal], hours: Hours) -> Text {
  schedule = budget.choose(proposals, hours)
  var sections =
    List.filled_by(proposals.size, at => piece_section(proposals[at], schedule.plans[at]))
  if learners_section(company, proposals, schedule.plans) is some(learners) {
    sections.push(learners)
  }

  sections.push(totals_section(proposals, schedule, hours))
  whole_output(sections, company, proposals)
}

fn piece_section(proposal: Proposal, plan: Plan) -> Text {
  require plan.fits(proposal.piece)

  var rows: List<List<Text>> = [["Part", "Dancer", "Learner", "Hours", "When away"]]
  for at, part in proposal.piece.parts {
    var row: List<Text> = [shown(part.name), shown(part.dancer)]
    row += lesson_cells(plan.lessons[at])
    row.push(when_away(proposal, plan, at))
    rows.push(row)
  }

  section(proposal.piece.name, format_table(rows, [:left, :left, :left, :right]))
}

fn when_away(proposal: Proposal, plan: Plan, absent: Size) -> Text {
  proved require plan.fits(proposal.piece), absent < proposal.piece.parts.size

  piece = proposal.piece
  if recast(piece, plan, absent) is some(moves) { return chain_text(piece, moves) }
  if recast(piece, proposal.new_plan, absent) is not none { return "NO COVER: too few hours" }
  "NO COVER: {obstacle(piece, absent)}"
}

// What one dancer has to learn.
data Workload { hours: Hours = 0, parts: List<Text> = [] }

fn learners_section(company: Company, proposals: [Proposal], plans: [Plan]) -> Text? {
  var workloads = Map<Text, Workload>()
  for number, plan in plans {
    piece = proposals[number].piece
    for at, lesson in plan.lessons {
      if lesson is some(given) and given.hours > 0 {
        edit workload = workloads.get_or_insert(given.dancer, Workload {})
        workload.hours += given.hours
        workload.parts.push("{shown(piece.parts[at].name)} ({shown(piece.name)})")
      }
    }
  }

  if workloads.is_empty() { return none }
  var rows: List<List<Text>> = [["Dancer", "Hours", "Parts"]]
  for dancer in company.dancers {
    workload = workloads.get(dancer.name) else continue
    rows.push([shown(dancer.name), workload.hours.text(), workload.parts.join(", ")])
  }

  section("Who learns what", format_table(rows, [:left, :right]))
}

fn totals_section(proposals: [Proposal], schedule: budget.Schedule, hours: Hours) -> Text {
  (before, after) = old_and_new_totals(proposals)
  var lines = """
    Hours used: {schedule.tally.hours} of {hours}
    Old cover kept: {schedule.tally.kept} of {before.covered}
    New cover added: {schedule.tally.added} of {after.covered - before.covered}

    """

  if schedule.better_hours is some(better) {
    lines.add("With {better} hours, it could do better.\n")
  }

  section("All pieces", lines)
}
