// Sets the old and the new plans side by side, and tries every absence against both.
import ./company { Company }
import ./layout { format_table, shown, shown_list }
import ./planner { Proposal }
import ./recasting { recast }
import ./sections { section, whole_output }
import ./totals { Totals, old_and_new_totals }
import ./wording { chain_text, lesson_cells, obstacle }

// There's a proposal for each of the company's pieces, in order.
pub fn render(company: Company, proposals: [Proposal]) -> Text {
  whole_output(proposals.map(piece_section) + [totals_section(proposals)], company, proposals)
}

fn piece_section(proposal: Proposal) -> Text {
  section(proposal.piece.name, "{lesson_table(proposal)}\n{absence_table(proposal)}")
}

fn lesson_table(proposal: Proposal) -> Text {
  var rows: List<List<Text>> = [["Part", "Dancer", "Old learner", "Hours", "New learner", "Hours"]]
  for at, part in proposal.piece.parts {
    var row: List<Text> = [shown(part.name), shown(part.dancer)]
    row += lesson_cells(proposal.old_plan.lessons[at])
    row += lesson_cells(proposal.new_plan.lessons[at])
    if proposal.new_plan.lessons[at] != proposal.core.lessons[at] { row.push("for new cover") }
    rows.push(row)
  }

  format_table(rows, [:left, :left, :left, :right, :left, :right])
}

fn absence_table(proposal: Proposal) -> Text {
  piece = proposal.piece
  var rows: List<List<Text>> = [["Away", "Old plan", "New plan"]]
  for absent, part in piece.parts {
    before = recast(piece, proposal.old_plan, absent).map(moves => chain_text(piece, moves))
    after = recast(piece, proposal.new_plan, absent).map(moves => chain_text(piece, moves))
    rows.push([
      shown(part.dancer),
      before else "NO COVER",
      after else "NO COVER: {obstacle(piece, absent)}",
    ])
  }

  format_table(rows, [])
}

fn verdict(totals: Totals) -> Text {
  if totals.uncovered_dancers.is_empty() { return "covers any one dancer's absence" }
  "can't do without {shown_list(totals.uncovered_dancers.keys())}"
}

fn totals_section(proposals: [Proposal]) -> Text {
  (before, after) = old_and_new_totals(proposals)
  absences = proposals.sum(proposal => proposal.piece.parts.size)
  core_hours = proposals.sum(proposal => proposal.core.hours())
  rows: List<List<Text>> = [
    ["", "Old plan", "New plan"],
    ["Absences covered, of {absences}", "{before.covered}", "{after.covered}"],
    ["Hours for the old cover", "{before.hours}", "{core_hours}"],
    ["Hours for new cover", "-", "{after.hours - core_hours}"],
    ["Hours in all", "{before.hours}", "{after.hours}"],
  ]

  verdicts = "The old plan {verdict(before)}.\nThe new plan {verdict(after)}.\n"
  section("All pieces", "{format_table(rows, [:left, :right, :right])}\n{verdicts}")
}
