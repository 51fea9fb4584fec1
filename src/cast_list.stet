// Prints who performs each part tonight, to be pinned up backstage.
import ./budget
import ./casting { Hours, Piece, Plan }
import ./company { Company }
import ./layout { format_table, shown, shown_list }
import ./planner { Proposal }
import ./sections { section, whole_output }
import ./tonight

// There's a proposal for each of the company's pieces, in order. With `hours`, the recastings are
// the sheet's, and otherwise the new plan's.
pub fn render(company: Company, proposals: [Proposal], hours: Hours?, away: Set<Text>) -> Text {
  plans = match hours {
    some(limit) => budget.choose(proposals, limit).plans
    none => proposals.map(proposal => proposal.new_plan)
  }

  var sections = List<Text>(), going_on = 0
  for number, proposal in proposals {
    piece = proposal.piece
    if tonight.cast_without(piece, plans[number], away) is some(cast) {
      sections.push(section(piece.name, cast_table(piece, cast) + warnings(piece, cast)))
      going_on += 1
    } else {
      missing = whom_to_ring(company, piece, plans[number], away)
      sections.push(section(piece.name, "CAN'T GO ON with {shown_list(missing)} away.\n"))
    }
  }

  sections.push(section("All pieces", "Pieces that can go on: {going_on} of {proposals.size}\n"))
  whole_output(sections, company, proposals)
}

// Those who are away from the usual cast, and then from the others whom the piece could call on.
fn whom_to_ring(company: Company, piece: Piece, plan: Plan, away: Set<Text>) -> List<Text> {
  reserves = tonight.reserves(piece, plan)
  var names = piece.parts.map(part => part.dancer)
  for dancer in company.dancers {
    if reserves.has(dancer.name) { names.push(dancer.name) }
  }

  names.filter(name => away.has(name))
}

fn cast_table(piece: Piece, cast: [Text]) -> Text {
  var rows: List<List<Text>> = [["Part", "Tonight", "Usually"]]
  for at, part in piece.parts {
    var row: List<Text> = [shown(part.name), shown(cast[at])]
    if cast[at] != part.dancer { row.push(shown(part.dancer)) }
    rows.push(row)
  }

  format_table(rows, [])
}

// A line for each part whose dancer tonight hasn't learned it.
fn warnings(piece: Piece, cast: [Text]) -> Text {
  var lines = ""
  for at, part in piece.parts {
    if cast[at] != part.dancer and not part.known_by.has(cast[at]) {
      lines.add("{shown(cast[at])} has yet to learn {shown(part.name)}.\n")
    }
  }

  lines
}
