// Sets the old and the new plans side by side, and tries every absence against both.
import ./casting { Lesson, Piece }
import ./company { Company }
import ./layout { format_table, shown, shown_list }
import ./planner { Proposal }
import ./recasting { Moves, could_be_covered, recast }
import ./slips
import ./totals { Totals, old_and_new_totals }

// There's a proposal for each of the company's pieces, in order.
pub fn render(company: Company, proposals: [Proposal]) -> Text {
  var sections = proposals.map(piece_section) + [totals_section(proposals)]
  if slips_section(company, proposals) is some(section) { sections.push(section) }
  sections.join("\n")
}

fn piece_section(proposal: Proposal) -> Text {
  "== {shown(proposal.piece.name)} ==\n{lesson_table(proposal)}\n{absence_table(proposal)}"
}

fn lesson_table(proposal: Proposal) -> Text {
  var rows: List<List<Text>> = [["Part", "Dancer", "Old learner", "Hours", "New learner", "Hours"]]
  for at, part in proposal.piece.parts {
    var row: List<Text> = [shown(part.name), shown(part.dancer)]
    row += lesson_cells(proposal.old_plan.lessons[at])
    row += lesson_cells(proposal.new_plan.lessons[at])
    if proposal.new_plan.lessons[at] != proposal.core.lessons[at] { row.push("for new cover") }
    rows.push(row)
  }

  format_table(rows, [:left, :left, :left, :right, :left, :right])
}

pub fn lesson_cells(lesson: Lesson?) -> List<Text> {
  if lesson is some(given) { [shown(given.dancer), given.hours.text()] } else { ["-", "-"] }
}

fn absence_table(proposal: Proposal) -> Text {
  piece = proposal.piece
  var rows: List<List<Text>> = [["Away", "Old plan", "New plan"]]
  for absent, part in piece.parts {
    before = recast(piece, proposal.old_plan, absent).map(moves => chain_text(piece, moves))
    after = recast(piece, proposal.new_plan, absent).map(moves => chain_text(piece, moves))
    rows.push([
      shown(part.dancer),
      before else "NO COVER",
      after else "NO COVER: {obstacle(piece, absent)}",
    ])
  }

  format_table(rows, [])
}

pub fn chain_text(piece: Piece, moves: Moves) -> Text {
  steps = moves.map((at, dancer) => {
    verb = if piece.part_of(dancer) is none { "takes" } else { "moves to" }
    "{shown(dancer)} {verb} {shown(piece.parts[at].name)}"
  })

  steps.join(", ")
}

// Says why no plan can cover an absence.
pub fn obstacle(piece: Piece, absent: Size) -> Str {
  proved require absent < piece.parts.size, not could_be_covered(piece, absent)
  claim (result == "nobody else is able")
    == every dancer, _ in piece.parts[absent].able { dancer == piece.parts[absent].dancer }

  if piece.parts[absent].able.size == 1 {
    "nobody else is able"
  } else {
    "nobody able can be freed"
  }
}

fn verdict(totals: Totals) -> Text {
  if totals.uncovered_dancers.is_empty() { return "covers any one dancer's absence" }
  "can't do without {shown_list(totals.uncovered_dancers.keys())}"
}

fn totals_section(proposals: [Proposal]) -> Text {
  (before, after) = old_and_new_totals(proposals)
  absences = proposals.sum(proposal => proposal.piece.parts.size)
  core_hours = proposals.sum(proposal => proposal.core.hours())
  rows: List<List<Text>> = [
    ["", "Old plan", "New plan"],
    ["Absences covered, of {absences}", "{before.covered}", "{after.covered}"],
    ["Hours for the old cover", "{before.hours}", "{core_hours}"],
    ["Hours for new cover", "-", "{after.hours - core_hours}"],
    ["Hours in all", "{before.hours}", "{after.hours}"],
  ]

  """
    == All pieces ==
    {format_table(rows, [:left, :right, :right])}
    The old plan {verdict(before)}.
    The new plan {verdict(after)}.

    """
}

pub fn slips_section(company: Company, proposals: [Proposal]) -> Text? {
  var lines = Set<Text>()  // A dancer may be in one `known_by` twice, but gets one line.
  for skill, dancers in slips.unneeded_skills(company) {
    names = shown_list(dancers.keys())
    lines.add("No part needs the skill \"{shown(skill)}\" ({names}).")
  }

  for at, entry in company.pieces {
    for (part, dancer) in slips.known_but_not_able(entry, proposals[at].piece) {
      knows = "{shown(dancer)} knows {shown(part)}"
      lines.add("{shown(entry.name)}: {knows}, but isn't listed as able to perform it.")
    }
  }

  if lines.is_empty() { return none }
  "== Worth checking ==\n{lines.keys().join("\n")}\n"
}
