// What the report, the sheet and the cast list share: their headings and their ending.
import ./company { Company }
import ./layout { shown, shown_list }
import ./planner { Proposal }
import ./slips

// The body ends with a newline.
pub fn section(heading: Str, body: Str) -> Text { "== {shown(heading)} ==\n{body}" }

// Joins the sections, and ends with "Worth checking" if there are any slips.
pub fn whole_output(take sections: List<Text>, company: Company, proposals: [Proposal]) -> Text {
  if slips_section(company, proposals) is some(last) { sections.push(last) }
  sections.join("\n")
}

fn slips_section(company: Company, proposals: [Proposal]) -> Text? {
  // Each slip is found once. But no line is printed twice, and two different slips can read the
  // same if a name has some of a line's own words or punctuation in it.
  var lines = Set<Text>()
  for skill, dancers in slips.unneeded_skills(company) {
    names = shown_list(dancers.keys())
    lines.add("No part needs the skill \"{shown(skill)}\" ({names}).")
  }

  for proposal in proposals {
    for (part, dancer) in slips.known_but_not_able(proposal.piece) {
      knows = "{shown(dancer)} knows {shown(part)}"
      lines.add("{shown(proposal.piece.name)}: {knows}, but isn't listed as able to perform it.")
    }
  }

  if lines.is_empty() { return none }
  section("Worth checking", "{lines.keys().join("\n")}\n")
}
