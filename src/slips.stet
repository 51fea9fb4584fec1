// Finds what may be a slip in the company file. It may also be meant, so it's never refused.
import ./company { Company }

// Returns each skill that no part needs, with the dancers who have it, all in the file's order.
pub fn unneeded_skills(company: Company) -> Map<Text, Set<Text>> {
  needed = Set<Text>.of(company.needs())
  var holders = Map<Text, Set<Text>>()
  for dancer in company.dancers {
    for skill in dancer.skills {
      if not needed.has(skill) { holders.get_or_insert(skill, Set()).add(dancer.name) }
    }
  }

  holders
}
