// Finds what may be a slip in the company file. It may also be meant, so it's never refused.
import ./casting { Piece }
import ./company { Company, PieceEntry }

// Returns each skill that no part needs, with the dancers who have it, all in the file's order.
pub fn unneeded_skills(company: Company) -> Map<Text, Set<Text>> {
  needed = Set<Text>.of(company.needs())
  var holders = Map<Text, Set<Text>>()
  for dancer in company.dancers {
    for skill in dancer.skills {
      if not needed.has(skill) { holders.get_or_insert(skill, Set()).add(dancer.name) }
    }
  }

  holders
}

// Returns each part and dancer where the file says that they know it, but the old module doesn't
// list them as able to perform it. `piece` is what the module made of `entry`.
pub fn known_but_not_able(entry: PieceEntry, piece: Piece) -> List<(Text, Text)> {
  require piece.parts.size == entry.parts.size

  var found = List<(Text, Text)>()
  for at, part in entry.parts {
    for dancer in part.known_by {
      if not piece.parts[at].able.has(dancer) { found.push((part.name, dancer)) }
    }
  }

  found
}
