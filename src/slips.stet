// Finds what may be a slip in the company file. It may also be meant, so it's never refused.
import ./casting { Piece }
import ./company { Company, Dancer, Name }

// Returns each skill that no part needs, with the dancers who have it, all in the file's order.
pub fn unneeded_skills(company: Company) -> Map<Name, Set<Name>> {
  claim every _, names in result { not names.is_empty() }
  claim every skill: Name, name: Name {
    lists(result, skill, name)
      == (has_skill(company.dancers, name, skill) and not company.is_needed(skill))
  }

  needed = Set<Name>.of(company.needs())
  var holders = Map<Name, Set<Name>>()
  for at, dancer in company.dancers {
    invariant every skill: Name, name: Name {
      lists(holders, skill, name)
        == (has_skill(company.dancers[..at], name, skill) and not needed.has(skill))
    }

    spec before = holders
    for done, held in dancer.skills {
      invariant every skill: Name, name: Name {
        lists(holders, skill, name)
          == (lists(before, skill, name)
            or (name == dancer.name and dancer.skills[..done].has(skill) and not needed.has(skill)))
      }

      if not needed.has(held) { holders.get_or_insert(held, Set()).add(dancer.name) }
    }
  }

  holders
}

spec fn lists(holders: Map<Name, Set<Name>>, skill: Name, name: Name) -> Bool {
  holders.get(skill) is some(names) and names.has(name)
}

spec fn has_skill(dancers: [Dancer], name: Name, skill: Name) -> Bool {
  any dancer in dancers { dancer.name == name and dancer.skills.has(skill) }
}

// Returns each part and dancer where the dancer knows the part, but the old module doesn't list
// them as able to perform it.
pub fn known_but_not_able(piece: Piece) -> List<(Text, Text)> {
  claim every name: Text, dancer: Text {
    result.has((name, dancer)) == any part in piece.parts {
      part.name == name and part.known_by.has(dancer) and not part.able.has(dancer)
    }
  }

  piece.parts.flat_map(part => {
    not_able = part.known_by.keys().filter(dancer => not part.able.has(dancer))
    not_able.map(dancer => (part.name, dancer))
  })
}
