// Finds what may be a slip in the company file. It may also be meant, so it's never refused.
import ./casting { Piece }
import ./company { Company, Dancer, Name, PieceEntry }

// Returns each skill that no part needs, with the dancers who have it, all in the file's order.
pub fn unneeded_skills(company: Company) -> Map<Name, Set<Name>> {
  claim every _, names in result { not names.is_empty() }
  claim every skill: Name, name: Name {
    lists(result, skill, name)
      == (has_skill(company.dancers, name, skill) and not company.is_needed(skill))
  }

  needed = Set<Name>.of(company.needs())
  var holders = Map<Name, Set<Name>>()
  for at, dancer in company.dancers {
    invariant every skill: Name, name: Name {
      lists(holders, skill, name)
        == (has_skill(company.dancers[..at], name, skill) and not needed.has(skill))
    }

    spec before = holders
    for done, held in dancer.skills {
      invariant every skill: Name, name: Name {
        lists(holders, skill, name)
          == (lists(before, skill, name)
            or (name == dancer.name and dancer.skills[..done].has(skill) and not needed.has(skill)))
      }

      if not needed.has(held) { holders.get_or_insert(held, Set()).add(dancer.name) }
    }
  }

  holders
}

spec fn lists(holders: Map<Name, Set<Name>>, skill: Name, name: Name) -> Bool {
  holders.get(skill) is some(names) and names.has(name)
}

spec fn has_skill(dancers: [Dancer], name: Name, skill: Name) -> Bool {
  any dancer in dancers { dancer.name == name and dancer.skills.has(skill) }
}

// Returns each part and dancer where the file says that they know it, but the old module doesn't
// list them as able to perform it. `piece` is what the module made of `entry`.
pub fn known_but_not_able(entry: PieceEntry, piece: Piece) -> List<(Name, Name)> {
  require piece.parts.size == entry.parts.size
  claim every name: Name, dancer: Name {
    result.has((name, dancer)) == any at, part in entry.parts {
      part.name == name and part.known_by.has(dancer) and not piece.parts[at].able.has(dancer)
    }
  }

  var found = List<(Name, Name)>()
  for at, part in entry.parts {
    invariant every name: Name, dancer: Name {
      found.has((name, dancer)) == any done in 0..at {
        entry.parts[done].name == name
          and entry.parts[done].known_by.has(dancer)
          and not piece.parts[done].able.has(dancer)
      }
    }

    not_able = part.known_by.filter(dancer => not piece.parts[at].able.has(dancer))
    found += not_able.map(dancer => (part.name, dancer))
  }

  found
}
