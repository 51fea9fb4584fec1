// The company file, which lists the dancers, the pieces and who usually performs what.
import json { Json }
import unicode

pub type Name = Text
  where not legible(it).is_empty(), "can't be blank",
    not it.chars.any(c => c.is_unsafe_to_print()), "can't have control characters"

// The upper bound keeps any price that's made from two of these within a Decimal.
pub type Positive = Decimal(2) where 0 < it <= 1_000_000
pub type Mode = wheelchair | standing

pub data Dancer {
  name: Name,
  mode: Mode,
  hours_per_minute: Positive = 1,  // the rehearsal that they need for each minute of a new part
  skills: List<Name> = [],
}

pub data PartEntry {
  name: Name,
  dancer: Name,
  minutes: Positive,
  only: Mode?,
  needs: List<Name> = [],
  known_by: List<Name> = [],
}

// A piece as the file describes it, before anyone has worked out who can perform its parts.
pub data PieceEntry { name: Name, parts: List<PartEntry> }

pub data Company { dancers: List<Dancer>, pieces: List<PieceEntry> }
Company is Json

pub type Mistake =
  | repeated_dancer(Text)
  | repeated_piece(Text)
  | repeated_part(piece: Text, part: Text)
  | unknown_dancer(piece: Text, dancer: Text)
  | two_spellings(earlier: Text, later: Text)

pub Mistake is Shown {
  fn text(self) -> Text {
    match self {
      :repeated_dancer(name) => "two dancers are named {name}"
      :repeated_piece(name) => "two pieces are named {name}"
      :repeated_part(piece, part) => "{piece}: two parts are named {part}"
      :unknown_dancer(piece, dancer) => "{piece}: no dancer is named \"{dancer}\""
      :two_spellings(earlier, later) => "the skill \"{earlier}\" is also spelled \"{later}\""
    }
  }
}

pub spec fn Company.is_needed(self, skill: Name) -> Bool {
  any piece in @pieces {
    any part in piece.parts { part.needs.has(skill) }
  }
}

spec fn Company.spells(self, skill: Name) -> Bool {
  @is_needed(skill) or any dancer in @dancers { dancer.skills.has(skill) }
}

pub fn Company.parse(source: [u8]) -> Company {
  // No skill is spelled in two ways that read the same, anywhere in the file.
  claim if succeeds {
    every one: Name, other: Name {
      if result.spells(one) and result.spells(other) and reading(one) == reading(other) {
        one == other
      }
    }
  }

  company = json.decode_strict<Company>(source)
  dancers = company.dancers.map(dancer => dancer.name)
  if first_repeat(dancers) is some(name) { fail Mistake.repeated_dancer(name) }
  if first_repeat(company.pieces.map(piece => piece.name)) is some(name) {
    fail Mistake.repeated_piece(name)
  }

  for piece in company.pieces { piece.check_names(dancers) }
  check_spellings(company.dancers.flat_map(dancer => dancer.skills) + company.needs())
  company
}

// The skills that the parts of all the pieces need, in the file's order and with any repeats.
pub fn Company.needs(self) -> List<Name> {
  claim every skill: Name { result.has(skill) == @is_needed(skill) }

  @pieces.flat_map(piece => piece.parts.flat_map(part => part.needs))
}

fn PieceEntry.check_names(self, dancers: [Name]) {
  if first_repeat(@parts.map(part => part.name)) is some(name) {
    fail Mistake.repeated_part(@name, name)
  }

  for part in @parts {
    for name in part.known_by + [part.dancer] {
      if not dancers.has(name) { fail Mistake.unknown_dancer(@name, name) }
    }
  }
}

// The old module matches skills exactly, so it would take a second spelling for another skill.
fn check_spellings(skills: [Name]) {
  claim succeeds == every one in skills {
    every other in skills {
      if reading(one) == reading(other) { one == other }
    }
  }

  var spellings = Map<Text, Name>()
  for at, skill in skills {
    invariant every seen in skills[..at] { spellings.get(reading(seen)) == seen }
    invariant every key, seen in spellings { skills[..at].has(seen) and reading(seen) == key }

    earlier = spellings.get_or_insert(reading(skill), skill)
    if earlier != skill { fail Mistake.two_spellings(earlier, skill) }
  }
}

// Names are compared loosely, since a dancer who's entered twice would count as her own spare.
fn first_repeat(names: [Name]) -> Text? {
  var seen = Set<Text>()
  for name in names {
    if not seen.add(reading(name)) { return name }
  }

  none
}

// Two names have the same reading if they differ only in case, spacing or invisible characters.
fn reading(name: Str) -> Text { unicode.name_key(legible(name)) }

// What a reader sees of a name: its visible characters, with one space between words.
fn legible(name: Str) -> Text {
  var visible = ""
  for char in name.chars {
    if not unicode.is_default_ignorable(char) { visible.push_char(char) }
  }

  unicode.words(visible).join(" ")
}
