// A piece as the planner sees it, and a plan of who learns which of its parts.

pub type Hours = Decimal(2)

// The bound is far above any real price. It's there so that totals can't overflow.
pub type Price = Hours where 0 <= it <= 1_000_000

pub data Part {
  name: Text,
  dancer: Text,  // who performs it when nobody is away
  // everyone who is listed as able to perform it, with their hours to learn it
  able: Map<Text, Price>,
  known_by: Set<Text>,  // who has learned it already, whether or not they're able
}

// The most parts in a piece, and the most names in all of their lists together. It's far above any
// real piece, and keeps the search's numbers in range.
pub const max_entries = 700_000_000

pub type Piece { pub readonly name: Text, pub readonly parts: List<Part> }
  claim every part in @parts { part.able.has(part.dancer) }
  claim every i in 0..@parts.size {
    every j in 0..i { @parts[i].dancer != @parts[j].dancer }
  }

  claim @parts.size <= max_entries and @parts.sum(part => part.able.size) <= max_entries

pub type Miscast = not_able(dancer: Text, part: Text) | two_parts(dancer: Text) | too_large

pub Miscast is Shown {
  fn text(self) -> Text {
    match self {
      :not_able(dancer, part) =>
        "{dancer} is cast as {part}, but isn't listed as able to perform it"
      :two_parts(dancer) => "{dancer} is cast in two parts"
      :too_large => "the piece is too large to plan"
    }
  }
}

pub fn Piece.new(name: Str, take parts: List<Part>) -> Piece {
  claim if succeeds { result.name == name and identical(result.parts, parts) }
  claim if fails :too_large {
    parts.size > max_entries or parts.sum(part => part.able.size) > max_entries
  }

  if parts.size > max_entries or parts.sum(part => part.able.size) > max_entries {
    fail Miscast.too_large
  }

  for at, part in parts {
    if not part.able.has(part.dancer) { fail Miscast.not_able(part.dancer, part.name) }
    if parts[..at].any(other => other.dancer == part.dancer) { fail Miscast.two_parts(part.dancer) }
  }

  Piece { name, parts }
}

// Returns the position of a dancer's usual part, or none if they're spare in this piece.
pub fn Piece.part_of(self, dancer: Str) -> Size? {
  @parts.find_where(part => part.dancer == dancer)
}

pub data Lesson { dancer: Text, hours: Price }

// Says who learns each part, in the piece's order. With one dancer away, a second learner for a
// part would never cover more. What makes a chain is that a learner may have a part of their own.
pub data Plan { lessons: List<Lesson?> }

// A plan's hours, in hundredths.
pub spec fn Plan.units(self) -> Int { @lessons.sum(lesson => lesson?.hours.units else 0) }

pub fn Plan.hours(self) -> Hours {
  claim result.units == @units()

  @lessons.sum(lesson => lesson?.hours else 0)
}

// Every lesson is for a dancer who is listed as able to perform the part, at the listed price.
pub fn Plan.fits(self, piece: Piece) -> Bool {
  @lessons.size == piece.parts.size and every at in 0..@lessons.size {
    @lessons[at] is not some(lesson) or piece.parts[at].able.get(lesson.dancer) == lesson.hours
  }
}

// The old module's rule: nobody who is in the piece learns another of its parts.
pub spec fn Plan.has_only_spares(self, piece: Piece) -> Bool {
  every lesson in @lessons {
    lesson is not some(given) or piece.part_of(given.dancer) is none
  }
}

// A cast names a dancer for each part, in the piece's order. It's valid if each of them is listed
// as able to perform their part, and nobody has two parts.
pub spec fn is_valid_cast(piece: Piece, cast: [Text]) -> Bool {
  cast.size == piece.parts.size and every at in 0..cast.size {
    piece.parts[at].able.has(cast[at])
      and every other in 0..cast.size { other == at or cast[other] != cast[at] }
  }
}

// Each part has its usual dancer or its learner.
pub spec fn follows_plan(piece: Piece, plan: Plan, cast: [Text]) -> Bool {
  cast.size == piece.parts.size == plan.lessons.size and every at in 0..cast.size {
    cast[at] == piece.parts[at].dancer or plan.lessons[at]?.dancer == cast[at]
  }
}
