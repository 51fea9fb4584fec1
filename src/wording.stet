// The words that the report and the sheet both use for a lesson, a recasting and a gap.
import ./casting { Lesson, Piece }
import ./layout { shown }
import ./recasting { Moves, could_be_covered }

pub fn lesson_cells(lesson: Lesson?) -> List<Text> {
  if lesson is some(given) { [shown(given.dancer), given.hours.text()] } else { ["-", "-"] }
}

pub fn chain_text(piece: Piece, moves: Moves) -> Text {
  steps = moves.map((at, dancer) => {
    verb = if piece.part_of(dancer) is none { "takes" } else { "moves to" }
    "{shown(dancer)} {verb} {shown(piece.parts[at].name)}"
  })

  steps.join(", ")
}

// Says why no plan can cover an absence.
pub fn obstacle(piece: Piece, absent: Size) -> Str {
  proved require absent < piece.parts.size, not could_be_covered(piece, absent)
  claim (result == "nobody else is able")
    == every dancer, _ in piece.parts[absent].able { dancer == piece.parts[absent].dancer }

  if piece.parts[absent].able.size == 1 {
    "nobody else is able"
  } else {
    "nobody able can be freed"
  }
}
