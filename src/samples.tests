// Short ways to write pieces and plans in tests.
import ./casting { Lesson, Part, Piece, Plan, Price }

// A part that's named after its usual dancer, and that `others` could learn. Those who need no
// hours know it already.
pub fn part(dancer: Str, others: [(Text, Price)]) -> Part {
  var able = Map<Text, Price>()
  for (other, hours) in others { able[other] = hours }
  able[dancer] = 0
  known_by = Set.of(others.filter(((_, hours)) => hours == 0).map(((other, _)) => other))
  Part { name: "{dancer}'s part", dancer, able, known_by }
}

pub fn piece_of(take parts: List<Part>) -> Piece {
  Piece("Sample", parts) catch _ { panic("the sample is miscast") }
}

pub const usual_trio: List<Text> = ["Ann", "Bo", "Cy"]
pub const trio_and_spares: List<Text> = ["Ann", "Bo", "Cy", "Sam", "Tom"]

// Sam and Tom are spare, and everyone is able to perform every part.
pub fn trio() -> Piece {
  piece_of(usual_trio.map(name => part(name, trio_and_spares.map(other => (other, 1)))))
}

// A plan with a learner for each part, or "" for none.
pub fn plan_of(piece: Piece, learners: [Text]) -> Plan {
  lessons = List.filled_by(learners.size, at => {
    piece.parts[at].able.get(learners[at]).map(hours => Lesson { dancer: learners[at], hours })
  })

  Plan { lessons }
}

// The opposite of `plan_of`.
pub fn learners_of(plan: Plan) -> List<Text> { plan.lessons.map(lesson => lesson?.dancer else "") }
