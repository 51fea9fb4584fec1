const dancers: List<Dancer> = [
  Dancer { name: "Ann", mode: :wheelchair, skills: ["tilts", "speech"] },
  Dancer { name: "Bo", mode: :wheelchair, hours_per_minute: 0.3, skills: ["tilts"] },
  Dancer { name: "Tom", mode: :standing, skills: ["speech"] },
  Dancer { name: "Sam", mode: :standing },
]

const lead = PartEntry { name: "Lead", dancer: "Ann", minutes: 2, only: none }
const echo = PartEntry { name: "Echo", dancer: "Bo", minutes: 1, only: none }

// These tests run the real Python, for the first part of a duet.
fn consult_on(part: PartEntry) -> (Map<Text, Price>, Lesson?) {
  (piece, plan) = consult(dancers, PieceEntry { name: "Duet", parts: [part, echo] })
  (piece.parts[0].able, plan.lessons[0])
}

test "a price follows pace and translation, and is rounded up to a quarter hour" {
  (able, _) = consult_on(lead)
  expect able.keys() == ["Ann", "Bo", "Tom", "Sam"] and able.values() == [0, 0.75, 3, 3]
}

test "the old rule passes over a cheaper dancer in the piece, and a tie goes to the first listed" {
  expect consult_on(lead).1 == Lesson { dancer: "Tom", hours: 3 }
}

test "a part that's already known takes no hours" {
  expect consult_on(PartEntry { ..lead, known_by: ["Sam"] }).1 == Lesson { dancer: "Sam", hours: 0 }
}

test "a dancer needs every one of a part's skills" {
  expect consult_on(PartEntry { ..lead, needs: ["speech"] }).0.keys() == ["Ann", "Tom"]
  expect consult_on(PartEntry { ..lead, needs: ["speech", "tilts"] }).0.keys() == ["Ann"]
}

test "knowing a part doesn't make a dancer able to perform it" {
  (able, understudy) = consult_on(PartEntry { ..lead, only: :wheelchair, known_by: ["Sam"] })
  expect able.keys() == ["Ann", "Bo"] and understudy is none
}

// This replaces the Python's answer for a solo.
fn consult_answering(able: [(Text, Hours)], understudy: Text?) {
  OldModule.list_parts.answer_next([Listing { able: Map.of_pairs(able), understudy }])
  _ = consult(dancers, PieceEntry { name: "Solo", parts: [lead] })
}

test "a wrong answer from the old module is refused" {
  expect consult_answering([("Ann", 0), ("Zed", 1)], none) fails BadListing.stranger("Zed")
  expect consult_answering([("Ann", 0), ("Bo", -1)], none) fails BadListing.bad_price("Bo", "Lead")
  expect consult_answering([("Ann", 0)], "Bo") fails BadListing.bad_understudy("Bo", "Lead")
  expect consult_answering([("Ann", 0)], "Ann") fails BadListing.bad_understudy("Ann", "Lead")

  OldModule.list_parts.answer_next([])
  expect consult_on(lead) fails BadListing.wrong_count
}
