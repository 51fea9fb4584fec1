import ./samples { part, piece_of, plan_of }

test "the usual cast has to be able, with one part each" {
  expect Piece("Duet", [part("Ann", []), part("Ann", [])]) fails Miscast.two_parts("Ann")
  lead = Part { name: "Lead", dancer: "Ann", able: Map(), known_by: Set() }
  expect Piece("Solo", [lead]) fails Miscast.not_able("Ann", "Lead")
}

test "a plan takes the sum of its lessons' hours" {
  piece = piece_of([part("Ann", [("Sam", 1.25)]), part("Bo", []), part("Cy", [("Sam", 2)])])
  expect plan_of(piece, ["Sam", "", "Sam"]).hours() == 3.25
}

test "a plan fits only with listed dancers at their listed prices" {
  piece = piece_of([part("Ann", [("Sam", 2)])])
  expect plan_of(piece, ["Sam"]).fits(piece)
  expect not Plan { lessons: [Lesson { dancer: "Tom", hours: 2 }] }.fits(piece)
  expect not Plan { lessons: [Lesson { dancer: "Sam", hours: 1 }] }.fits(piece)
  expect not Plan { lessons: [] }.fits(piece)
}
