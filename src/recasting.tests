import ./samples { part, piece_of, plan_of }

// Returns the moves when Ann is away from a trio with Bo and Cy, in which Sam is spare.
fn without_ann(learners: [Text]) -> List<(Size, Text)>? {
  names: List<Text> = ["Ann", "Bo", "Cy"]
  piece = piece_of(names.map(name => part(name, [("Ann", 1), ("Bo", 1), ("Cy", 1), ("Sam", 1)])))
  moves = try recast(piece, plan_of(piece, learners), 0)
  moves.map((at, dancer) => (at, dancer))
}

test "a spare dancer steps in" { expect without_ann(["Sam", "Sam", ""]) == [(0, "Sam")] }

test "dancers move over until a spare one fills in" {
  expect without_ann(["Cy", "Sam", "Bo"]) == [(0, "Cy"), (2, "Bo"), (1, "Sam")]
}

test "nobody has learned the part" { expect without_ann(["", "Sam", "Sam"]) is none }

test "nobody can fill in behind the dancer who moves" {
  expect without_ann(["Bo", "", "Sam"]) is none
}

test "a chain can't use the absent dancer" { expect without_ann(["Bo", "Ann", "Sam"]) is none }

test "a chain can't use a dancer twice" { expect without_ann(["Bo", "Cy", "Bo"]) is none }
