import ./samples { plan_of, trio }

// Returns the moves when Ann is away from the trio.
fn without_ann(learners: [Text]) -> List<(Size, Text)>? {
  moves = try recast(trio(), plan_of(trio(), learners), 0)
  moves.map((at, dancer) => (at, dancer))
}

test "a spare dancer steps in" { expect without_ann(["Sam", "Sam", ""]) == [(0, "Sam")] }

test "dancers move over until a spare one fills in" {
  expect without_ann(["Cy", "Sam", "Bo"]) == [(0, "Cy"), (2, "Bo"), (1, "Sam")]
}

test "nobody has learned the part" { expect without_ann(["", "Sam", "Sam"]) is none }

test "nobody can fill in behind the dancer who moves" {
  expect without_ann(["Bo", "", "Sam"]) is none
}

test "a chain can't use the absent dancer" { expect without_ann(["Bo", "Ann", "Sam"]) is none }

test "a chain can't use a dancer twice" { expect without_ann(["Bo", "Cy", "Bo"]) is none }
