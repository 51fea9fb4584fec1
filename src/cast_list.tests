import ./main { example, example_cast_list, rehearsed_trio, run_without }

with main

test "the example's cast list" {
  expect run_without(["Dev"], example) == 0 and Stdout.out == example_cast_list
}

test "a piece with its usual cast still has a section" {
  expect run_without(["Bo"], example) == 0
  expect Stdout.out == """
    == Estuary ==
    Part   Tonight  Usually
    Tide   Amara
    Eddy   Cleo     Bo
    Reed   Finn     Cleo
    Heron  Dev
    Cleo has yet to learn Eddy.
    Finn has yet to learn Reed.

    == Night Shift ==
    Part    Tonight  Usually
    Porter  Esme
    Baker   Finn
    Radio   Dev

    == All pieces ==
    Pieces that can go on: 2 of 2

    """
}

test "a piece with no parts can go on" {
  company = `{"dancers": [{"name": "Ann", "mode": "standing"}],`
    + ` "pieces": [{"name": "Interval", "parts": []}]}`
  expect run_without(["Ann"], company) == 0
  expect Stdout.out
    == "== Interval ==\nPart  Tonight  Usually\n\n== All pieces ==\nPieces that can go on: 1 of 1\n"
}

test "the order of those who are away doesn't matter, and a name given twice counts once" {
  expect run_without(each(["Esme", "Amara", "Esme"], ["Amara", "Amara", "Esme"]), example) == 0
  expect Stdout.out == """
    == Estuary ==
    Part   Tonight  Usually
    Tide   Bo       Amara
    Eddy   Cleo     Bo
    Reed   Finn     Cleo
    Heron  Dev
    Bo has yet to learn Tide.
    Cleo has yet to learn Eddy.
    Finn has yet to learn Reed.

    == Night Shift ==
    Part    Tonight  Usually
    Porter  Bo       Esme
    Baker   Finn
    Radio   Dev
    Bo has yet to learn Porter.

    == All pieces ==
    Pieces that can go on: 2 of 2

    """
}

test "two absences from one piece are both covered, and slips are still pointed out" {
  company = """
    \{"dancers": [
      \{"name": "Amara", "mode": "wheelchair", "skills": ["tilts"]},
      \{"name": "Bo", "mode": "wheelchair", "skills": ["tilts"]},
      \{"name": "Cleo Marie", "mode": "standing"},
      \{"name": "Dev", "mode": "standing"},
      \{"name": "Esme", "mode": "wheelchair"},
      \{"name": "Finn", "mode": "standing", "skills": ["lifts"]}],
     "pieces": [
      \{"name": "Harbor", "parts": [
        \{"name": "Buoy", "dancer": "Amara", "minutes": 6, "only": "wheelchair", "needs": ["tilts"]},
        \{"name": "Wake", "dancer": "Bo", "minutes": 4, "only": "wheelchair"},
        \{"name": "Mast", "dancer": "Cleo Marie", "minutes": 5, "only": "standing"},
        \{"name": "Gull", "dancer": "Dev", "minutes": 2, "only": "standing"}]}]}
    """

  expect run_without(["Cleo Marie", "Amara"], company) == 0
  expect Stdout.out == """
    == Harbor ==
    Part  Tonight  Usually
    Buoy  Bo       Amara
    Wake  Esme     Bo
    Mast  Finn     Cleo Marie
    Gull  Dev
    Bo has yet to learn Buoy.
    Esme has yet to learn Wake.
    Finn has yet to learn Mast.

    == All pieces ==
    Pieces that can go on: 1 of 1

    == Worth checking ==
    No part needs the skill "lifts" (Finn).

    """
}

test "the cast list says who has yet to learn their part" {
  // The lessons on the example's sheet for 14 hours have been given.
  taught = example
    .replace(`"Bo", "minutes": 4`, `"Bo", "minutes": 4, "known_by": ["Cleo"]`)
    .replace(`"minutes": 3`, `"minutes": 3, "known_by": ["Finn"]`)
    .replace(`"minutes": 6`, `"minutes": 6, "known_by": ["Bo"]`)

  expect run_without(["Amara"], taught, hours: "14") == 0
  expect Stdout.out == """
    == Estuary ==
    Part   Tonight  Usually
    Tide   Bo       Amara
    Eddy   Cleo     Bo
    Reed   Finn     Cleo
    Heron  Dev
    Bo has yet to learn Tide.

    == Night Shift ==
    Part    Tonight  Usually
    Porter  Esme
    Baker   Finn
    Radio   Dev

    == All pieces ==
    Pieces that can go on: 2 of 2

    """
}

const duet = """
  \{"dancers": [
    \{"name": "Amara", "mode": "wheelchair"},
    \{"name": "Bo", "mode": "wheelchair", "hours_per_minute": 0.5},
    \{"name": "Esme", "mode": "wheelchair"}],
   "pieces": [
    \{"name": "Duet", "parts": [
      \{"name": "Call", "dancer": "Amara", "minutes": 4},
      \{"name": "Answer", "dancer": "Bo", "minutes": 10}]}]}
  """

test "the cast list makes the new plan's recasting" {
  expect run_without(["Amara"], duet) == 0
  expect Stdout.out == """
    == Duet ==
    Part    Tonight  Usually
    Call    Bo       Amara
    Answer  Esme     Bo
    Bo has yet to learn Call.
    Esme has yet to learn Answer.

    == All pieces ==
    Pieces that can go on: 1 of 1

    """
}

test "with hours, the cast list makes the sheet's recasting instead" {
  expect run_without(["Amara"], duet, hours: "4") == 0
  expect Stdout.out == """
    == Duet ==
    Part    Tonight  Usually
    Call    Esme     Amara
    Answer  Bo
    Esme has yet to learn Call.

    == All pieces ==
    Pieces that can go on: 1 of 1

    """
}

test "a spare dancer who knows the part saves the piece when its learner is away" {
  company = example.replace(`["Cleo"]`, `["Cleo", "Amara"]`)
  expect run_without(["Finn", "Amara"], company) == 0
  expect Stdout.out == """
    == Estuary ==
    CAN'T GO ON with Amara, Finn away.

    == Night Shift ==
    Part    Tonight  Usually
    Porter  Esme
    Baker   Cleo     Finn
    Radio   Dev

    == All pieces ==
    Pieces that can go on: 1 of 2

    """
}

test "of the dancers who know a part, the one who makes the fewest changes takes it" {
  company = """
    \{"dancers": [
      \{"name": "Ann", "mode": "standing", "skills": ["lifts"]},
      \{"name": "Cy", "mode": "standing", "skills": ["lifts"]},
      \{"name": "Bo", "mode": "standing", "skills": ["lifts"]},
      \{"name": "Di", "mode": "standing"},
      \{"name": "Sam", "mode": "standing", "skills": ["lifts"]},
      \{"name": "Tia", "mode": "standing", "hours_per_minute": 0.5},
      \{"name": "Uma", "mode": "wheelchair"}],
     "pieces": [
      \{"name": "Orchard", "parts": [
        \{"name": "Root", "dancer": "Ann", "minutes": 6, "needs": ["lifts"],
         "known_by": ["Uma", "Cy", "Sam", "Bo"]},
        \{"name": "Bough", "dancer": "Cy", "minutes": 5, "known_by": ["Di"]},
        \{"name": "Leaf", "dancer": "Di", "minutes": 3, "known_by": ["Tia"]},
        \{"name": "Pip", "dancer": "Bo", "minutes": 4}]}]}
    """

  expect run_without(each(["Ann", "Sam"], ["Sam", "Ann"]), company) == 0
  expect Stdout.out == """
    == Orchard ==
    Part   Tonight  Usually
    Root   Bo       Ann
    Bough  Cy
    Leaf   Di
    Pip    Tia      Bo
    Tia has yet to learn Pip.

    == All pieces ==
    Pieces that can go on: 1 of 1

    == Worth checking ==
    Orchard: Uma knows Root, but isn't listed as able to perform it.

    """
}

test "two parts that share a learner are both filled if someone else knows one" {
  gus = `{"name": "Gus", "mode": "standing", "hours_per_minute": 2, "skills": ["lifts"]}`
  company = example
    .replace(`1.5, "skills": ["lifts"]}`, `1.5, "skills": ["lifts"]}, ` + gus)
    .replace(`"Bo", "minutes": 4`, `"Bo", "minutes": 4, "known_by": ["Finn"]`)
    .replace(`"minutes": 10`, `"minutes": 10, "known_by": ["Finn", "Gus"]`)

  expect run_without(["Bo", "Dev"], company) == 0
  expect Stdout.out == """
    == Estuary ==
    Part   Tonight  Usually
    Tide   Amara
    Eddy   Finn     Bo
    Reed   Cleo
    Heron  Gus      Dev

    == Night Shift ==
    CAN'T GO ON with Dev, Bo away.

    == All pieces ==
    Pieces that can go on: 1 of 2

    """
}

test "with hours, the cast list may fill a gap that the sheet shows" {
  company = rehearsed_trio.replace(`, "known_by": ["Dev"]`, "")
  expect run_without(["Amara"], company, hours: "3") == 0
  expect Stdout.out == """
    == Estuary ==
    Part  Tonight  Usually
    Tide  Cleo     Amara
    Eddy  Bo
    Reed  Dev      Cleo
    Dev has yet to learn Reed.

    == All pieces ==
    Pieces that can go on: 1 of 1

    """
}

test "a piece can't go on if its recastings need someone twice, or someone who is away" {
  // Cleo moves over for either Bo or Dev, and Finn, who is spare in Estuary, fills in behind her.
  (other, named) = each(("Dev", "Bo, Dev"), ("Cleo", "Bo, Cleo"), ("Finn", "Bo, Finn"))
  expect run_without([other, "Bo"], example) == 0
  expect Stdout.out.starts_with("== Estuary ==\nCAN'T GO ON with {named} away.\n\n")
}

test "a piece that can't go on names its own absent dancers, in the order of their parts" {
  expect run_without(["Dev", "Esme"], example, hours: "14") == 0
  expect Stdout.out == """
    == Estuary ==
    CAN'T GO ON with Dev away.

    == Night Shift ==
    CAN'T GO ON with Esme, Dev away.

    == All pieces ==
    Pieces that can go on: 0 of 2

    """
}

test "a piece that can't go on also names the others whom it could have called on" {
  // Esme is only Eddy's old learner, so Estuary doesn't miss her.
  expect run_without(["Finn", "Bo", "Esme"], example) == 0
  expect Stdout.out == """
    == Estuary ==
    CAN'T GO ON with Bo, Finn away.

    == Night Shift ==
    CAN'T GO ON with Esme, Finn, Bo away.

    == All pieces ==
    Pieces that can go on: 0 of 2

    """
}

test "the others are named in the file's order, and only if they're able and know a part" {
  company = """
    \{"dancers": [
      \{"name": "Ann", "mode": "standing", "skills": ["lifts"]},
      \{"name": "Uma", "mode": "wheelchair"},
      \{"name": "Tia", "mode": "standing", "skills": ["lifts"]},
      \{"name": "Sam", "mode": "standing", "skills": ["lifts"]},
      \{"name": "Vic", "mode": "standing", "skills": ["lifts"]}],
     "pieces": [
      \{"name": "Solo", "parts": [
        \{"name": "Lead", "dancer": "Ann", "minutes": 6, "needs": ["lifts"],
         "known_by": ["Sam", "Uma", "Tia"]}]},
      \{"name": "Interval", "parts": []}]}
    """

  expect run_without(["Vic", "Sam", "Uma", "Tia", "Ann"], company) == 0
  expect Stdout.out == """
    == Solo ==
    CAN'T GO ON with Ann, Tia, Sam away.

    == Interval ==
    Part  Tonight  Usually

    == All pieces ==
    Pieces that can go on: 1 of 2

    == Worth checking ==
    Solo: Uma knows Lead, but isn't listed as able to perform it.

    """
}
