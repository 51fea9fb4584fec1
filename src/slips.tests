import ./legacy
import ./main { example, example_report, run_on, worth_checking }

with main

test "a mistyped skill is pointed out, and the plan still goes by what was typed" {
  expect run_on(example.replace(`0.5, "skills": ["lifts"]`, `0.5, "skills": ["lift"]`)) == 0
  expect Stdout.out == """
    == Estuary ==
    Part   Dancer  Old learner  Hours  New learner  Hours
    Tide   Amara   -                -  Bo            6.00  for new cover
    Eddy   Bo      Esme          5.00  Cleo          3.00
    Reed   Cleo    Finn          4.50  Dev           3.00
    Heron  Dev     Finn         15.00  Finn         15.00

    Away   Old plan          New plan
    Amara  NO COVER          Bo moves to Tide, Cleo moves to Eddy, Dev moves to Reed, Finn takes Heron
    Bo     Esme takes Eddy   Cleo moves to Eddy, Dev moves to Reed, Finn takes Heron
    Cleo   Finn takes Reed   Dev moves to Reed, Finn takes Heron
    Dev    Finn takes Heron  Finn takes Heron

    == Night Shift ==
    Part    Dancer  Old learner  Hours  New learner  Hours
    Porter  Esme    Bo            4.50  Bo            4.50
    Baker   Finn    Cleo          0.00  Cleo          0.00
    Radio   Dev     -                -  -                -

    Away  Old plan          New plan
    Esme  Bo takes Porter   Bo takes Porter
    Finn  Cleo takes Baker  Cleo takes Baker
    Dev   NO COVER          NO COVER: nobody else is able

    == All pieces ==
                             Old plan  New plan
    Absences covered, of 7          5         6
    Hours for the old cover     29.00     25.50
    Hours for new cover             -      6.00
    Hours in all                29.00     31.50

    The old plan can't do without Amara, Dev.
    The new plan can't do without Dev.

    == Worth checking ==
    No part needs the skill "lift" (Cleo).

    """
}

test "nothing is pointed out when each skill is needed in some piece" {
  company = """
    \{"dancers": [\{"name": "Ann", "mode": "standing", "skills": ["lifts", "lifts"]},
                 \{"name": "Bo", "mode": "wheelchair", "skills": ["lifts", "tilts"]}],
     "pieces": [
      \{"name": "Dusk", "parts": [
        \{"name": "Moth", "dancer": "Ann", "minutes": 4, "needs": ["lifts"],
         "known_by": ["Ann", "Bo"]}]},
      \{"name": "Dawn", "parts": [
        \{"name": "Lark", "dancer": "Bo", "minutes": 5, "needs": ["tilts"]}]}]}
    """

  expect run_on(company) == 0
  expect Stdout.out == """
    == Dusk ==
    Part  Dancer  Old learner  Hours  New learner  Hours
    Moth  Ann     Bo            0.00  Bo            0.00

    Away  Old plan       New plan
    Ann   Bo takes Moth  Bo takes Moth

    == Dawn ==
    Part  Dancer  Old learner  Hours  New learner  Hours
    Lark  Bo      -                -  -                -

    Away  Old plan  New plan
    Bo    NO COVER  NO COVER: nobody else is able

    == All pieces ==
                             Old plan  New plan
    Absences covered, of 2          1         1
    Hours for the old cover      0.00      0.00
    Hours for new cover             -      0.00
    Hours in all                 0.00      0.00

    The old plan can't do without Bo.
    The new plan can't do without Bo.

    """
}

test "with no pieces, no skill is needed" {
  dancers = `{"name": "Zoe", "mode": "standing", "skills": ["tap", "aerial", "tap"]},`
    + `{"name": "Al", "mode": "standing", "skills": ["mime", "tap"]}`
  expect run_on(`{"pieces": [], "dancers": [` + dancers + "]}") == 0
  expect Stdout.out.ends_with(worth_checking([
    `No part needs the skill "tap" (Zoe, Al).`,
    `No part needs the skill "aerial" (Zoe).`,
    `No part needs the skill "mime" (Al).`,
  ]))
}

test "a dancer who knows a part but isn't able is pointed out, and changes nothing above" {
  needs = `"needs": ["signing"]`
  expect run_on(example.replace(needs, needs + `, "known_by": ["Cleo"]`)) == 0
  expect Stdout.out
    == example_report
      + worth_checking(["Night Shift: Cleo knows Radio, but isn't listed as able to perform it."])
}

test "what's pointed out comes in the file's order, with no line twice" {
  company = """
    \{"dancers": [
      \{"name": "Cy", "mode": "standing", "skills": ["tap", "lifts", "aerial", "tap"]},
      \{"name": "Ann", "mode": "wheelchair", "skills": ["tilts", "aerial"]},
      \{"name": "Bo", "mode": "standing", "hours_per_minute": 2, "skills": ["speech", "tap"]},
      \{"name": "Di", "mode": "wheelchair", "hours_per_minute": 0.5, "skills": ["tilts"]}],
     "pieces": [
      \{"name": "Thaw", "parts": [
        \{"name": "Ice", "dancer": "Ann", "minutes": 6, "only": "wheelchair",
         "known_by": ["Bo", "Di", "Cy", "Bo"]},
        \{"name": "Brook", "dancer": "Cy", "minutes": 2, "needs": ["lifts"], "known_by": ["Ann"]}]},
      \{"name": "Aside", "parts": [
        \{"name": "Voice", "dancer": "Bo", "minutes": 3, "needs": ["speech"],
         "known_by": ["Bo", "Di"]}]}]}
    """

  expect run_on(company) == 0
  expect Stdout.out == """
    == Thaw ==
    Part   Dancer  Old learner  Hours  New learner  Hours
    Ice    Ann     Di            0.00  Di            0.00
    Brook  Cy      -                -  -                -

    Away  Old plan      New plan
    Ann   Di takes Ice  Di takes Ice
    Cy    NO COVER      NO COVER: nobody else is able

    == Aside ==
    Part   Dancer  Old learner  Hours  New learner  Hours
    Voice  Bo      -                -  -                -

    Away  Old plan  New plan
    Bo    NO COVER  NO COVER: nobody else is able

    == All pieces ==
                             Old plan  New plan
    Absences covered, of 3          1         1
    Hours for the old cover      0.00      0.00
    Hours for new cover             -      0.00
    Hours in all                 0.00      0.00

    The old plan can't do without Cy, Bo.
    The new plan can't do without Cy, Bo.

    == Worth checking ==
    No part needs the skill "tap" (Cy, Bo).
    No part needs the skill "aerial" (Cy, Ann).
    No part needs the skill "tilts" (Ann, Di).
    Thaw: Bo knows Ice, but isn't listed as able to perform it.
    Thaw: Cy knows Ice, but isn't listed as able to perform it.
    Thaw: Ann knows Brook, but isn't listed as able to perform it.
    Aside: Di knows Voice, but isn't listed as able to perform it.

    """
}

test "two different slips that read the same share a line" {
  company = """
    \{"dancers": [\{"name": "Ann", "mode": "standing"}, \{"name": "Bo", "mode": "wheelchair"},
                 \{"name": "Dusk: Bo", "mode": "wheelchair"}],
     "pieces": [
      \{"name": "Act 1", "parts": [
        \{"name": "Moth", "dancer": "Ann", "minutes": 1, "only": "standing",
         "known_by": ["Dusk: Bo"]}]},
      \{"name": "Act 1: Dusk", "parts": [
        \{"name": "Moth", "dancer": "Ann", "minutes": 1, "only": "standing", "known_by": ["Bo"]}]}]}
    """

  expect run_on(company) == 0
  expect Stdout.out.ends_with(worth_checking([
    "Act 1: Dusk: Bo knows Moth, but isn't listed as able to perform it.",
  ]))
}

test "the old module's answer says who is able, and not the file" {
  // By the file, Sam is able and Kit isn't. The module says the opposite.
  company = """
    \{"dancers": [\{"name": "Ann", "mode": "standing"}, \{"name": "Sam", "mode": "standing"},
                 \{"name": "Kit", "mode": "wheelchair"}],
     "pieces": [\{"name": "Solo", "parts": [
       \{"name": "Lead", "dancer": "Ann", "minutes": 1, "only": "standing",
        "known_by": ["Kit", "Sam"]}]}]}
    """

  listing = legacy.Listing { able: Map.of_pairs([("Ann", 0), ("Kit", 0)]), understudy: "Kit" }
  legacy.OldModule.list_parts.answer_next([listing])
  expect run_on(company) == 0
  expect Stdout.out.ends_with(worth_checking([
    "Solo: Sam knows Lead, but isn't listed as able to perform it.",
  ]))
}
