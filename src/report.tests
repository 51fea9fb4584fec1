import ./main { example, example_report, run_on, worth_checking }

with main

test "the example's report" { expect run_on(example) == 0 and Stdout.out == example_report }

test "an empty company has nothing to cover" {
  expect run_on(`{"dancers": [], "pieces": []}`) == 0
  expect Stdout.out.contains("Absences covered, of 0")
}

test "a piece with no parts has nothing to cover" {
  expect run_on(`{"dancers": [], "pieces": [{"name": "Interval", "parts": []}]}`) == 0
  expect Stdout.out.contains("== Interval ==") and Stdout.out.contains("Absences covered, of 0")
}

test "a gap is explained when the able dancers are all needed where they are" {
  expect run_on(example.replace(`"minutes": 4}`, `"minutes": 4, "needs": ["tilts"]}`)) == 0
  expect Stdout.out.contains("Amara  NO COVER          NO COVER: nobody able can be freed\n")
}

test "the report says when every absence is covered" {
  expect run_on(example.replace(`, "needs": ["signing"]`, "")) == 0
  expect Stdout.out.ends_with(
    "without Amara.\nThe new plan covers any one dancer's absence.\n"
      + worth_checking([`No part needs the skill "signing" (Dev).`])
  )
}

test "no hours are spent on an absence that a rehearsed chain covers" {
  company = """
    \{"dancers": [
      \{"name": "Ann", "mode": "standing", "skills": ["A"]},
      \{"name": "Bo", "mode": "standing", "skills": ["A", "B"]},
      \{"name": "Cy", "mode": "standing", "skills": ["B", "C", "E"]},
      \{"name": "Di", "mode": "standing", "skills": ["D", "F"]},
      \{"name": "Ed", "mode": "standing", "skills": ["D", "E"]},
      \{"name": "Flo", "mode": "standing", "skills": ["F"]},
      \{"name": "Sam", "mode": "standing", "skills": ["A", "C", "D", "F"], "hours_per_minute": 10}],
     "pieces": [
      \{"name": "Six", "parts": [
        \{"name": "A", "dancer": "Ann", "minutes": 1, "needs": ["A"], "known_by": ["Bo"]},
        \{"name": "B", "dancer": "Bo", "minutes": 1, "needs": ["B"], "known_by": ["Cy"]},
        \{"name": "C", "dancer": "Cy", "minutes": 0.1, "needs": ["C"], "known_by": ["Sam"]},
        \{"name": "D", "dancer": "Di", "minutes": 1.2, "needs": ["D"]},
        \{"name": "E", "dancer": "Ed", "minutes": 25, "needs": ["E"]},
        \{"name": "F", "dancer": "Flo", "minutes": 1, "needs": ["F"], "known_by": ["Sam"]}]}]}
    """

  expect run_on(company) == 0
  expect Stdout.out == """
    == Six ==
    Part  Dancer  Old learner  Hours  New learner  Hours
    A     Ann     Sam          10.00  Bo            0.00
    B     Bo      -                -  Cy            0.00
    C     Cy      Sam           0.00  Sam           0.00
    D     Di      Sam          12.00  Sam          12.00
    E     Ed      -                -  Cy           25.00  for new cover
    F     Flo     Sam           0.00  Sam           0.00

    Away  Old plan     New plan
    Ann   Sam takes A  Bo moves to A, Cy moves to B, Sam takes C
    Bo    NO COVER     Cy moves to B, Sam takes C
    Cy    Sam takes C  Sam takes C
    Di    Sam takes D  Sam takes D
    Ed    NO COVER     Cy moves to E, Sam takes C
    Flo   Sam takes F  Sam takes F

    == All pieces ==
                             Old plan  New plan
    Absences covered, of 6          4         6
    Hours for the old cover     22.00     12.00
    Hours for new cover             -     25.00
    Hours in all                22.00     37.00

    The old plan can't do without Bo, Ed.
    The new plan covers any one dancer's absence.

    """
}

test "the cheapest plan is passed over if it would make the old cover dearer" {
  company = """
    \{"dancers": [
      \{"name": "Ann", "mode": "standing", "skills": ["spins", "lifts"]},
      \{"name": "Bo", "mode": "standing", "skills": ["tap"]},
      \{"name": "Cy", "mode": "standing", "hours_per_minute": 0.2, "skills": ["tap", "lifts"]},
      \{"name": "Sam", "mode": "standing", "skills": ["spins", "tap"]}],
     "pieces": [
      \{"name": "Detour", "parts": [
        \{"name": "Gate", "dancer": "Ann", "minutes": 5, "needs": ["spins"]},
        \{"name": "Lane", "dancer": "Bo", "minutes": 5, "needs": ["tap"]},
        \{"name": "Stile", "dancer": "Cy", "minutes": 4.25, "needs": ["lifts"]}]},
      \{"name": "Seesaw", "parts": [
        \{"name": "Up", "dancer": "Cy", "minutes": 2, "needs": ["lifts"]},
        \{"name": "Down", "dancer": "Ann", "minutes": 2, "needs": ["lifts"]}]}]}
    """

  expect run_on(company) == 0
  expect Stdout.out == """
    == Detour ==
    Part   Dancer  Old learner  Hours  New learner  Hours
    Gate   Ann     Sam           5.00  Sam           5.00
    Lane   Bo      Sam           5.00  Sam           5.00
    Stile  Cy      -                -  Ann           4.25  for new cover

    Away  Old plan        New plan
    Ann   Sam takes Gate  Sam takes Gate
    Bo    Sam takes Lane  Sam takes Lane
    Cy    NO COVER        Ann moves to Stile, Sam takes Gate

    == Seesaw ==
    Part  Dancer  Old learner  Hours  New learner  Hours
    Up    Cy      -                -  -                -
    Down  Ann     -                -  -                -

    Away  Old plan  New plan
    Cy    NO COVER  NO COVER: nobody able can be freed
    Ann   NO COVER  NO COVER: nobody able can be freed

    == All pieces ==
                             Old plan  New plan
    Absences covered, of 5          2         3
    Hours for the old cover     10.00     10.00
    Hours for new cover             -      4.25
    Hours in all                10.00     14.25

    The old plan can't do without Cy, Ann.
    The new plan can't do without Cy, Ann.

    """
}
