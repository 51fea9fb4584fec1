import ./main { example, example_sheet, longest_solo, rehearsed_trio, run_on, run_within }

with main

test "the example's sheet" {
  expect run_within("14", example) == 0 and Stdout.out == example_sheet
}

test "an empty company's sheet has just the totals" {
  expect run_within("1.5", `{"dancers": [], "pieces": []}`) == 0
  expect Stdout.out == """
    == All pieces ==
    Hours used: 0.00 of 1.50
    Old cover kept: 0 of 0
    New cover added: 0 of 0

    """
}

test "with no hours, only free lessons are given, and nobody has anything to learn" {
  expect run_within("0", example) == 0
  expect Stdout.out == """
    == Estuary ==
    Part   Dancer  Learner  Hours  When away
    Tide   Amara   -            -  NO COVER: too few hours
    Eddy   Bo      -            -  NO COVER: too few hours
    Reed   Cleo    -            -  NO COVER: too few hours
    Heron  Dev     -            -  NO COVER: too few hours

    == Night Shift ==
    Part    Dancer  Learner  Hours  When away
    Porter  Esme    -            -  NO COVER: too few hours
    Baker   Finn    Cleo      0.00  Cleo takes Baker
    Radio   Dev     -            -  NO COVER: nobody else is able

    == All pieces ==
    Hours used: 0.00 of 0.00
    Old cover kept: 1 of 5
    New cover added: 0 of 1
    With 4.50 hours, it could do better.

    """
}

test "a rehearsed chain is on the sheet even with no hours" {
  expect run_within("0", rehearsed_trio) == 0
  expect Stdout.out == """
    == Estuary ==
    Part  Dancer  Learner  Hours  When away
    Tide  Amara   Cleo      0.00  Cleo moves to Tide, Dev takes Reed
    Eddy  Bo      -            -  NO COVER: too few hours
    Reed  Cleo    Dev       0.00  Dev takes Reed

    == All pieces ==
    Hours used: 0.00 of 0.00
    Old cover kept: 1 of 2
    New cover added: 1 of 1
    With 10.00 hours, it could do better.

    """
}

test "a lesson that's a hundredth of an hour too long is left out" {
  expect run_on(example, ["--hours", "22.99", "in"]) == 0
  expect Stdout.out == """
    == Estuary ==
    Part   Dancer  Learner  Hours  When away
    Tide   Amara   -            -  NO COVER: too few hours
    Eddy   Bo      Cleo      3.00  Cleo moves to Eddy, Finn takes Reed
    Reed   Cleo    Finn      4.50  Finn takes Reed
    Heron  Dev     Cleo      5.00  Cleo moves to Heron, Finn takes Reed

    == Night Shift ==
    Part    Dancer  Learner  Hours  When away
    Porter  Esme    Bo        4.50  Bo takes Porter
    Baker   Finn    Cleo      0.00  Cleo takes Baker
    Radio   Dev     -            -  NO COVER: nobody else is able

    == Who learns what ==
    Dancer  Hours  Parts
    Bo       4.50  Porter (Night Shift)
    Cleo     8.00  Eddy (Estuary), Heron (Estuary)
    Finn     4.50  Reed (Estuary)

    == All pieces ==
    Hours used: 17.00 of 22.99
    Old cover kept: 5 of 5
    New cover added: 0 of 1
    With 23.00 hours, it could do better.

    """
}

test "enough hours give the new plan, and slips are still pointed out" {
  needs = `"needs": ["signing"]`
  expect run_within("40", example.replace(needs, needs + `, "known_by": ["Cleo"]`)) == 0
  expect Stdout.out == """
    == Estuary ==
    Part   Dancer  Learner  Hours  When away
    Tide   Amara   Bo        6.00  Bo moves to Tide, Cleo moves to Eddy, Finn takes Reed
    Eddy   Bo      Cleo      3.00  Cleo moves to Eddy, Finn takes Reed
    Reed   Cleo    Finn      4.50  Finn takes Reed
    Heron  Dev     Cleo      5.00  Cleo moves to Heron, Finn takes Reed

    == Night Shift ==
    Part    Dancer  Learner  Hours  When away
    Porter  Esme    Bo        4.50  Bo takes Porter
    Baker   Finn    Cleo      0.00  Cleo takes Baker
    Radio   Dev     -            -  NO COVER: nobody else is able

    == Who learns what ==
    Dancer  Hours  Parts
    Bo      10.50  Tide (Estuary), Porter (Night Shift)
    Cleo     8.00  Eddy (Estuary), Heron (Estuary)
    Finn     4.50  Reed (Estuary)

    == All pieces ==
    Hours used: 23.00 of 40.00
    Old cover kept: 5 of 5
    New cover added: 1 of 1

    == Worth checking ==
    Night Shift: Cleo knows Radio, but isn't listed as able to perform it.

    """
}

test "a million hours can be asked for, and used" {
  expect run_within("1000000", longest_solo(pace: "1")) == 0
  expect Stdout.out.contains("Hours used: 1000000.00 of 1000000.00\nOld cover kept: 1 of 1\n")
}

test "a dear lesson is given for the sake of the cheap ones that rely on it" {
  company = """
    \{"dancers": [
      \{"name": "Ann", "mode": "standing", "hours_per_minute": 0.25},
      \{"name": "Bo", "mode": "standing"},
      \{"name": "Cy", "mode": "standing", "hours_per_minute": 1.25},
      \{"name": "Di", "mode": "standing", "hours_per_minute": 1.5},
      \{"name": "Sam", "mode": "standing", "hours_per_minute": 2}],
     "pieces": [
      \{"name": "Gale", "parts": [
        \{"name": "Eye", "dancer": "Ann", "minutes": 4},
        \{"name": "North", "dancer": "Bo", "minutes": 5},
        \{"name": "South", "dancer": "Cy", "minutes": 6},
        \{"name": "West", "dancer": "Di", "minutes": 7}]},
      \{"name": "Calm", "parts": [
        \{"name": "Sea", "dancer": "Ann", "minutes": 3},
        \{"name": "Sky", "dancer": "Bo", "minutes": 3.5}]}]}
    """

  expect run_within("13", company) == 0
  expect Stdout.out == """
    == Gale ==
    Part   Dancer  Learner  Hours  When away
    Eye    Ann     Sam       8.00  Sam takes Eye
    North  Bo      Ann       1.25  Ann moves to North, Sam takes Eye
    South  Cy      Ann       1.50  Ann moves to South, Sam takes Eye
    West   Di      Ann       1.75  Ann moves to West, Sam takes Eye

    == Calm ==
    Part  Dancer  Learner  Hours  When away
    Sea   Ann     -            -  NO COVER: too few hours
    Sky   Bo      -            -  NO COVER: too few hours

    == Who learns what ==
    Dancer  Hours  Parts
    Ann      4.50  North (Gale), South (Gale), West (Gale)
    Sam      8.00  Eye (Gale)

    == All pieces ==
    Hours used: 12.50 of 13.00
    Old cover kept: 4 of 6
    New cover added: 0 of 0
    With 15.50 hours, it could do better.

    """
}

test "the sheet falls back on an old learner" {
  company = """
    \{"dancers": [
      \{"name": "Ann", "mode": "wheelchair", "hours_per_minute": 0.5},
      \{"name": "Bo", "mode": "wheelchair"},
      \{"name": "Cy", "mode": "standing"},
      \{"name": "Di", "mode": "standing", "hours_per_minute": 2},
      \{"name": "Sam", "mode": "wheelchair", "hours_per_minute": 1.5}],
     "pieces": [
      \{"name": "Thaw", "parts": [
        \{"name": "Ice", "dancer": "Ann", "minutes": 12, "only": "wheelchair"},
        \{"name": "Brook", "dancer": "Bo", "minutes": 2, "only": "wheelchair"},
        \{"name": "Crow", "dancer": "Cy", "minutes": 6, "known_by": ["Ann"]},
        \{"name": "Drip", "dancer": "Di", "minutes": 2}]}]}
    """

  expect run_within("8", company) == 0
  expect Stdout.out == """
    == Thaw ==
    Part   Dancer  Learner  Hours  When away
    Ice    Ann     -            -  NO COVER: too few hours
    Brook  Bo      Sam       3.00  Sam takes Brook
    Crow   Cy      -            -  NO COVER: too few hours
    Drip   Di      Sam       4.50  Sam takes Drip

    == Who learns what ==
    Dancer  Hours  Parts
    Sam      7.50  Brook (Thaw), Drip (Thaw)

    == All pieces ==
    Hours used: 7.50 of 8.00
    Old cover kept: 2 of 4
    New cover added: 0 of 0
    With 15.00 hours, it could do better.

    """
}

test "the old cover comes first, and other gaps keep their reasons" {
  company = """
    \{"dancers": [
      \{"name": "Ann", "mode": "wheelchair", "skills": ["tilts"]},
      \{"name": "Bo", "mode": "wheelchair", "skills": ["tilts"], "hours_per_minute": 1.5},
      \{"name": "Cy", "mode": "wheelchair", "skills": ["tilts"], "hours_per_minute": 2},
      \{"name": "Di", "mode": "standing", "skills": ["lifts", "tap"]},
      \{"name": "Ed", "mode": "standing", "skills": ["lifts"]},
      \{"name": "Flo", "mode": "standing", "skills": ["tap"]}],
     "pieces": [
      \{"name": "Wheel", "parts": [
        \{"name": "Hub", "dancer": "Ann", "minutes": 3, "known_by": ["Flo"]},
        \{"name": "Rim", "dancer": "Bo", "minutes": 1, "needs": ["tilts"]},
        \{"name": "Spoke", "dancer": "Cy", "minutes": 1.5, "needs": ["tilts"]}]},
      \{"name": "Stone", "parts": [
        \{"name": "Cairn", "dancer": "Di", "minutes": 9, "needs": ["lifts"]}]},
      \{"name": "Patter", "parts": [
        \{"name": "Rain", "dancer": "Di", "minutes": 2, "needs": ["tap"]},
        \{"name": "Hail", "dancer": "Flo", "minutes": 2, "needs": ["tap"]}]}]}
    """

  expect run_within("9", company) == 0
  expect Stdout.out == """
    == Wheel ==
    Part   Dancer  Learner  Hours  When away
    Hub    Ann     Flo       0.00  Flo takes Hub
    Rim    Bo      -            -  NO COVER: too few hours
    Spoke  Cy      -            -  NO COVER: too few hours

    == Stone ==
    Part   Dancer  Learner  Hours  When away
    Cairn  Di      Ed        9.00  Ed takes Cairn

    == Patter ==
    Part  Dancer  Learner  Hours  When away
    Rain  Di      -            -  NO COVER: nobody able can be freed
    Hail  Flo     -            -  NO COVER: nobody able can be freed

    == Who learns what ==
    Dancer  Hours  Parts
    Ed       9.00  Cairn (Stone)

    == All pieces ==
    Hours used: 9.00 of 9.00
    Old cover kept: 2 of 2
    New cover added: 0 of 2
    With 10.00 hours, it could do better.

    """
}

test "a chain on the sheet may mix the two plans" {
  company = """
    \{"dancers": [
      \{"name": "Ann", "mode": "standing", "hours_per_minute": 0.25, "skills": ["tap", "spins"]},
      \{"name": "Bo", "mode": "standing", "hours_per_minute": 0.5, "skills": ["tap", "lifts"]},
      \{"name": "Cy", "mode": "standing", "hours_per_minute": 3, "skills": ["lifts"]},
      \{"name": "Sam", "mode": "standing", "skills": ["tap", "spins"]}],
     "pieces": [
      \{"name": "Relay", "parts": [
        \{"name": "Start", "dancer": "Ann", "minutes": 12, "needs": ["spins"]},
        \{"name": "Baton", "dancer": "Bo", "minutes": 3, "needs": ["tap"]},
        \{"name": "Finish", "dancer": "Cy", "minutes": 2, "needs": ["lifts"]}]}]}
    """

  expect run_on(company, ["in", "--hours", "100", "--hours", "4.500"]) == 0
  expect Stdout.out == """
    == Relay ==
    Part    Dancer  Learner  Hours  When away
    Start   Ann     -            -  NO COVER: too few hours
    Baton   Bo      Sam       3.00  Sam takes Baton
    Finish  Cy      Bo        1.00  Bo moves to Finish, Sam takes Baton

    == Who learns what ==
    Dancer  Hours  Parts
    Bo       1.00  Finish (Relay)
    Sam      3.00  Baton (Relay)

    == All pieces ==
    Hours used: 4.00 of 4.50
    Old cover kept: 1 of 2
    New cover added: 1 of 1
    With 12.75 hours, it could do better.

    """
}
