with main

// Returns the message with which an edited example is refused.
fn refusal(before: Str, after: Str) -> Text {
  expect run_on(example.replace(before, after)) == 1 and Stdout.out == ""
  Log.lines.join("\n")
}

test "the example's report" { expect run_on(example) == 0 and Stdout.out == example_report }

test "a gap is explained when the able dancers are all needed where they are" {
  expect run_on(example.replace(`"minutes": 4}`, `"minutes": 4, "needs": ["tilts"]}`)) == 0
  expect Stdout.out.contains("Amara  NO COVER          NO COVER: nobody able can be freed\n")
}

test "the report says when every absence is covered" {
  expect run_on(example.replace(`, "needs": ["signing"]`, "")) == 0
  expect Stdout.out.ends_with(
    "without Amara.\nThe new plan covers any one dancer's absence.\n"
      + worth_checking([`No part needs the skill "signing" (Dev).`])
  )
}

test "an empty company has nothing to cover" {
  expect run_on(`{"dancers": [], "pieces": []}`) == 0
  expect Stdout.out.contains("Absences covered, of 0")
}

test "a usual cast that gives someone two parts gets no output, and comes before a wrong name" {
  options: List<Text> = each([], ["--hours", "14"], ["--away", "Bo"], ["--away", "Zed"])
  expect run_on(example.replace(`"dancer": "Finn"`, `"dancer": "Dev"`), ["in"] + options) == 1
  expect Stdout.out == ""
  expect Log.lines == ["understudies: in: Night Shift: Dev is cast in two parts"]
}

test "a usual cast that gives someone a part they can't perform is refused" {
  expect refusal(`"dancer": "Amara"`, `"dancer": "Esme"`)
    == "understudies: in: Estuary: Esme is cast as Tide, but isn't listed as able to perform it"
}

test "an unknown dancer is refused" {
  expect refusal(`["Cleo"]`, `["Cleo B"]`)
    == `understudies: in: Night Shift: no dancer is named "Cleo B"`
}

test "a dancer who's pasted in again with a zero-width space doesn't cover their own absence" {
  again = "\{\"name\": \"Dev\u{200b}\", \"mode\": \"standing\", \"skills\": [\"signing\"]},"
  expect refusal(`"dancers": [`, `"dancers": [` + again)
    == "understudies: in: two dancers are named Dev"
}

test "a price that's out of range is refused" {
  expect refusal(`"minutes": 10`, `"minutes": 1000000`)
    == "understudies: in: Estuary: Finn's price for Heron isn't from 0 to a million hours"
}

test "a file that's cut short is refused" {
  expect run_on(example[..200]) == 1 and Stdout.out == ""
}

test "a missing file has its own exit code" {
  Env.arguments = ["in"]
  expect main() == 2 and Log.lines == [`understudies: "in": no such file or folder`]
}

test "the company file has to be named" { expect main() == 2 and Stdout.out == "" }

test "a report, a sheet or a cast list that's lost has its own exit code" {
  Stdout.lost = true
  expect run_on(example, each(["in"], ["in", "--hours", "14"], ["in", "--away", "Dev"])) == 3
}

test "a piece with no parts has nothing to cover" {
  expect run_on(`{"dancers": [], "pieces": [{"name": "Interval", "parts": []}]}`) == 0
  expect Stdout.out.contains("== Interval ==") and Stdout.out.contains("Absences covered, of 0")
}

test "a price of just a million hours is accepted" {
  expect run_on(longest_solo(pace: "1")) == 0
  expect Stdout.out.contains("Hours in all             1000000.00  1000000.00\n")
}

test "the highest price that a file can lead to is refused" {
  expect run_on(longest_solo(pace: "1000000")) == 1
  expect Log.lines
    == ["understudies: in: Solo: Sam's price for Lead isn't from 0 to a million hours"]
}

test "a wrong answer from the old module is explained, and no report is printed" {
  ann = legacy.Listing { able: Map.of_pairs([("Ann", 0)]), understudy: none }
  listings: List<List<legacy.Listing>> = [
    [ann, ann],
    [legacy.Listing { ..ann, able: Map.of_pairs([("Ann", 0), ("Zed", 1)]) }],
    [legacy.Listing { ..ann, understudy: "Sam" }],
  ]

  messages = [
    "listed the wrong number of parts",
    "listed Zed, who isn't in the company",
    "gave Lead to Sam, who isn't both able and spare",
  ]

  at = each(0..3)
  legacy.OldModule.list_parts.answer_next(listings[at])
  expect run_on(longest_solo(pace: "1")) == 1 and Stdout.out == ""
  expect Log.lines == ["understudies: in: Solo: the old module {messages[at]}"]
}

test "a skill that's spelled in two ways is refused" {
  expect refusal(`0.75, "skills": ["tilts"]`, `0.75, "skills": ["Tilts"]`)
    == `understudies: in: the skill "tilts" is also spelled "Tilts"`
}

// A solo that needs floor work, and a spare dancer with these skills.
fn floor_solo(skills: Str) -> Text {
  """
    \{"dancers": [\{"name": "Ann", "mode": "standing", "skills": ["floor work"]},
                 \{"name": "Bo", "mode": "wheelchair", "skills": [{skills}]}],
     "pieces": [\{"name": "Solo", "parts": [
       \{"name": "Moth", "dancer": "Ann", "minutes": 4, "needs": ["floor work"]}]}]}
    """
}

test "a skill with a hidden difference, or a blank one, is refused" {
  (skills, message) = each(
    (`"floor\u200b  work"`, "the skill \"floor work\" is also spelled \"floor\u{200b}  work\""),
    (`"floor work", " "`, "\"dancers[1].skills[1]\": can't be blank"),
  )

  expect run_on(floor_solo(skills)) == 1 and Stdout.out == ""
  expect Log.lines == ["understudies: in: {message}"]
}

test "a mistyped skill is pointed out, and the plan still goes by what was typed" {
  expect run_on(example.replace(`0.5, "skills": ["lifts"]`, `0.5, "skills": ["lift"]`)) == 0
  expect Stdout.out == """
    == Estuary ==
    Part   Dancer  Old learner  Hours  New learner  Hours
    Tide   Amara   -                -  Bo            6.00  for new cover
    Eddy   Bo      Esme          5.00  Cleo          3.00
    Reed   Cleo    Finn          4.50  Dev           3.00
    Heron  Dev     Finn         15.00  Finn         15.00

    Away   Old plan          New plan
    Amara  NO COVER          Bo moves to Tide, Cleo moves to Eddy, Dev moves to Reed, Finn takes Heron
    Bo     Esme takes Eddy   Cleo moves to Eddy, Dev moves to Reed, Finn takes Heron
    Cleo   Finn takes Reed   Dev moves to Reed, Finn takes Heron
    Dev    Finn takes Heron  Finn takes Heron

    == Night Shift ==
    Part    Dancer  Old learner  Hours  New learner  Hours
    Porter  Esme    Bo            4.50  Bo            4.50
    Baker   Finn    Cleo          0.00  Cleo          0.00
    Radio   Dev     -                -  -                -

    Away  Old plan          New plan
    Esme  Bo takes Porter   Bo takes Porter
    Finn  Cleo takes Baker  Cleo takes Baker
    Dev   NO COVER          NO COVER: nobody else is able

    == All pieces ==
                             Old plan  New plan
    Absences covered, of 7          5         6
    Hours for the old cover     29.00     25.50
    Hours for new cover             -      6.00
    Hours in all                29.00     31.50

    The old plan can't do without Amara, Dev.
    The new plan can't do without Dev.

    == Worth checking ==
    No part needs the skill "lift" (Cleo).

    """
}

test "nothing is pointed out when each skill is needed in some piece" {
  company = """
    \{"dancers": [\{"name": "Ann", "mode": "standing", "skills": ["lifts", "lifts"]},
                 \{"name": "Bo", "mode": "wheelchair", "skills": ["lifts", "tilts"]}],
     "pieces": [
      \{"name": "Dusk", "parts": [
        \{"name": "Moth", "dancer": "Ann", "minutes": 4, "needs": ["lifts"],
         "known_by": ["Ann", "Bo"]}]},
      \{"name": "Dawn", "parts": [
        \{"name": "Lark", "dancer": "Bo", "minutes": 5, "needs": ["tilts"]}]}]}
    """

  expect run_on(company) == 0
  expect Stdout.out == """
    == Dusk ==
    Part  Dancer  Old learner  Hours  New learner  Hours
    Moth  Ann     Bo            0.00  Bo            0.00

    Away  Old plan       New plan
    Ann   Bo takes Moth  Bo takes Moth

    == Dawn ==
    Part  Dancer  Old learner  Hours  New learner  Hours
    Lark  Bo      -                -  -                -

    Away  Old plan  New plan
    Bo    NO COVER  NO COVER: nobody else is able

    == All pieces ==
                             Old plan  New plan
    Absences covered, of 2          1         1
    Hours for the old cover      0.00      0.00
    Hours for new cover             -      0.00
    Hours in all                 0.00      0.00

    The old plan can't do without Bo.
    The new plan can't do without Bo.

    """
}

test "with no pieces, no skill is needed" {
  dancers = `{"name": "Zoe", "mode": "standing", "skills": ["tap", "aerial", "tap"]},`
    + `{"name": "Al", "mode": "standing", "skills": ["mime", "tap"]}`
  expect run_on(`{"pieces": [], "dancers": [` + dancers + "]}") == 0
  expect Stdout.out.ends_with(worth_checking([
    `No part needs the skill "tap" (Zoe, Al).`,
    `No part needs the skill "aerial" (Zoe).`,
    `No part needs the skill "mime" (Al).`,
  ]))
}

test "a dancer who knows a part but isn't able is pointed out, and changes nothing above" {
  needs = `"needs": ["signing"]`
  expect run_on(example.replace(needs, needs + `, "known_by": ["Cleo"]`)) == 0
  expect Stdout.out
    == example_report
      + worth_checking(["Night Shift: Cleo knows Radio, but isn't listed as able to perform it."])
}

test "what's pointed out comes in the file's order, with no line twice" {
  company = """
    \{"dancers": [
      \{"name": "Cy", "mode": "standing", "skills": ["tap", "lifts", "aerial", "tap"]},
      \{"name": "Ann", "mode": "wheelchair", "skills": ["tilts", "aerial"]},
      \{"name": "Bo", "mode": "standing", "hours_per_minute": 2, "skills": ["speech", "tap"]},
      \{"name": "Di", "mode": "wheelchair", "hours_per_minute": 0.5, "skills": ["tilts"]}],
     "pieces": [
      \{"name": "Thaw", "parts": [
        \{"name": "Ice", "dancer": "Ann", "minutes": 6, "only": "wheelchair",
         "known_by": ["Bo", "Di", "Cy", "Bo"]},
        \{"name": "Brook", "dancer": "Cy", "minutes": 2, "needs": ["lifts"], "known_by": ["Ann"]}]},
      \{"name": "Aside", "parts": [
        \{"name": "Voice", "dancer": "Bo", "minutes": 3, "needs": ["speech"],
         "known_by": ["Bo", "Di"]}]}]}
    """

  expect run_on(company) == 0
  expect Stdout.out == """
    == Thaw ==
    Part   Dancer  Old learner  Hours  New learner  Hours
    Ice    Ann     Di            0.00  Di            0.00
    Brook  Cy      -                -  -                -

    Away  Old plan      New plan
    Ann   Di takes Ice  Di takes Ice
    Cy    NO COVER      NO COVER: nobody else is able

    == Aside ==
    Part   Dancer  Old learner  Hours  New learner  Hours
    Voice  Bo      -                -  -                -

    Away  Old plan  New plan
    Bo    NO COVER  NO COVER: nobody else is able

    == All pieces ==
                             Old plan  New plan
    Absences covered, of 3          1         1
    Hours for the old cover      0.00      0.00
    Hours for new cover             -      0.00
    Hours in all                 0.00      0.00

    The old plan can't do without Cy, Bo.
    The new plan can't do without Cy, Bo.

    == Worth checking ==
    No part needs the skill "tap" (Cy, Bo).
    No part needs the skill "aerial" (Cy, Ann).
    No part needs the skill "tilts" (Ann, Di).
    Thaw: Bo knows Ice, but isn't listed as able to perform it.
    Thaw: Cy knows Ice, but isn't listed as able to perform it.
    Thaw: Ann knows Brook, but isn't listed as able to perform it.
    Aside: Di knows Voice, but isn't listed as able to perform it.

    """
}

test "the old module's answer says who is able, and not the file" {
  // By the file, Sam is able and Kit isn't. The module says the opposite.
  company = """
    \{"dancers": [\{"name": "Ann", "mode": "standing"}, \{"name": "Sam", "mode": "standing"},
                 \{"name": "Kit", "mode": "wheelchair"}],
     "pieces": [\{"name": "Solo", "parts": [
       \{"name": "Lead", "dancer": "Ann", "minutes": 1, "only": "standing",
        "known_by": ["Kit", "Sam"]}]}]}
    """

  listing = legacy.Listing { able: Map.of_pairs([("Ann", 0), ("Kit", 0)]), understudy: "Kit" }
  legacy.OldModule.list_parts.answer_next([listing])
  expect run_on(company) == 0
  expect Stdout.out.ends_with(worth_checking([
    "Solo: Sam knows Lead, but isn't listed as able to perform it.",
  ]))
}

test "hours that are out of range, too exact or not a number are a wrong command line" {
  hours = each("12.125", "0.001", "-1", "-0.01", "1000000.01", "1e30", "", "soon", "NaN", "1,5")
  expect run_within(hours, example) == 2 and Stdout.out == ""
  expect Log.lines.join("\n").contains("--hours")
}

test "the option needs its number" {
  expect run_on(example, ["in", "--hours"]) == 2 and Stdout.out == ""
}

test "the hours go by their value, and the last that are given count" {
  hours = each("14.000", "1.4e1")
  expect run_on(example, ["in", "--hours", "3", "--hours", hours]) == 0
  expect Stdout.out == example_sheet
}

test "a name that isn't exactly a dancer's is a wrong command line" {
  name = each("esme", "Esme ", "Zed", "Bo, Dev", "", "-x")
  expect run_without(["Bo", name], example) == 2 and Stdout.out == ""
  expect Log.lines == ["understudies: --away: no dancer is named \"{name}\""]
}

test "every wrong name is given, once" {
  expect run_without(["Zed", "Bo", "Kit", "Zed"], example) == 2
  expect Log.lines == [`understudies: --away: no dancer is named "Kit" or "Zed"`]
}

test "a dancer who is away may have a dash, an accent or a comma in their name" {
  name = each("-Dev", "Dév, Jr")
  expect run_without([name], example.replace("Dev", name)) == 0
  expect Stdout.out == example_cast_list.replace("Dev", name)
}

test "--away needs its name" {
  expect run_on(example, ["in", "--away"]) == 2 and Stdout.out == ""
}

test "no hours are spent on an absence that a rehearsed chain covers" {
  company = """
    \{"dancers": [
      \{"name": "Ann", "mode": "standing", "skills": ["A"]},
      \{"name": "Bo", "mode": "standing", "skills": ["A", "B"]},
      \{"name": "Cy", "mode": "standing", "skills": ["B", "C", "E"]},
      \{"name": "Di", "mode": "standing", "skills": ["D", "F"]},
      \{"name": "Ed", "mode": "standing", "skills": ["D", "E"]},
      \{"name": "Flo", "mode": "standing", "skills": ["F"]},
      \{"name": "Sam", "mode": "standing", "skills": ["A", "C", "D", "F"], "hours_per_minute": 10}],
     "pieces": [
      \{"name": "Six", "parts": [
        \{"name": "A", "dancer": "Ann", "minutes": 1, "needs": ["A"], "known_by": ["Bo"]},
        \{"name": "B", "dancer": "Bo", "minutes": 1, "needs": ["B"], "known_by": ["Cy"]},
        \{"name": "C", "dancer": "Cy", "minutes": 0.1, "needs": ["C"], "known_by": ["Sam"]},
        \{"name": "D", "dancer": "Di", "minutes": 1.2, "needs": ["D"]},
        \{"name": "E", "dancer": "Ed", "minutes": 25, "needs": ["E"]},
        \{"name": "F", "dancer": "Flo", "minutes": 1, "needs": ["F"], "known_by": ["Sam"]}]}]}
    """

  expect run_on(company) == 0
  expect Stdout.out == """
    == Six ==
    Part  Dancer  Old learner  Hours  New learner  Hours
    A     Ann     Sam          10.00  Bo            0.00
    B     Bo      -                -  Cy            0.00
    C     Cy      Sam           0.00  Sam           0.00
    D     Di      Sam          12.00  Sam          12.00
    E     Ed      -                -  Cy           25.00  for new cover
    F     Flo     Sam           0.00  Sam           0.00

    Away  Old plan     New plan
    Ann   Sam takes A  Bo moves to A, Cy moves to B, Sam takes C
    Bo    NO COVER     Cy moves to B, Sam takes C
    Cy    Sam takes C  Sam takes C
    Di    Sam takes D  Sam takes D
    Ed    NO COVER     Cy moves to E, Sam takes C
    Flo   Sam takes F  Sam takes F

    == All pieces ==
                             Old plan  New plan
    Absences covered, of 6          4         6
    Hours for the old cover     22.00     12.00
    Hours for new cover             -     25.00
    Hours in all                22.00     37.00

    The old plan can't do without Bo, Ed.
    The new plan covers any one dancer's absence.

    """
}
