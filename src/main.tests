// The command line, what's refused, and the exit codes. Each output's tests are beside its module.
with main

// Returns the message with which an edited example is refused.
fn refusal(before: Str, after: Str) -> Text {
  expect run_on(example.replace(before, after)) == 1 and Stdout.out == ""
  Log.lines.join("\n")
}

// A solo that needs floor work, and a spare dancer with these skills.
fn floor_solo(skills: Str) -> Text {
  """
    \{"dancers": [\{"name": "Ann", "mode": "standing", "skills": ["floor work"]},
                 \{"name": "Bo", "mode": "wheelchair", "skills": [{skills}]}],
     "pieces": [\{"name": "Solo", "parts": [
       \{"name": "Moth", "dancer": "Ann", "minutes": 4, "needs": ["floor work"]}]}]}
    """
}

test "the company file has to be named" { expect main() == 2 and Stdout.out == "" }

test "hours that are out of range, too exact or not a number are a wrong command line" {
  hours = each("12.125", "0.001", "-1", "-0.01", "1000000.01", "1e30", "", "soon", "NaN", "1,5")
  expect run_within(hours, example) == 2 and Stdout.out == ""
  expect Log.lines.join("\n").contains("--hours")
}

test "--hours needs its number" {
  expect run_on(example, ["in", "--hours"]) == 2 and Stdout.out == ""
}

test "the hours go by their value, and the last that are given count" {
  hours = each("14.000", "1.4e1")
  expect run_on(example, ["in", "--hours", "3", "--hours", hours]) == 0
  expect Stdout.out == example_sheet
}

test "--away needs its name" {
  expect run_on(example, ["in", "--away"]) == 2 and Stdout.out == ""
}

test "a name that isn't exactly a dancer's is a wrong command line" {
  name = each("esme", "Esme ", "Zed", "Bo, Dev", "", "-x")
  expect run_without(["Bo", name], example) == 2 and Stdout.out == ""
  expect Log.lines == ["understudies: --away: no dancer is named \"{name}\""]
}

test "every wrong name is given, once" {
  expect run_without(["Zed", "Bo", "Kit", "Zed"], example) == 2 and Stdout.out == ""
  expect Log.lines == [`understudies: --away: no dancer is named "Kit" or "Zed"`]
}

test "a dancer who is away may have a dash, an accent or a comma in their name" {
  name = each("-Dev", "Dév, Jr")
  expect run_without([name], example.replace("Dev", name)) == 0
  expect Stdout.out == example_cast_list.replace("Dev", name)
}

test "a missing file has its own exit code" {
  Env.arguments = ["in"]
  expect main() == 2 and Log.lines == [`understudies: "in": no such file or folder`]
}

test "a file that's cut short is refused" {
  expect run_on(example[..200]) == 1 and Stdout.out == ""
}

test "an unknown dancer is refused" {
  expect refusal(`["Cleo"]`, `["Cleo B"]`)
    == `understudies: in: Night Shift: no dancer is named "Cleo B"`
}

test "a dancer who's pasted in again with a zero-width space doesn't cover their own absence" {
  again = "\{\"name\": \"Dev\u{200b}\", \"mode\": \"standing\", \"skills\": [\"signing\"]},"
  expect refusal(`"dancers": [`, `"dancers": [` + again)
    == "understudies: in: two dancers are named Dev"
}

test "a skill that's spelled in two ways is refused" {
  expect refusal(`0.75, "skills": ["tilts"]`, `0.75, "skills": ["Tilts"]`)
    == `understudies: in: the skill "tilts" is also spelled "Tilts"`
}

test "a skill with a hidden difference, or a blank one, is refused" {
  (skills, message) = each(
    (`"floor\u200b  work"`, "the skill \"floor work\" is also spelled \"floor\u{200b}  work\""),
    (`"floor work", " "`, "\"dancers[1].skills[1]\": can't be blank"),
  )

  expect run_on(floor_solo(skills)) == 1 and Stdout.out == ""
  expect Log.lines == ["understudies: in: {message}"]
}

test "a usual cast that gives someone two parts gets no output, and comes before a wrong name" {
  options: List<Text> = each([], ["--hours", "14"], ["--away", "Bo"], ["--away", "Zed"])
  expect run_on(example.replace(`"dancer": "Finn"`, `"dancer": "Dev"`), ["in"] + options) == 1
  expect Stdout.out == ""
  expect Log.lines == ["understudies: in: Night Shift: Dev is cast in two parts"]
}

test "a usual cast that gives someone a part they can't perform is refused" {
  expect refusal(`"dancer": "Amara"`, `"dancer": "Esme"`)
    == "understudies: in: Estuary: Esme is cast as Tide, but isn't listed as able to perform it"
}

test "a dancer who can't perform their usual part comes before a wrong name too" {
  expect run_without(["Zed"], example.replace(`"dancer": "Amara"`, `"dancer": "Esme"`)) == 1
  expect Stdout.out == ""
  expect Log.lines
    == ["understudies: in: Estuary: Esme is cast as Tide, but isn't listed as able to perform it"]
}

test "a price that's out of range is refused" {
  expect refusal(`"minutes": 10`, `"minutes": 1000000`)
    == "understudies: in: Estuary: Finn's price for Heron isn't from 0 to a million hours"
}

test "a price of just a million hours is accepted" {
  expect run_on(longest_solo(pace: "1")) == 0
  expect Stdout.out.contains("Hours in all             1000000.00  1000000.00\n")
}

test "the highest price that a file can lead to is refused" {
  expect run_on(longest_solo(pace: "1000000")) == 1
  expect Log.lines
    == ["understudies: in: Solo: Sam's price for Lead isn't from 0 to a million hours"]
}

test "a wrong answer from the old module is explained, and no report is printed" {
  ann = legacy.Listing { able: Map.of_pairs([("Ann", 0)]), understudy: none }
  listings: List<List<legacy.Listing>> = [
    [ann, ann],
    [legacy.Listing { ..ann, able: Map.of_pairs([("Ann", 0), ("Zed", 1)]) }],
    [legacy.Listing { ..ann, understudy: "Sam" }],
  ]

  messages = [
    "listed the wrong number of parts",
    "listed Zed, who isn't in the company",
    "gave Lead to Sam, who isn't both able and spare",
  ]

  at = each(0..3)
  legacy.OldModule.list_parts.answer_next(listings[at])
  expect run_on(longest_solo(pace: "1")) == 1 and Stdout.out == ""
  expect Log.lines == ["understudies: in: Solo: the old module {messages[at]}"]
}

test "a report, a sheet or a cast list that's lost has its own exit code" {
  Stdout.lost = true
  expect run_on(example, each(["in"], ["in", "--hours", "14"], ["in", "--away", "Dev"])) == 3
}
