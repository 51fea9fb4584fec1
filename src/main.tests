import system { FakeDisk, FakeEnv, FakeLog, FakeStdout }

with Env = FakeEnv.new(),
  Fs, Disk = FakeDisk.new(),
  Log = FakeLog.new(),
  Stdout, Console = FakeStdout.new()

const example: Str = embed "../examples/company.json"
const example_report: Str = embed "../examples/report.txt"

fn run_on(contents: Str) -> u8 {
  Fs.files["in"] = copy contents.bytes
  Env.arguments = ["in"]
  main()
}

// Returns the message with which an edited example is refused.
fn refusal(before: Str, after: Str) -> Text {
  expect run_on(example.replace(before, after)) == 1 and Stdout.out == ""
  Log.lines.join("\n")
}

test "the example's report" { expect run_on(example) == 0 and Stdout.out == example_report }

test "a gap is explained when the able dancers are all needed where they are" {
  expect run_on(example.replace(`"minutes": 4}`, `"minutes": 4, "needs": ["tilts"]}`)) == 0
  expect Stdout.out.contains("Amara  NO COVER          NO COVER: nobody able can be freed\n")
}

test "the report says when every absence is covered" {
  expect run_on(example.replace(`, "needs": ["signing"]`, "")) == 0
  expect Stdout.out.ends_with("without Amara.\nThe new plan covers any one dancer's absence.\n")
}

test "an empty company has nothing to cover" {
  expect run_on(`{"dancers": [], "pieces": []}`) == 0
  expect Stdout.out.contains("Absences covered, of 0")
}

test "a usual cast that gives someone two parts is refused" {
  expect refusal(`"dancer": "Finn"`, `"dancer": "Dev"`)
    == "understudies: in: Night Shift: Dev is cast in two parts"
}

test "a usual cast that gives someone a part they can't perform is refused" {
  expect refusal(`"dancer": "Amara"`, `"dancer": "Esme"`)
    == "understudies: in: Estuary: Esme is cast as Tide, but isn't listed as able to perform it"
}

test "an unknown dancer is refused" {
  expect refusal(`["Cleo"]`, `["Cleo B"]`)
    == `understudies: in: Night Shift: no dancer is named "Cleo B"`
}

test "a price that's out of range is refused" {
  expect refusal(`"minutes": 10`, `"minutes": 1000000`)
    == "understudies: in: Estuary: Finn's price for Heron isn't from 0 to a million hours"
}

test "a file that's cut short is refused" {
  expect run_on(example[..200]) == 1 and Stdout.out == ""
}

test "a missing file has its own exit code" {
  Env.arguments = ["in"]
  expect main() == 2 and Log.lines == [`understudies: "in": no such file or folder`]
}
