// Runs the whole command on a fake machine, for any tests that say `with main`.
import system { FakeDisk, FakeEnv, FakeLog, FakeStdout }

with Env = FakeEnv.new(),
  Fs, Disk = FakeDisk.new(),
  Log = FakeLog.new(),
  Stdout, Console = FakeStdout.new()

pub const example: Str = embed "../examples/company.json"
pub const example_report: Str = embed "../examples/report.txt"
pub const example_sheet: Str = embed "../examples/sheet.txt"
pub const example_cast_list: Str = embed "../examples/cast_list.txt"

pub fn run_on(contents: Str, take arguments: List<Text> = ["in"]) -> u8 {
  Fs.files["in"] = copy contents.bytes
  Env.arguments = arguments
  main()
}

pub fn run_within(hours: Str, contents: Str) -> u8 { run_on(contents, ["in", "--hours", hours]) }

pub fn run_without(names: [Str], contents: Str, hours: Str? = none) -> u8 {
  var arguments: List<Text> = ["in"]
  for name in names { arguments += ["--away", name] }
  if hours is some(given) { arguments += ["--hours", given] }
  run_on(contents, arguments)
}

pub fn worth_checking(lines: [Str]) -> Text { "\n== Worth checking ==\n{lines.join("\n")}\n" }

// A solo of the greatest length, with one spare dancer.
pub fn longest_solo(pace: Str) -> Text {
  """
    \{"dancers": [\{"name": "Ann", "mode": "standing"},
                 \{"name": "Sam", "mode": "standing", "hours_per_minute": {pace}}],
     "pieces": [\{"name": "Solo", "parts": [\{"name": "Lead", "dancer": "Ann", "minutes": 1000000}]}]}
    """
}

// Bo and Cleo both know Tide, but only Cleo has someone to fill in behind her.
pub const rehearsed_trio = """
  \{"dancers": [
    \{"name": "Amara", "mode": "wheelchair", "skills": ["tilts"]},
    \{"name": "Bo", "mode": "wheelchair", "skills": ["tilts"]},
    \{"name": "Cleo", "mode": "wheelchair", "skills": ["tilts"]},
    \{"name": "Dev", "mode": "wheelchair"}],
   "pieces": [
    \{"name": "Estuary", "parts": [
      \{"name": "Tide", "dancer": "Amara", "minutes": 8, "needs": ["tilts"],
       "known_by": ["Bo", "Cleo"]},
      \{"name": "Eddy", "dancer": "Bo", "minutes": 10},
      \{"name": "Reed", "dancer": "Cleo", "minutes": 3, "known_by": ["Dev"]}]}]}
  """
