import random

const sample = """
  \{"dancers": [\{"name": "Ann", "mode": "wheelchair"}, \{"name": "Bo", "mode": "standing"}],
   "pieces": [
    \{"name": "Solo", "parts": []},
    \{"name": "Duet", "parts": [
      \{"name": "Lead", "dancer": "Ann", "minutes": 2.5, "known_by": ["Bo"]},
      \{"name": "Echo", "dancer": "Bo", "minutes": 3, "only": "standing"}]}]}
  """

fn complaint(before: Str, after: Str) -> Text {
  _ = Company.parse(sample.replace(before, after)) catch e { return "{e}" }
  "accepted"
}

test "a company is read, with its defaults" {
  company = Company.parse(sample)
  expect company.dancers[0] == Dancer { name: "Ann", mode: :wheelchair, hours_per_minute: 1 }
  expect company.pieces[1].parts[0]
    == PartEntry { name: "Lead", dancer: "Ann", minutes: 2.5, only: none, known_by: ["Bo"] }
}

test "a repeated name is refused, whatever its case or padding" {
  expect complaint(`"name": "Bo"`, `"name": "ann "`) == "two dancers are named ann "
  expect complaint("Solo", "Duet") == "two pieces are named Duet"
  expect complaint("Echo", "Lead") == "Duet: two parts are named Lead"
}

fn chars_with(property: Str) -> List<Char> {
  bounds = unicode.property_ranges(property) else panic("Unicode has this property")
  var chars = List<Char>()
  for range in bounds.chunks(2) {
    for code in range[0]..=range[1] {
      char = Char.of(u32(code)) else continue
      if not char.is_unsafe_to_print() { chars.push(char) }
    }
  }

  chars
}

const spaces: List<Char> = chars_with("White_Space")
const invisibles: List<Char> = chars_with("Default_Ignorable_Code_Point")

// The sample, with these names for its two dancers, its two pieces or its two parts.
fn complaint_about(kind: Str, first: Str, second: Str) -> Text {
  (one, other) = match kind {
    "dancers" => ("Ann", "Bo")
    "pieces" => ("Solo", "Duet")
    else => ("Lead", "Echo")
  }

  complaint(sample, sample.replace(one, first).replace(other, second))
}

fn run_of(edit rng: random.Rng, chars: [Char], at_least: Size) -> Text {
  List.filled_by(at_least + rng.below(3), _ => "{chars[rng.below(chars.size)]}").join("")
}

// Types a name again in a way that a reader would take for the same one.
fn retyped(edit rng: random.Rng, name: Str) -> Text {
  var typed = run_of(edit rng, spaces, at_least: 0)
  spelling = if rng.below(2) == 0 { unicode.nfd(name) } else { unicode.upper(name) }
  for char in spelling.chars {
    typed += if char == ' ' { run_of(edit rng, spaces, at_least: 1) } else { "{char}" }
    typed += run_of(edit rng, invisibles, at_least: 0)
  }

  typed + run_of(edit rng, spaces, at_least: 0)
}

test "names that read the same are never taken for two" (seed: u64) {
  var rng = random.new(seed)
  kind = each("dancers", "pieces", "parts")
  name = each("Dev", "Zoë de la Cruz", "علی رضا")
  first = retyped(edit rng, name)
  second = retyped(edit rng, name)
  expect complaint_about(kind, first, second).ends_with("two {kind} are named {second}")
}

test "no character that can't be seen makes a name, or a new one" {
  for char in spaces + invisibles {
    expect complaint("Lead", "{char}") == `"pieces[1].parts[0].name": can't be blank`
    expect complaint_about("dancers", "Al B", "Al {char}B") == "two dancers are named Al {char}B"
  }
}

test "names that read differently are accepted, even with a joiner inside" {
  (first, second) = each(("Zoe", "Zoë"), ("Ann Lee", "Annlee"), ("علی\u{200c}رضا", "علی"))
  expect complaint_about(each("dancers", "pieces", "parts"), first, second) == "accepted"
}

test "a part can only name the company's dancers" {
  expect complaint(`"dancer": "Bo"`, `"dancer": "Bob"`) == `Duet: no dancer is named "Bob"`
  expect complaint(`["Bo"]`, `["bo"]`) == `Duet: no dancer is named "bo"`
}

test "a misspelled restriction is refused, and doesn't open the part to everyone" {
  expect complaint("only", "onyl")
    == `"pieces[1].parts[1]": line 6: onyl isn't allowed here. Did you mean only?`
  expect complaint(`"only": "standing"`, `"only": "stood"`)
    == `"pieces[1].parts[1].only": must be wheelchair or standing`
}

test "values are checked as they're read" {
  expect complaint("2.5", each("0", "-1", "1000000.01"))
    == `"pieces[1].parts[0].minutes": must be more than 0 and at most 1000000`
  expect complaint("Lead", " ") == `"pieces[1].parts[0].name": can't be blank`
  expect complaint("Lead", `a\nb`) == `"pieces[1].parts[0].name": can't have control characters`
}

// Puts two skills in any of four lists, which may be the same one. Lists 0 and 1 are the dancers',
// which are read first though they're written last, and 2 and 3 are in different pieces.
fn complaint_about_skills(first: Str, first_list: Size, second: Str, second_list: Size) -> Text {
  var lists = List<Text>.filled(4, `"tap"`)
  lists[first_list] += ", \"{first}\""
  lists[second_list] += ", \"{second}\""
  source = """
    \{"pieces": [
      \{"name": "Dusk", "parts": [
        \{"name": "Moth", "dancer": "Ann", "minutes": 1, "needs": [{lists[2]}]}]},
      \{"name": "Dawn", "parts": [
        \{"name": "Sun", "dancer": "Ann", "minutes": 1},
        \{"name": "Lark", "dancer": "Bo", "minutes": 1, "needs": [{lists[3]}]}]}],
     "dancers": [
      \{"name": "Ann", "mode": "standing", "skills": [{lists[0]}]},
      \{"name": "Bo", "mode": "standing", "skills": [{lists[1]}]}]}
    """

  complaint(sample, source)
}

test "a skill's second spelling is refused wherever it is, and the earlier one is named first" {
  first_list = each(0..4)
  expect complaint_about_skills("tilts", first_list, "Tilts", each(first_list..4))
    == `the skill "tilts" is also spelled "Tilts"`
}

test "skills that read the same are never taken for two" (seed: u64) {
  var rng = random.new(seed)
  skill = each("lifts", "pas de côté", "علی رضا")
  first = retyped(edit rng, skill)
  second = retyped(edit rng, skill)
  first_list = rng.below(4)
  expect complaint_about_skills(first, first_list, second, first_list + rng.below(4 - first_list))
    == if first == second {
      "accepted"
    } else {
      "the skill \"{first}\" is also spelled \"{second}\""
    }
}

test "a skill may be repeated exactly, be close to another, or read like a name" {
  second = each("Floor  work", "floorwork", "floor works", "ann", "moth")
  expect complaint_about_skills("Floor  work", each(0..4), second, each(0..4)) == "accepted"
}

test "a skill can't be blank or have control characters" {
  (list, place) = each((1, "dancers[1].skills[2]"), (3, "pieces[1].parts[1].needs[2]"))
  for blank in ["", " ", "\u{200b}"] {
    expect complaint_about_skills("tap", list, blank, list) == "\"{place}\": can't be blank"
  }

  expect complaint_about_skills("tap", list, `a\nb`, list)
    == "\"{place}\": can't have control characters"
}
