const sample = """
  \{"dancers": [\{"name": "Ann", "mode": "wheelchair"}, \{"name": "Bo", "mode": "standing"}],
   "pieces": [
    \{"name": "Solo", "parts": []},
    \{"name": "Duet", "parts": [
      \{"name": "Lead", "dancer": "Ann", "minutes": 2.5, "known_by": ["Bo"]},
      \{"name": "Echo", "dancer": "Bo", "minutes": 3, "only": "standing"}]}]}
  """

fn complaint(before: Str, after: Str) -> Text {
  _ = Company.parse(sample.replace(before, after)) catch e { return "{e}" }
  "accepted"
}

test "a company is read, with its defaults" {
  company = Company.parse(sample)
  expect company.dancers[0] == Dancer { name: "Ann", mode: :wheelchair, hours_per_minute: 1 }
  expect company.pieces[1].parts[0]
    == PartEntry { name: "Lead", dancer: "Ann", minutes: 2.5, only: none, known_by: ["Bo"] }
}

test "a repeated name is refused, whatever its case or padding" {
  expect complaint(`"name": "Bo"`, `"name": "ann "`) == "two dancers are named ann "
  expect complaint("Solo", "Duet") == "two pieces are named Duet"
  expect complaint("Echo", "Lead") == "Duet: two parts are named Lead"
}

test "a part can only name the company's dancers" {
  expect complaint(`"dancer": "Bo"`, `"dancer": "Bob"`) == `Duet: no dancer is named "Bob"`
  expect complaint(`["Bo"]`, `["bo"]`) == `Duet: no dancer is named "bo"`
}

test "a misspelled restriction is refused, and doesn't open the part to everyone" {
  expect complaint("only", "onyl")
    == `"pieces[1].parts[1]": line 6: onyl isn't allowed here. Did you mean only?`
  expect complaint(`"only": "standing"`, `"only": "stood"`)
    == `"pieces[1].parts[1].only": must be wheelchair or standing`
}

test "values are checked as they're read" {
  expect complaint("2.5", each("0", "-1", "1000000.01"))
    == `"pieces[1].parts[0].minutes": must be more than 0 and at most 1000000`
  expect complaint("Lead", " ") == `"pieces[1].parts[0].name": can't be blank`
  expect complaint("Lead", `a\nb`) == `"pieces[1].parts[0].name": can't have control characters`
}
