import random
import ./main { example, run_on, run_within, run_without }

with main

test "a name with any right-to-left letter is marked as a whole" {
  name = each("נועה", "ليلى", "Dev (דוד) 2", "\u{1e900}")
  expect shown(name) == "\u{200e}{name}\u{200e}"
}

test "other names get no marks, even with Arabic digits or a Hebrew accent" {
  name = each("Dev", "Жанна", "李", "Act ٣", "Bo\u{5b0}")
  expect shown(name) == name
}

const cells: List<Text> = ["-", "12.50", " Bo ", "李明", "De\u{301}v", "👩‍🦽", "נועה", "ليلى 2"]

test "a table is laid out as it would be without its marks" (seed: u64, alignments: List<Align>) {
  var rng = random.new(seed)
  rows = List.filled_by(rng.below(5), _ => {
    List.filled_by(1 + rng.below(4), _ => cells[rng.below(cells.size)])
  })

  marked = format_table(rows.map(row => row.map(cell => shown(cell))), alignments)
  expect marked.replace("\u{200e}", "") == unicode.format_table(rows, alignments)
}

fn hebrew_example() -> Text {
  example.replace("Cleo", "נועה").replace("Dev", "דוד לוי").replace("Heron", "אנפה")
}

test "a Hebrew name has a left-to-right mark on each side, which takes no width" {
  cleo = "\u{200e}נועה\u{200e}"
  dev = "\u{200e}דוד לוי\u{200e}"
  heron = "\u{200e}אנפה\u{200e}"
  expect run_without(["דוד לוי"], hebrew_example()) == 0
  expect Stdout.out == """
    == Estuary ==
    Part  Tonight  Usually
    Tide  Amara
    Eddy  Bo
    Reed  Finn     {cleo}
    {heron}  {cleo}     {dev}
    Finn has yet to learn Reed.
    {cleo} has yet to learn {heron}.

    == Night Shift ==
    CAN'T GO ON with {dev} away.

    == All pieces ==
    Pieces that can go on: 1 of 2

    """
}

test "a sheet marks its pieces, parts, dancers and skills" {
  company = """
    \{"dancers": [
      \{"name": "ليلى", "mode": "wheelchair", "skills": ["tilts"]},
      \{"name": "נועה", "mode": "wheelchair", "hours_per_minute": 0.5, "skills": ["tilts", "מימיקה"]},
      \{"name": "Sam", "mode": "standing"}],
     "pieces": [
      \{"name": "موج", "parts": [
        \{"name": "Act ٣", "dancer": "ليلى", "minutes": 4, "needs": ["tilts"], "known_by": ["Sam"]},
        \{"name": "גל", "dancer": "נועה", "minutes": 2}]}]}
    """

  layla = "\u{200e}ليلى\u{200e}"
  noa = "\u{200e}נועה\u{200e}"
  mime = "\u{200e}מימיקה\u{200e}"
  piece = "\u{200e}موج\u{200e}"
  wave = "\u{200e}גל\u{200e}"
  expect run_within("5", company) == 0
  expect Stdout.out == """
    == {piece} ==
    Part   Dancer  Learner  Hours  When away
    Act ٣  {layla}    {noa}      2.00  {noa} moves to Act ٣, Sam takes {wave}
    {wave}     {noa}    Sam       3.00  Sam takes {wave}

    == Who learns what ==
    Dancer  Hours  Parts
    {noa}     2.00  Act ٣ ({piece})
    Sam      3.00  {wave} ({piece})

    == All pieces ==
    Hours used: 5.00 of 5.00
    Old cover kept: 1 of 1
    New cover added: 1 of 1

    == Worth checking ==
    No part needs the skill "{mime}" ({noa}).
    {piece}: Sam knows Act ٣, but isn't listed as able to perform it.

    """
}

test "an error message has no marks" {
  expect run_on(hebrew_example().replace(`"dancer": "Bo"`, `"dancer": "נועה"`)) == 1
  expect Log.lines == ["understudies: in: Estuary: נועה is cast in two parts"]
}
