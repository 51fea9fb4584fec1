import random

test "a name with any right-to-left letter is marked as a whole" {
  name = each("נועה", "ليلى", "Dev (דוד) 2", "\u{1e900}")
  expect shown(name) == "\u{200e}{name}\u{200e}"
}

test "other names get no marks, even with Arabic digits or a Hebrew accent" {
  name = each("Dev", "Жанна", "李", "Act ٣", "Bo\u{5b0}")
  expect shown(name) == name
}

const cells: List<Text> = ["-", "12.50", " Bo ", "李明", "De\u{301}v", "👩‍🦽", "נועה", "ليلى 2"]

test "a table is laid out as it would be without its marks" (seed: u64, alignments: List<Align>) {
  var rng = random.new(seed)
  rows = List.filled_by(rng.below(5), _ => {
    List.filled_by(1 + rng.below(4), _ => cells[rng.below(cells.size)])
  })

  marked = format_table(rows.map(row => row.map(cell => shown(cell))), alignments)
  expect marked.replace("\u{200e}", "") == unicode.format_table(rows, alignments)
}
