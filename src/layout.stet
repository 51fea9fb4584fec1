// Keeps names and columns in their places, in viewers that support right-to-left text.
import unicode { Align }

// Every name and skill on standard output goes through here. Without the left-to-right marks, a
// viewer would swap a right-to-left name with a neighboring one, or with a number.
pub fn shown(name: Str) -> Text {
  if name.chars.any(is_right_to_left_letter) { "\u{200e}{name}\u{200e}" } else { name }
}

pub fn shown_list(names: [Text]) -> Text { names.map(name => shown(name)).join(", ") }

// Unicode sets these ranges aside for right-to-left scripts.
fn is_right_to_left_letter(char: Char) -> Bool {
  Int(char) is 0x590..=0x8ff | 0xfb1d..=0xfdff | 0xfe70..=0xfeff | 0x10800..=0x10fff
      | 0x1e800..=0x1efff
    and unicode.is_letter(char)
}

// Lines up columns as `unicode.format_table` does, but that would drop the marks. A column that
// has no alignment is on the left.
pub fn format_table(rows: [List<Text>], alignments: [Align]) -> Text {
  var widths = List<Int>()
  for row in rows {
    widths.grow_to(row.size, 0)
    for at, cell in row { widths[at] = max(widths[at], unicode.display_width(cell)) }
  }

  var lines = ""
  for row in rows {
    for at, cell in row {
      if at > 0 { lines.add("  ") }
      if alignments.get(at) is some(:right) {
        lines.add(unicode.pad_start(cell, widths[at]))
      } else if at < row.size - 1 {
        lines.add(unicode.pad_end(cell, widths[at]))
      } else {
        lines.add(cell)
      }
    }

    lines.add("\n")
  }

  lines
}
