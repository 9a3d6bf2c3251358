// Lines up the report's tables. `unicode.format_table` won't do, since it leaves characters out.

// A line for each row, with two spaces between cells. The first `number_columns` are aligned right.
// Every character counts as one column wide, so a line's text has to come last in its row.
pub fn format(rows: [List<Text>], number_columns: Size) -> Text {
  var widths = List<Int>()
  for row in rows {
    widths.grow_to(row.size, 0)
    for at, cell in row { widths[at] = max(widths[at], cell.char_count()) }
  }

  var output = ""
  for row in rows {
    for at, cell in row {
      padding = widths[at] - cell.char_count()
      if at > 0 { output.add("  ") }
      if at < number_columns { add_spaces(edit output, padding) }
      add_printable(edit output, cell)
      if number_columns <= at < row.size - 1 { add_spaces(edit output, padding) }
    }

    output.push('\n')
  }

  output
}

fn add_spaces(edit output: Text, count: Int) {
  for _ in 0..count { output.push(' ') }
}

fn add_printable(edit output: Text, cell: Str) {
  // Rule 9. No character is left out.
  claim output.chars.remaining()
    == (old output).chars.remaining() + cell.chars.remaining().map(printable)

  for character in cell.chars {
    invariant output.chars.remaining() + _rest.chars.remaining().map(printable)
      == (old output).chars.remaining() + cell.chars.remaining().map(printable)

    output.push_char(printable(character))
  }
}

// What's printed for a character of a cell.
fn printable(character: Char) -> Char {
  // Rule 9.
  claim result == character or result == '\u{fffd}'
  claim result is not '\n'..='\r' | '\u{1c}'..='\u{1e}' | '\u{85}' | '\u{2028}' | '\u{2029}'

  // Unlike an override, a direction mark acts only as an invisible letter would.
  is_harmless = character is '\t' | '\u{200e}' | '\u{200f}' | '\u{61c}'
  if character.is_unsafe_to_print() and not is_harmless { '\u{fffd}' } else { character }
}

test "columns are as wide as their widest cells, and no row ends in padding" {
  rows: List<List<Text>> = [["n", "who", "what"], ["100", "a", "longest"], ["", "(nobody)"]]
  expect format(rows, number_columns: 1) == """
      n  who       what
    100  a         longest
         (nobody)

    """
}
