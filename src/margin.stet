// Fits a reader's words into rows that no terminal will wrap again.
import unicode
import unicode/wrapping

// Breaks the text at its spaces where it can, and leaves one space between words.
pub fn wrap(text: Str, width: Int) -> List<Text> {
  rows = wrapping.at_spaces(text, F64(width), word => F64(most_columns(word)))
  rows.flat_map(row => split_to_fit(row, width))
}

// The most room that a terminal may give this text. Terminals disagree about which characters join
// or take no room, and about which are wide from the CJK blocks on, so this assumes the worst.
pub fn most_columns(text: Str) -> Int {
  text.chars.map(c => if c >= '\u{2e80}' { 2 } else { max(unicode.char_width(c), 1) }).sum()
}

// Splits a word that's wider than a row. A terminal would wrap it onto a line with no ">", which
// its author could make look like one of the relay's.
fn split_to_fit(row: Str, width: Int) -> List<Text> {
  if most_columns(row) <= width { return [row] }

  var pieces = List<Text>(), piece = "", used = 0
  for grapheme in unicode.graphemes(row) {
    // A letter stays with its marks, unless they're too wide for a row of their own.
    parts: List<Text> = if most_columns(grapheme) <= width {
      [grapheme]
    } else {
      grapheme.chars.map(c => "{c}")
    }

    for part in parts {
      columns = most_columns(part)
      if used + columns > width {
        pieces.push(replace(edit piece, ""))
        used = 0
      }

      piece.add(part)
      used += columns
    }
  }

  pieces + [piece]
}
