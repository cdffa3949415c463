// Text that one person writes and others read.
import unicode

pub const max_size = 1_000

// It's one line, and can't move the cursor or change the colors of the terminal that shows it.
pub type Speech = Text
  where 1 <= it.size <= max_size and it.chars.all(c => not c.is_unsafe_to_print())

// Returns none if the text is blank, too long or unsafe to show.
pub fn parse(text: Str) -> Speech? { Speech.of(unicode.trim(text)) }

expect parse("  Très bien. ") == "Très bien."
expect parse("x".repeat(max_size)) is not none
expect parse("x".repeat(max_size + 1)) is none
expect parse(each("", " \u{a0} ", "a\rb", "\u{1b}[2J", "a\u{202e}b", "a\u{2028}b")) is none
