// Returns the name of the reason why this line isn't a command, or none if it is one.
fn refusal_of(line: Str) -> Text? {
  _ = parse(line) catch refusal { return refusal.name }
  none
}

test "no command that's given a number is told to give one" {
  number = each(0, 1, 100)
  for line in help.lines() {
    expect refusal_of("{line.words().list()[1]} {number}") != "bad_number"
  }
}

test "whatever follows ACCEPT is either a number and a letter, or is refused as a label" {
  pieces = ["", "0", "12", "a", "C", "d", "-", " ", "é"]
  argument = pieces[each(0..9)] + pieces[each(0..9)] + pieces[each(0..9)]
  label = argument.trim().bytes
  is_label = label.size >= 2
    and label[..label.size - 1].all(byte => byte.is_digit())
    and label[label.size - 1] is 'a' | 'C'

  expect refusal_of("ACCEPT {argument}") == if is_label { none } else { "bad_label" }
}

test "whatever follows CONCEDE is a number, or two with a v between them, or else a bad number" {
  pieces = ["", "0", "12", "v", "V", "a", "-", "+", " ", "é"]
  argument = pieces[each(0..10)] + pieces[each(0..10)] + pieces[each(0..10)] + each("", "v2")
  parts = argument.trim().replace("V", "v").split('v').map(part => copy part)
  is_label = parts.size <= 2
    and parts.all(part => not part.is_empty() and part.bytes.all(byte => byte.is_digit()))

  expect refusal_of("CONCEDE {argument}") == if is_label { none } else { "bad_number" }
}
