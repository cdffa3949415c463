// Texts that are hard to wrap, and how wide terminals draw them.
import random
import unicode
import ./speech { Speech }

// Whether every line fits, both on a terminal that joins emoji into one picture and on one that
// adds up the widths in glibc's table, which differs from Unicode's for the characters below.
pub fn fits_terminals(page: Str, columns: Int) -> Bool {
  page.lines().all(line => {
    glibc_widths = line.chars.map(c => match c {
      '\u{600}'..='\u{605}' | '\u{6dd}' | '\u{70f}' | '\u{890}' | '\u{891}' | '\u{8e2}' => 1
      '\u{110bd}' | '\u{110cd}' => 1
      '\u{3248}'..='\u{324f}' => 2
      else => unicode.char_width(c)
    })

    unicode.display_width(line) <= columns and glibc_widths.sum() <= columns
  })
}

// Characters that join their neighbors, take no room, or have a width that terminals disagree on.
const odd_characters =
  "👩🚀🏽🇬❤日ｶﾞकᄀ㉈ \u{a0}\u{ad}\u{301}\u{600}\u{903}\u{94d}\u{d4e}\u{1161}\u{200d}\u{fe0f}"

fn any_character(edit rng: random.Rng) -> Char {
  odd = odd_characters.char_list()
  if rng.below(4) > 0 { return odd[rng.below(odd.size)] }
  loop {
    code = rng.below([0x80, 0x3400, 0x2_0000][rng.below(3)])
    if Char.of(u32(code)) is some(c) and not c.is_unsafe_to_print() { return c }
  }
}

// Returns a few runs, each of which repeats one or two characters.
pub fn any_text(edit rng: random.Rng) -> Speech {
  var text = "x"
  for _ in 0..1 + rng.below(4) {
    var unit = ""
    for _ in 0..1 + rng.below(2) { unit.push_char(any_character(edit rng)) }

    text.add(unit.repeat(1 + rng.below(80)))
  }

  text.first_bytes(1_000)
}
