// Parses the lines that readers send. Each starts with a command's name, in upper or lower case.
import ./refusal { Refusal }
import ./survey { Answer }

pub type Command = start | answer(Answer) | resume(code: Text) | quit

pub fn parse(line: [u8]) -> Command fails Refusal {
  (first_word, rest) = (line.utf8() else fail Refusal.unknown).trim().cut(' ')
  name = first_word.upper_ascii()
  argument = (rest else "").trim()
  if Answer.all.first_where(answer => answer.word == name) is some(answer) {
    return alone(:answer(answer), argument)
  }

  match name {
    "START" => alone(:start, argument)
    "RESUME" => :resume(argument)
    "QUIT" => alone(:quit, argument)
    else => fail Refusal.unknown
  }
}

// A sentence that happens to begin with a command's name mustn't be taken for that command.
fn alone(take command: Command, argument: Str) -> Command fails Refusal {
  if argument.is_empty() { command } else { fail Refusal.unknown }
}

expect parse(" start ") == :start
expect parse("no!") == :answer(:strong_no)
expect parse("resume  12ab") == :resume("12ab")
expect parse(each("", "START now", "yes!!", "no way")) fails :unknown
