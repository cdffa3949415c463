// Parses the lines that readers send. Each starts with a command's name, in upper or lower case.
import ./refusal { Refusal }
import ./survey { Answer }

pub type Command = start | answer(Answer) | quit

pub fn parse(line: [u8]) -> Command fails Refusal {
  name = (line.utf8() else fail Refusal.unknown).trim().upper_ascii()
  if Answer.all.first_where(answer => answer.word == name) is some(answer) {
    return :answer(answer)
  }

  match name {
    "START" => :start
    "QUIT" => :quit
    else => fail Refusal.unknown
  }
}

expect parse(" start ") == :start
expect parse("no!") == :answer(:strong_no)
expect parse(each("", "START now", "yes!!")) fails :unknown
