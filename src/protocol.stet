// Parses the lines that readers send. Each starts with a command's name, in upper or lower case.
import ./debate { Move }
import ./refusal { Refusal }
import ./room { Action }
import ./speech { Speech }
import ./survey { Answer }

pub type Command =
  | start
  | answer(Answer)
  | resume(code: Text)
  | later
  | leave
  | act(Action)
  | tree
  | records(before: Int?)
  | read(number: Int)
  | help
  | quit

pub const help = """
  HELP START             Answer the questions, and wait for a partner.
  HELP RESUME code       Come back to your place in line, or your debate.
  HELP LATER             Save your answers, and hold your place in line for 7 days.
  HELP LEAVE             Give up your place in line, and erase your answers.
  HELP POINT text        On your turn, make a point.
  HELP SAYBACK text      Restate your partner's point. They give you up to three tries.
  HELP ACCEPT 1a         Accept that summary of your point. It's then your partner's turn.
  HELP CLARIFY text      Turn the summary down, and say what it missed.
  HELP REBUT 1 text      On your turn, answer any point that you have said back fairly.
  HELP CONCEDE 1         Grant such a point, at any time. Otherwise it's shown as disputed.
  HELP CONCEDE 1v2       Grant its second wording, if it was reworded. Always name the latest.
  HELP REWORD 1 text     Replace the words of your own point, up to three times.
  HELP PASS              Give up your turn. Two passes in a row end the debate.
  HELP END               End the debate now.
  HELP TREE              See the record so far.
  HELP APPROVE 1         Agree to publish that draft of the record.
  HELP DECLINE           Close the debate for good, and publish nothing.
  HELP RECORDS           List what has been published.
  HELP READ 1            Read a published record.
  HELP QUIT              Hang up.

  """

pub fn parse(line: [u8]) -> Command fails Refusal {
  (first_word, rest) = (line.utf8() else fail Refusal.unknown).trim().cut(' ')
  name = first_word.upper_ascii()
  argument = (rest else "").trim()
  if Answer.all.first_where(answer => answer.word == name) is some(answer) {
    return alone(:answer(answer), argument)
  }

  match name {
    "START" => alone(:start, argument)
    "RESUME" => :resume(argument)
    "LATER" => alone(:later, argument)
    "LEAVE" => alone(:leave, argument)
    "POINT" => play(:point(parse_speech(argument)))
    "REBUT" => {
      (number, text) = argument.cut(' ')
      play(:rebut(parse_number(number), parse_speech(text else "")))
    }
    "SAYBACK" => play(:say_back(parse_speech(argument)))
    "ACCEPT" => play(parse_acceptance(argument))
    "CLARIFY" => play(:clarify(parse_speech(argument)))
    "CONCEDE" => play(parse_concession(argument))
    "REWORD" => {
      (number, text) = argument.cut(' ')
      play(:reword(parse_number(number), parse_speech(text else "")))
    }
    "PASS" => alone(play(:pass), argument)
    "END" => alone(play(:end), argument)
    "APPROVE" => :act(:approve(parse_number(argument)))
    "DECLINE" => alone(:act(:decline), argument)
    "TREE" => alone(:tree, argument)
    "RECORDS" => :records(if argument.is_empty() { none } else { parse_number(argument) })
    "READ" => :read(parse_number(argument))
    "HELP" => alone(:help, argument)
    "QUIT" => alone(:quit, argument)
    else => fail Refusal.unknown
  }
}

fn play(take move: Move) -> Command { :act(:move(move)) }

// A sentence that happens to begin with a command's name mustn't be taken for that command.
fn alone(take command: Command, argument: Str) -> Command fails Refusal {
  if argument.is_empty() { command } else { fail Refusal.unknown }
}

fn parse_speech(text: Str) -> Speech fails Refusal { speech.parse(text) else fail Refusal.bad_text }

fn parse_number(text: Str) -> Int fails Refusal {
  Int.of(text.parse_digits(10) else fail Refusal.bad_number) else fail Refusal.bad_number
}

const attempt_letters = ["a", "b", "c"]

// Names a summary. "3b" is the second summary of point 3.
pub fn summary_label(point: Int, attempt: Int) -> Text { "{point}{attempt_letters[attempt - 1]}" }

fn parse_acceptance(argument: Str) -> Move fails Refusal {
  label = argument.lower_ascii()
  for index, letter in attempt_letters {
    if label.strip_suffix(letter) is some(number) {
      return :accept(parse_number(number) catch _ { fail Refusal.bad_label }, index + 1)
    }
  }

  fail Refusal.bad_label
}

// Returns what to type to concede this wording. "3v2" is point 3 after its first rewording.
pub fn concede_command(point: Int, wording: Int) -> Text {
  if wording == 1 { "CONCEDE {point}" } else { "CONCEDE {point}v{wording}" }
}

fn parse_concession(argument: Str) -> Move fails Refusal {
  label = argument.lower_ascii()
  (number, wording) = label.cut('v')
  :concede(parse_number(number), parse_number(wording else "1"))
}

expect parse(" start ") == :start
expect parse("no!") == :answer(:strong_no)
expect parse("resume  12ab") == :resume("12ab")
expect parse(each("", "START now", "yes!!", "no way")) fails :unknown
expect parse("Rebut 12  Not so.") == play(:rebut(12, "Not so."))
expect parse("reword 12  Not so.") == play(:reword(12, "Not so."))
expect parse("ACCEPT 3B") == play(:accept(3, 2))
expect parse(each("CONCEDE 3", "concede 3v1")) == play(:concede(3, 1))
expect parse("CONCEDE 12V4") == play(:concede(12, 4))
expect parse(each("end of story", "leave it", "later on")) fails :unknown
expect parse(each("POINT", "REBUT 1", "REWORD 1", "SAYBACK a\rPOINT b")) fails :bad_text
expect parse(each("REBUT no", "REWORD", "CONCEDE -1")) fails :bad_number
expect parse("CONCEDE {each("", "1v")}99999999999999999999") fails :bad_number
expect parse(each("ACCEPT", "ACCEPT 3", "ACCEPT 3d")) fails :bad_label
expect parse("ACCEPT 99999999999999999999a") fails :bad_label
