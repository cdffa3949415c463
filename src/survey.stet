// The opinion questions, and readers' answers to them.
import unicode
import ./speech { Speech }

pub const max_questions = 20

// No two are the same, since a pair could then "agree" on the very question that it debates.
pub type Questions = List<Speech>
  where every i in 0..it.size {
    every j in 0..i { it[i] != it[j] }
  }

// A leaning is positive for yes and negative for no.
pub table Answer | word: Str | leaning: Int {
  strong_yes     | "YES!"    | 2
  yes            | "YES"     | 1
  skip           | "SKIP"    | 0
  no             | "NO"      | -1
  strong_no      | "NO!"     | -2
}

// How all readers so far have answered one question.
pub data Tally { yes: Size = 0, no: Size = 0 }

pub fn Tally.add(edit self, answer: Answer) {
  if answer.leaning > 0 { @yes += 1 }
  if answer.leaning < 0 { @no += 1 }
}

// The share of readers who answered otherwise, in thousandths, rounded up. Each side starts with
// one imaginary vote, so that no answer looks rare before there's any evidence.
pub fn Tally.rarity(self, answer: Answer) -> Int {
  others = if answer.leaning > 0 { @no } else { @yes }
  (1_000 * (others + 1)).ceil_div(@yes + @no + 2)
}

expect Tally {}.rarity(:yes) == 500
expect Tally { yes: 1, no: 7 }.rarity(:strong_yes) == 800
expect Tally { yes: 0, no: 1_000_000 }.rarity(:no) == 1

pub fn count_answered(answers: [Answer]) -> Size { answers.count(answer => answer != :skip) }

// A pair needs one question to differ on and another to agree on.
pub fn can_be_paired(answers: [Answer]) -> Bool { count_answered(answers) >= 2 }

pub type InvalidQuestions = wrong_count | unreadable(line: Int) | repeated(line: Int)

pub InvalidQuestions is Shown {
  fn text(self) -> LogLine {
    match self {
      :wrong_count => "there have to be 2 to {max_questions} questions"
      :unreadable(line) => "line {line} is over {speech.max_size} bytes or has a control character"
      :repeated(line) => "line {line} repeats an earlier question"
    }
  }
}

// Reads one question from each line that isn't blank. A repeat is refused, even in another case.
pub fn parse_questions(text: Str) -> Questions fails InvalidQuestions {
  var questions = List<Speech>(), seen = Set<Text>()
  for index, line in text.trim_prefix("\u{feff}").lines() {
    if unicode.trim(line).is_empty() { continue }
    question = speech.parse(line) else fail InvalidQuestions.unreadable(index + 1)
    if not seen.add(unicode.name_key(question)) { fail InvalidQuestions.repeated(index + 1) }
    questions.push(question)
  }

  if not (2 <= questions.size <= max_questions) { fail InvalidQuestions.wrong_count }
  questions
}

expect parse_questions("\u{feff}Cars?\r\n\n Zoos? \n") == ["Cars?", "Zoos?"]
expect parse_questions(each("", "Cars?")) fails :wrong_count
expect parse_questions(List.filled_by(21, i => "{i}?").join("\n")) fails :wrong_count
expect parse_questions("Cars?\nZoos?\ncars?") fails :repeated(3)
expect parse_questions("Cars?\nZo\tos?") fails :unreadable(2)
