// One reader's place in line.
import ./speech { Speech }
import ./survey { Answer }

// Tickets sort in order of arrival, and `since` is when that was. `questions` are those that the
// reader was asked, which the newspaper may have changed. They can take 20 KB, so places share
// them.
pub data Place {
  ticket: Text,
  since: Moment,
  questions: Frozen<List<Speech>>,
  answers: List<Answer>,
} where answers.size == questions.size

// Returns the reader's answer to each of these, or SKIP if they were never asked those very words.
pub fn Place.answers_to(self, questions: [Speech]) -> List<Answer> {
  claim @gave_all(questions, result)
  claim every at, question in questions {
    if @questions.has(question) { @gave(question, result[at]) } else { result[at] is :skip }
  }

  questions.map(question => @answer_to(question))
}

fn Place.answer_to(self, question: Speech) -> Answer {
  at = @questions.find(question) else return :skip
  @answers[at]
}

spec fn Place.gave(self, question: Speech, answer: Answer) -> Bool {
  any at in 0..@questions.size { @questions[at] == question and @answers[at] == answer }
}

// Whether the reader gave each of these answers to its question, apart from the SKIPs.
pub spec fn Place.gave_all(self, questions: [Speech], answers: [Answer]) -> Bool {
  answers.size == questions.size
    and every at, answer in answers { answer is :skip or @gave(questions[at], answer) }
}

test "an answer follows its question's exact text" {
  place = Place {
    ticket: "1",
    since: Moment.epoch(),
    questions: Frozen.of(["Cars?", "Zoos?"]),
    answers: [:strong_yes, :no],
  }

  expect place.answers_to(["Zoos?", "Homework?", "Cars?"]) == [:no, :skip, :strong_yes]
  expect place.answers_to(["cars?", "Zoos", "Zoos? Really?"]) == [:skip, :skip, :skip]
}
