// One reader's place in line.
import ./speech { Speech }
import ./survey { Answer }

// Tickets sort in order of arrival, and `since` is when that was. `questions` are those that the
// reader was asked, which the newspaper may have changed. They can take 20 KB, so places share
// them.
pub data Place {
  ticket: Text,
  since: Moment,
  questions: Frozen<List<Speech>>,
  answers: List<Answer>,
} where answers.size == questions.size

// Returns the reader's answer to each of these, or SKIP if they were never asked those very words.
pub fn Place.answers_to(self, questions: [Speech]) -> List<Answer> {
  questions.map(question => if @questions.find(question) is some(at) {
    @answers[at]
  } else {
    :skip
  })
}

test "an answer follows its question's exact text" {
  place = Place {
    ticket: "1",
    since: Moment.epoch(),
    questions: Frozen.of(["Cars?", "Zoos?"]),
    answers: [:strong_yes, :no],
  }

  expect place.answers_to(["Zoos?", "Homework?", "Cars?"]) == [:no, :skip, :strong_yes]
  expect place.answers_to(["cars?", "Zoos", "Zoos? Really?"]) == [:skip, :skip, :skip]
}
