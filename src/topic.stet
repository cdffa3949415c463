// What a pair debates, and what they have in common. It holds the questions' texts, so a debate
// isn't affected if the newspaper changes its questions.
import server/store
import ./pairing { Pair, says_no, says_yes }
import ./speech { Speech }
import ./survey { Answer, Questions, Tally }

// A reader is known only by the side that they take.
pub table Side | title: Str {
  yes          | "Yes"
  no           | "No"
}

pub fn Side.other(self) -> Side {
  claim result != self

  if self is :yes { :no } else { :yes }
}

// A question that both readers gave this answer to, and how everyone had answered it by then.
pub data Agreement { question: Speech, answer: Side, tally: Tally }

pub type Topic {
  pub readonly question: Speech,
  pub readonly yes_answer: Answer,
  pub readonly no_answer: Answer,
  pub readonly common_ground: List<Agreement>,
}
  // **Every debate is between a yes and a no, who agree on at least one other question.**
  claim @yes_answer is :yes | :strong_yes and @no_answer is :no | :strong_no
  claim not @common_ground.is_empty()
  claim every agreement in @common_ground { agreement.question != @question }

pub Topic is store.Row

pub fn Topic.new(pair: Pair, questions: Questions, tallies: [Tally]) -> Topic {
  require pair.yes.answers.size == questions.size and tallies.size == questions.size
  claim result.question == questions[pair.question]
  claim result.yes_answer == pair.yes.answers[pair.question]
  claim result.no_answer == pair.no.answers[pair.question]
  claim result.common_ground.size == pair.common_ground.size
  claim every at, index in pair.common_ground {
    result.common_ground[at].question == questions[index]
      and (result.common_ground[at].answer is :yes) == says_yes(pair.no.answers[index])
      and result.common_ground[at].tally == tallies[index]
  }

  claim result.is_true_of(:yes, questions, pair.yes.answers)
  claim result.is_true_of(:no, questions, pair.no.answers)

  Topic {
    question: questions[pair.question],
    yes_answer: pair.yes.answers[pair.question],
    no_answer: pair.no.answers[pair.question],
    common_ground: pair.common_ground.map(index => Agreement {
      question: questions[index],
      answer: if pair.yes.answers[index].leaning > 0 { :yes } else { :no },
      tally: tallies[index],
    }),
  }
}

// Whether a reader who gave these answers belongs on this side: the topic has their own answer to
// its question, and they gave each answer that it calls common ground.
pub spec fn Topic.is_true_of(self, side: Side, questions: [Speech], answers: [Answer]) -> Bool {
  own_answer = if side is :yes { @yes_answer } else { @no_answer }
  answers.size == questions.size
    and (any i in 0..questions.size { questions[i] == @question and answers[i] == own_answer })
    and every agreement in @common_ground {
      any i in 0..questions.size {
        questions[i] == agreement.question
          and if agreement.answer is :yes { says_yes(answers[i]) } else { says_no(answers[i]) }
      }
    }
}

// Returns "yes" or "no", and says so if the reader feels strongly.
pub fn Topic.stance(self, side: Side) -> Text {
  answer = if side is :yes { @yes_answer } else { @no_answer }
  if answer.leaning.abs() == 2 { "a strong {side.name}" } else { side.name }
}

pub fn Agreement.describe(self) -> Text {
  alike = if @answer is :yes { @tally.yes } else { @tally.no }
  "{@question} Both say {@answer.name}, like {alike} of {@tally.yes + @tally.no} readers."
}
