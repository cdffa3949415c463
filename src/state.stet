// The stored data, and the rules that every change to it has to follow.
import server/saved_state
import server/store
import ./speech { Speech }
import ./survey { Answer, Tally }

pub type State {
  // These go by a question's text, so the newspaper can add, drop and reorder its questions.
  tallies: store.Table<Text, Tally> = store.Table(),
}

pub State is store.Tables

pub const database = saved_state.Database<State>.new()

pub State is saved_state.Stored {
  fn rules(_before: State, _after: State, edit _tx: saved_state.Tx) {}
}

pub fn State.tally(self, question: Str) -> Tally { @tallies.get(question) else Tally {} }

pub fn State.count_answers(edit self, questions: [Speech], answers: [Answer]) {
  require answers.size == questions.size

  for index, question in questions {
    var tally = @tally(question)
    tally.add(answers[index])
    @tallies.put(question, tally)
  }
}
