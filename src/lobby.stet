// The line of readers who are waiting for a partner.
import codec
import sha256
import tasks
import server/rules
import ./speech { Speech }
import ./state { database }
import ./survey { Answer }

// Returns the secret that lets a reader back into their debate.
pub fn new_code() -> Text { codec.hex(Random.bytes(16)) }

// A reader is stored under the hash of their code, so a copy of the data can't be used to dial in.
pub fn key_of(code: Str) -> Text { codec.hex(sha256.sha256(code.lower_ascii())) }

// A reader stays in line only for as long as their call holds this, however the call ends.
pub unique type PlaceInLine { pub readonly key: Text } cleanup leave(key)

pub fn join(key: Str, questions: [Speech], answers: [Answer]) -> PlaceInLine {
  place = PlaceInLine { key }
  database.change(
    rules.no_caller(),
    (state, tx) => state.join_line(key, tx.new_id(), questions, answers),
  )
  place
}

fn leave(key: Str) {
  if database.state().seat(key) is not none { return }
  database.change(rules.no_caller(), (state, _) => state.leave_line(key)) catch e {
    Log.line("can't take a reader out of the line: {e}")
  }
}

// Pairs readers in rounds. If each were paired on arrival, there would seldom be a choice of
// partner.
pub fn pair_in_rounds(questions: [Speech], interval: Duration) {
  while tasks.sleep(interval) is :woke {
    if database.state().line_size() < 2 { continue }
    database.change(rules.no_caller(), (state, _) => state.start_debates(questions)) catch e {
      Log.line("can't start this round's debates: {e}")
    }
  }
}
