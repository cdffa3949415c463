// Readers arriving, waiting for a partner and hanging up.
import codec
import sha256
import tasks
import server/rules
import ./allowance { Sender }
import ./place { Place }
import ./refusal { Refusal }
import ./speech { Speech }
import ./state { database }
import ./survey { Answer, Questions }

// Returns the secret that lets a reader back into their place or their debate.
pub fn new_code() -> Text { codec.hex(Random.bytes(16)) }

// A reader is stored under the hash of their code, so a copy of the data can't be used to dial in.
pub fn key_of(code: Str) -> Text { codec.hex(sha256.sha256(code.lower_ascii())) }

// A reader counts as present, and keeps a place that isn't held, only while a call has one of
// these. A reader may have several calls at once.
pub unique type Visit { pub readonly key: Text, id: Text } cleanup hang_up(key, id)

fn Visit.new(key: Str) -> Visit { Visit { key, id: codec.hex(Random.bytes(16)) } }

pub fn join(key: Str, questions: Frozen<List<Speech>>, answers: [Answer]) -> Visit {
  visit = Visit(key)
  database.change(rules.no_caller(), (state, tx) => {
    state.join_line(key, Place { ticket: tx.new_id(), since: tx.now, questions, answers })
    state.begin_visit(key, visit.id, tx.now)
  })

  visit
}

pub fn come_back(key: Str) -> Visit {
  // The change tests this again. Testing it first means that a wrong code never waits for the disk.
  if not database.state().knows(key, Clock.now()) { fail Refusal.bad_code }

  visit = Visit(key)
  database.change(rules.no_caller(), (state, tx) => {
    tx.allow_when_full()
    state.begin_visit(key, visit.id, tx.now)
  })

  visit
}

// Returns when the hold runs out.
pub fn hold(key: Str, sender: Sender) -> Moment {
  database.change(rules.no_caller(), (state, tx) => state.hold_place(key, sender, tx.now))
}

pub fn leave(key: Str) {
  database.change(rules.no_caller(), (state, tx) => {
    tx.allow_when_full()
    state.leave_line(key)
  })
}

// The visits that have ended, but that the store may not know of. It refuses every change for a
// while after a disk error, and their readers mustn't count as present once it recovers.
shared port HangUps = EndedVisits { add, remove, all }

default HangUps = EndedVisits {}

type EndedVisits { keys_by_id: Map<Text, Text> = Map() }

fn EndedVisits.add(edit self, id: Str, key: Str) { @keys_by_id[id] = key }

fn EndedVisits.remove(edit self, id: Str) { _ = @keys_by_id.swap_remove(id) }

fn EndedVisits.all(self) -> Map<Text, Text> { @keys_by_id }

fn hang_up(key: Str, id: Str) {
  HangUps.add(id, key)
  database.change(rules.no_caller(), (state, _) => state.end_visit(key, id)) catch e {
    return Log.line("can't note that a reader hung up: {e}")
  }

  HangUps.remove(id)
}

// Pairs readers in rounds. If each were paired on arrival, there would seldom be a choice of
// partner.
pub fn pair_in_rounds(questions: Questions, interval: Duration) {
  while tasks.sleep(interval) is :woke {
    hang_ups = HangUps.all()
    if hang_ups.is_empty() and database.state().count_places(Clock.now()) < 2 { continue }
    database.change(rules.no_caller(), (state, tx) => {
      state.end_visits(hang_ups)
      state.start_debates(questions, tx.now)
    }) catch e {
      Log.line("can't start this round's debates: {e}")
      continue
    }

    for id, _ in hang_ups { HangUps.remove(id) }
  }
}
