// Where one caller has got to, what their commands do, and what they have yet to be told.
//
// `run` carries out a command, and moves the call to wherever that leads. `catch_up` follows every
// reply and also runs when there's news. It tells of what a round, a partner or another of the
// reader's calls has done, and then prompts. Only a reader's own action in a debate is left for it
// to report, since that's one of the room's turns, which are told in the order they were saved.
import server/rate
import server/rules
import ./allowance { Sender }
import ./archive
import ./lobby { Visit }
import ./news
import ./protocol { Command }
import ./refusal { Refusal }
import ./room { Action }
import ./sitting { Sitting, show_tree }
import ./speech { Speech }
import ./state { Seat, State, database, retention_days }
import ./survey { Answer }

type Progress = arrived | answering(List<Answer>) | waiting(key: Text) | seated(Sitting)

// What the newspaper has chosen. `joins` is how often one address may join the line.
pub data Setup {
  questions: Frozen<List<Speech>>,
  joins: rate.Rate,
  texts_per_day: Int,
  holds_per_day: Int,
}

pub type Call {
  setup: read Setup,
  address_key: Text,
  progress: Progress = :arrived,
  visit: Visit? = none,
}

pub fn Call.new(setup: read Setup, address_key: Str) -> Call { Call { setup, address_key } }

pub fn Call.has_joined(self) -> Bool { @progress is :waiting(_) | :seated(_) }

// ## Commands

// Returns the command's own reply, which is empty if the turn or the prompt that follows says it
// all.
pub fn Call.run(edit self, command: Command) -> Text {
  match command {
    :start => @start()
    :answer(answer) => @answer(answer)
    :resume(code) => @resume(code)
    :later => @hold()
    :leave => @leave()
    :act(action) => @act(action)
    :tree => show_tree(database.state(), @seat())
    :records(before) => archive.list(database.state(), before)
    :read(number) => archive.read(database.state(), number)
    :help => protocol.help
    :quit => news.bye_thanks
  }
}

fn Call.start(edit self) -> Text {
  if @is_busy() { fail Refusal.not_now }
  @progress = :answering([])
  @visit = none
  ""
}

fn Call.answer(edit self, answer: Answer) -> Text {
  :answering(earlier) = @progress else fail Refusal.not_now
  answers = earlier + [answer]
  if answers.size < @setup.questions.size {
    @progress = :answering(answers)
    return ""
  }

  @progress = :arrived
  if not survey.can_be_paired(answers) { fail Refusal.too_few_answers }
  if not rate.spend(@setup.joins, @address_key, 1) { fail Refusal.too_many_joins }

  code = lobby.new_code()
  key = lobby.key_of(code)
  @visit = lobby.join(key, @setup.questions, answers)
  @progress = :waiting(key)
  news.give_code(code)
}

fn Call.resume(edit self, code: Str) -> Text {
  if @is_busy() { fail Refusal.not_now }
  key = lobby.key_of(code)
  @visit = lobby.come_back(key)

  state = database.state()
  if state.seat(key) is some(seat) {
    @progress = :seated(Sitting(seat))
    return ""
  }

  // Another of the reader's calls may have left the line meanwhile.
  place = state.connected_place(key) else return @note_left()
  @progress = :waiting(key)
  news.describe_place(place.answers_to(@setup.questions), state.held_until(key, Clock.now()))
}

fn Call.hold(self) -> Text {
  sender = Sender { address: @address_key, per_day: @setup.holds_per_day }
  news.describe_hold(lobby.hold(@key_in_line(), sender))
}

fn Call.leave(edit self) -> Text {
  lobby.leave(@key_in_line())
  @note_left()
}

fn Call.note_left(edit self) -> Text {
  @progress = :arrived
  news.left
}

fn Call.act(self, action: Action) -> Text {
  seat = @seat()
  sender = Sender { address: @address_key, per_day: @setup.texts_per_day }
  database.change(rules.no_caller(), (state, tx) => state.act(seat, action, sender, tx.now))
  ""
}

fn Call.is_busy(self) -> Bool {
  match @progress {
    :arrived | :answering(_) => false
    :waiting(_) => true
    :seated(sitting) => database.state().room(sitting.seat) is some(room) and not room.is_closed()
  }
}

fn Call.key_in_line(self) -> Text fails Refusal {
  :waiting(key) = @progress else fail Refusal.not_now
  key
}

fn Call.seat(self) -> Seat fails Refusal {
  :seated(sitting) = @progress else fail Refusal.not_now
  sitting.seat
}

// ## News

pub fn Call.has_news(self, state: State) -> Bool {
  match @progress {
    :arrived | :answering(_) => false
    :waiting(key) => not state.has_connected_place(key)
    :seated(sitting) => sitting.has_news(state)
  }
}

// Whether the news that's waiting has the reader's pairing, or a move of their partner's.
pub fn Call.has_pairing_or_move(self, state: State) -> Bool {
  match @progress {
    :arrived | :answering(_) => false
    :waiting(key) => state.seat(key) is not none
    :seated(sitting) => sitting.has_pairing_or_move(state)
  }
}

// Returns all that the reader hasn't been told yet, and then what they can do next.
pub fn Call.catch_up(edit self, state: State) -> Text {
  // A round may have paired them.
  if @progress is :waiting(key) and state.seat(key) is some(seat) {
    @progress = :seated(Sitting(seat))
  }

  match edit @progress {
    :arrived => news.first_prompt
    :answering(answers) => news.ask(@setup.questions, answers.size)
    :waiting(key) => {
      // With no seat and no place, they must have typed LEAVE on another call.
      place = state.connected_place(key) else return @note_left() + news.first_prompt
      is_held = state.held_until(key, Clock.now()) is not none
      news.prompt_in_line(place.answers_to(@setup.questions), is_held)
    }
    :seated(sitting) => sitting.catch_up(state) else {
      @progress = :arrived
      news.report_erasure(retention_days) + news.first_prompt
    }
  }
}
