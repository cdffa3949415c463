// Where one caller has got to, what their commands do, and what they have yet to be told.
import server/rate
import server/rules
import ./allowance { Sender }
import ./archive
import ./lobby { Visit }
import ./news
import ./protocol { Command }
import ./refusal { Refusal }
import ./sitting { Sitting, show_tree }
import ./speech { Speech }
import ./state { Seat, State, database, retention_days }
import ./survey { Answer }

type Progress = arrived | answering(List<Answer>) | waiting(key: Text) | seated(Sitting)

// What the newspaper has chosen. `joins` is how often one address may join the line.
pub data Setup {
  questions: Frozen<List<Speech>>,
  joins: rate.Rate,
  texts_per_day: Int,
  holds_per_day: Int,
}

pub type Call {
  setup: read Setup,
  address_key: Text,
  progress: Progress = :arrived,
  visit: Visit? = none,
}

pub fn Call.new(setup: read Setup, address_key: Str) -> Call { Call { setup, address_key } }

pub fn Call.has_joined(self) -> Bool { @progress is :waiting(_) | :seated(_) }

// Returns the reply, apart from what `catch_up` adds to it.
pub fn Call.run(edit self, command: Command) -> Text {
  match command {
    :start => {
      if @is_busy() { fail Refusal.not_now }
      @progress = :answering([])
      @visit = none
      ""
    }
    :answer(answer) => @answer(answer)
    :resume(code) => {
      if @is_busy() { fail Refusal.not_now }
      key = lobby.key_of(code)
      @visit = lobby.come_back(key)
      @progress = :waiting(key)  // If they have a seat, `catch_up` takes them to it.
      @describe_place(database.state(), key)
    }
    :later => {
      sender = Sender { address: @address_key, per_day: @setup.holds_per_day }
      news.describe_hold(lobby.hold(@key_in_line(), sender))
    }
    :leave => {
      lobby.leave(@key_in_line())
      ""
    }
    :act(action) => {
      :seated(sitting) = @progress else fail Refusal.not_now
      sender = Sender { address: @address_key, per_day: @setup.texts_per_day }
      database.change(rules.no_caller(), (state, tx) => {
        state.act(sitting.seat, action, sender, tx.now)
      })

      ""
    }
    :tree => show_tree(database.state(), @seat())
    :records(before) => archive.list(database.state(), before)
    :read(number) => archive.read(database.state(), number)
    :help => protocol.help
    :quit => ""
  }
}

fn Call.is_busy(self) -> Bool {
  match @progress {
    :arrived | :answering(_) => false
    :waiting(_) => true
    :seated(sitting) => database.state().room(sitting.seat) is some(room) and not room.is_closed()
  }
}

fn Call.key_in_line(self) -> Text fails Refusal {
  :waiting(key) = @progress else fail Refusal.not_now
  key
}

fn Call.seat(self) -> Seat fails Refusal {
  :seated(sitting) = @progress else fail Refusal.not_now
  sitting.seat
}

fn Call.answer(edit self, answer: Answer) -> Text {
  :answering(earlier) = @progress else fail Refusal.not_now
  answers = earlier + [answer]
  if answers.size < @setup.questions.size {
    @progress = :answering(answers)
    return ""
  }

  @progress = :arrived
  if not survey.can_be_paired(answers) { fail Refusal.too_few_answers }
  if not rate.spend(@setup.joins, @address_key, 1) { fail Refusal.too_many_joins }

  code = lobby.new_code()
  key = lobby.key_of(code)
  @visit = lobby.join(key, @setup.questions, answers)
  @progress = :waiting(key)
  news.give_code(code)
}

// Returns nothing for a reader who has no place.
fn Call.describe_place(self, state: State, key: Str) -> Text {
  answers = state.connected_place(key)?.answers_to(@setup.questions) else return ""
  news.describe_place(answers, state.held_until(key, Clock.now()))
}

pub fn Call.has_news(self, state: State) -> Bool {
  match @progress {
    :arrived | :answering(_) => false
    :waiting(key) => not state.has_connected_place(key)
    :seated(sitting) => sitting.has_news(state)
  }
}

// Whether the news that's waiting has the reader's pairing, or a move of their partner's.
pub fn Call.has_pairing_or_move(self, state: State) -> Bool {
  match @progress {
    :arrived | :answering(_) => false
    :waiting(key) => state.seat(key) is not none
    :seated(sitting) => sitting.has_partner_moved(state)
  }
}

// Returns all that the reader hasn't been told yet, and then what they can do next.
pub fn Call.catch_up(edit self, state: State) -> Text {
  if @progress is :waiting(key) and state.seat(key) is some(seat) {
    @progress = :seated(Sitting(seat))
  }

  match edit @progress {
    :arrived => news.first_prompt
    :answering(answers) => news.ask(@setup.questions, answers.size)
    :waiting(key) => {
      place = state.connected_place(key) else {
        @progress = :arrived
        return news.left + news.first_prompt
      }

      is_held = state.held_until(key, Clock.now()) is not none
      news.prompt_in_line(place.answers_to(@setup.questions), is_held)
    }
    :seated(sitting) => sitting.catch_up(state) else {
      @progress = :arrived
      news.report_erasure(retention_days) + news.first_prompt
    }
  }
}
