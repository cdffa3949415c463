// Where one caller has got to, what their commands do, and what they have yet to be told.
import server/rules
import ./archive
import ./lobby { Visit }
import ./news
import ./protocol { Command }
import ./record
import ./refusal { Refusal }
import ./speech { Speech }
import ./state { Seat, State, database }
import ./survey { Answer }

// A seat, and what this call has been told of its room so far.
data Sitting { seat: Seat, turns_told: Int = 0, draft_told: Int = 0, was_partner_here: Bool = true }

type Progress = arrived | answering(List<Answer>) | waiting(key: Text) | seated(Sitting)

pub type Call { questions: [Speech], progress: Progress = :arrived, visit: Visit? = none }

pub fn Call.new(questions: [Speech]) -> Call { Call { questions } }

pub fn Call.has_joined(self) -> Bool { @progress is :waiting(_) | :seated(_) }

// Returns the reply, apart from what `catch_up` adds to it.
pub fn Call.run(edit self, command: Command) -> Text {
  match command {
    :start => {
      if @is_busy() { fail Refusal.not_now }
      @progress = :answering([])
      @visit = none
      ""
    }
    :answer(answer) => @answer(answer)
    :resume(code) => {
      if @is_busy() { fail Refusal.not_now }
      key = lobby.key_of(code)
      if database.state().seat(key) is none { fail Refusal.bad_code }
      @visit = lobby.come_back(key)
      state = database.state()
      @sit_down(state, state.seat(key) else fail Refusal.bad_code)
    }
    :act(action) => {
      seat = @seat()
      database.change(rules.no_caller(), (state, tx) => state.act(seat, action, tx.now))
      ""
    }
    :tree => {
      room = database.state().room(@seat())
      news.quote(room.draft?.text else record.draw(room.topic, room.debate))
    }
    :records(before) => archive.list(database.state(), before)
    :read(number) => archive.read(database.state(), number)
    :quit => ""
  }
}

fn Call.is_busy(self) -> Bool {
  match @progress {
    :arrived | :answering(_) => false
    :waiting(_) => true
    :seated(sitting) => not database.state().room(sitting.seat).is_closed()
  }
}

fn Call.seat(self) -> Seat fails Refusal {
  :seated(sitting) = @progress else fail Refusal.not_now
  sitting.seat
}

fn Call.answer(edit self, answer: Answer) -> Text {
  :answering(earlier) = @progress else fail Refusal.not_now
  answers = earlier + [answer]
  if answers.size < @questions.size {
    @progress = :answering(answers)
    return ""
  }

  @progress = :arrived
  if not survey.can_be_paired(answers) { fail Refusal.too_few_answers }
  code = lobby.new_code()
  key = lobby.key_of(code)
  @visit = lobby.join(key, @questions, answers)
  @progress = :waiting(key)
  "CODE {code} Keep this secret. Once you're paired, it gets you back in if you hang up.\n"
}

fn Call.sit_down(edit self, state: State, seat: Seat) -> Text {
  @progress = :seated(Sitting { seat })
  news.introduce(state.room(seat).topic, seat.side)
}

pub fn Call.has_news(self, state: State) -> Bool {
  match @progress {
    :arrived | :answering(_) => false
    :waiting(key) => state.seat(key) is not none
    :seated(sitting) => {
      state.has_turn(sitting.seat, sitting.turns_told + 1)
        or state.is_partner_here(sitting.seat) != sitting.was_partner_here
    }
  }
}

// Returns all that the reader hasn't been told yet, and then what they can do next.
pub fn Call.catch_up(edit self, state: State) -> Text {
  var lines = ""
  if @progress is :waiting(key) and state.seat(key) is some(seat) {
    lines.add(@sit_down(state, seat))
  }

  if edit @progress is :seated(sitting) {
    lines.add(sitting.tell_turns(state) + sitting.tell_presence(state))
  }

  lines + @prompt(state)
}

fn Sitting.tell_presence(edit self, state: State) -> Text {
  is_here = state.is_partner_here(@seat)
  if is_here == @was_partner_here { return "" }
  @was_partner_here = is_here
  if is_here { "BACK Your partner is here again.\n" } else { "AWAY Your partner has hung up.\n" }
}

fn Sitting.tell_turns(edit self, state: State) -> Text {
  turns = state.turns_after(@seat, @turns_told)
  if turns.is_empty() { return "" }
  @turns_told += turns.size
  var lines = turns.map(turn => news.report(turn, @seat.side)).join("")

  room = state.room(@seat)
  if room.draft is some(draft) and draft.number > @draft_told and not room.is_closed() {
    @draft_told = draft.number
    lines.add(news.present(draft))
  }

  if state.publication_number(@seat) is some(number) {
    lines.add("PUBLISHED {number} Anyone can now see it by typing READ {number}\n")
  }

  lines
}

fn Call.prompt(self, state: State) -> Text {
  match @progress {
    :arrived => "NEXT Type START, or RESUME and your code, or RECORDS to read past debates.\n"
    :answering(answers) => {
      question = "ASK {answers.size + 1}/{@questions.size} {@questions[answers.size]}\n"
      question + "NEXT Type YES, NO or SKIP. If you feel strongly, type YES! or NO!\n"
    }
    :waiting(_) => "NEXT Stay on the line while we find you a partner.\n"
    :seated(Sitting { seat, .. }) => "NEXT {news.advise(state.room(seat), seat.side)}\n"
  }
}
