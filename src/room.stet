// One pair's debate, and then their decision on whether to publish its record.
import server/store
import ./debate { Attempts, Debate, Move }
import ./record
import ./refusal { Refusal }
import ./topic { Side, Topic }

pub type Action = move(Move) | approve(draft: Int) | decline

pub fn Action.is_text(self) -> Bool {
  :move(move) = self else return false
  match move {
    :point(_) | :rebut(_, _) | :say_back(_) | :clarify(_) | :reword(_, _) => true
    :accept(_, _) | :concede(_, _) | :legacy_concede(_) | :pass | :end => false
  }
}

// An action that was taken. `point` and `attempt` are the latest point and summary just after it.
pub data Turn { side: Side, action: Action, point: Size, attempt: Attempts }

// A version of the record. Its text is stored, so even a new release can't change what was
// approved.
pub data Draft { number: Int, text: Text, approvals: List<Side> = [] }

pub type Room {
  pub readonly topic: Topic,
  pub readonly debate: Debate = Debate.new(),
  pub readonly draft: Draft? = none,  // There's one once the debate is over.
  pub readonly is_declined: Bool = false,
  pub readonly turns_taken: Int = 0,
}
  claim (@draft is not none) == @debate.is_over
  // A debate that was declined can never be published.
  claim if @is_declined and @draft is some(draft) {
    not (draft.approvals.has(:yes) and draft.approvals.has(:no))
  }

pub Room is store.Row

pub fn Room.new(take topic: Topic, first: Side = :yes) -> Room {
  claim result.topic == topic and result.debate.points.is_empty() and result.draft is none
  claim result.debate.floor == first

  Room { topic, debate: Debate(first) }
}

pub fn Room.is_approved_by(self, side: Side) -> Bool {
  @draft is some(draft) and draft.approvals.has(side)
}

// Returns the record, if it may be published.
pub fn Room.agreed_record(self) -> Str? {
  claim (result is not none) == (@is_approved_by(:yes) and @is_approved_by(:no))
  claim if result is some(text) { @draft is some(draft) and text == draft.text }

  if @draft is some(draft) and draft.approvals.has(:yes) and draft.approvals.has(:no) {
    return draft.text[..]
  }

  none
}

// Returns the record so far. Once there's a draft, that's the text that an approval would publish,
// even if this release would draw it differently.
pub fn Room.current_record(self) -> Text {
  claim result == if @draft is some(draft) { draft.text } else { record.draw(@topic, @debate) }

  @draft?.text else record.draw(@topic, @debate)
}

pub fn Room.is_closed(self) -> Bool {
  claim result == (@is_declined or (@is_approved_by(:yes) and @is_approved_by(:no)))

  @is_declined or @agreed_record() is not none
}

// This is the only way to change a room.
pub fn Room.act(edit self, side: Side, action: Action) -> Turn fails Refusal {
  claim if fails { self == old self }
  claim if succeeds { result.side == side and result.action == action }
  claim if succeeds {
    result.point == @debate.points.size and @turns_taken == old @turns_taken + 1
  }

  claim if succeeds and @debate.points.last() is some(latest) { result.attempt == latest.attempts }
  claim @topic == old @topic
  claim if action is not :move(_) { @debate == old @debate }

  // **A move is played just as it was sent, for the side that sent it.** The room refuses only what
  // the debate does, until it's closed.
  claim if action is :move(move) and not (old self).is_closed() {
    match (old @debate).after(side, move) {
      some(played) => succeeds and @debate == played
      none => fails
    }
  }

  // **A draft is the record of the debate as it stands.** Every move that leaves the debate over
  // draws it again, and nothing else touches its text.
  claim if succeeds and action is :move(_) and @debate.is_over {
    @draft?.text == record.draw(@topic, @debate)
  } else {
    @draft?.text == (old @draft)?.text
  }

  // A draft's number always means the same text.
  claim if old @draft is some(was) {
    @draft is some(now)
      and (now.number > was.number or (now.number == was.number and now.text == was.text))
  }

  // **A reader's approval comes only from them, names the draft, and holds only for that text.**
  claim every reader: Side {
    if @is_approved_by(reader) {
      old @draft is some(was)
        and @draft is some(now)
        and (now.number, now.text) == (was.number, was.text)
        and (was.approvals.has(reader) or (side == reader and action == :approve(was.number)))
    }
  }

  // Either reader can approve the latest draft, or else decline, until both have approved.
  claim if not (old self).is_closed() {
    (if action is :decline { succeeds and @is_declined and @agreed_record() is none })
      and (if action is :approve(number) and (old @draft)?.number == number {
        @is_approved_by(side)
      })
  }

  // Once it's agreed or declined, that's final.
  claim if (old self).is_closed() { fails }
  claim if @is_declined { old @is_declined or action is :decline }

  if @is_closed() { fail Refusal.closed }
  match action {
    :move(move) => @play(side, move)
    :approve(number) => @approve(side, number)
    :decline => @is_declined = true
  }

  @turns_taken += 1
  Turn { side, action, point: @debate.points.size, attempt: @debate.points.last()?.attempts else 0 }
}

// Returns what `act` would make of the room and the turn that it would return, or none if it would
// refuse.
pub fn Room.after(self, side: Side, action: Action) -> (Room, Turn)? {
  var next = copy self
  turn = next.act(side, action) catch _ { return none }
  (next, turn)
}

// A late concession or rewording changes the record, so it starts a new draft that nobody has
// approved.
fn Room.play(edit self, side: Side, move: Move) fails Refusal {
  @debate.play(side, move)
  if @debate.is_over {
    @draft = Draft { number: (@draft?.number else 0) + 1, text: record.draw(@topic, @debate) }
  }
}

fn Room.approve(edit self, side: Side, number: Int) fails Refusal {
  proved require not @is_declined

  edit draft = @draft else fail Refusal.not_now
  if number != draft.number { fail Refusal.old_draft }
  if draft.approvals.has(side) { fail Refusal.already_approved }
  draft.approvals.push(side)
}
