// Proves that what a caller is sent doesn't depend on what other pairs have said or decided, short
// of publishing it. Each proof makes a reply, tampers with another debate and makes the reply
// again. Nothing calls this code.
part of state

import ./archive
import ./sitting { Sitting, show_tree }

// Adds, changes or removes the room with this id, and any one of its turns.
pub data Tampering { id: Int, room: Room?, number: Int, turn: Turn? }

fn State.tamper(edit self, tampering: Tampering) {
  Tampering { id, room, number, turn } = tampering
  if room is some(it) { @rooms.put(id, it) } else { @rooms.remove(id) }
  if turn is some(it) { @turns.put((id, number), it) } else { @turns.remove((id, number)) }
}

// A refusal could give a secret away too.
type Outcome = replied(Text) | refused(Refusal)

fn outcome(reply: fn() -> Text fails Refusal) -> Outcome {
  :replied(reply() catch refusal { return :refused(refusal) })
}

pub fn news_is_private(edit state: State, viewer: Sitting, tampering: Tampering) -> Bool
    fails nothing {
  claim result

  (seat, told) = (viewer.seat, viewer.turns_told)
  if tampering.id == seat.room { return true }
  var first = copy viewer, second = copy viewer
  before = (first.has_news(state), first.has_pairing_or_move(state), first.catch_up(state))
  old_turns = state.turns_after(seat, told)
  state.tamper(tampering)
  new_turns = state.turns_after(seat, told)

  // Each list stops at the first turn that's missing, so neither can be longer than the other.
  spec size = min(old_turns.size, new_turns.size)
  prove old_turns.get(size) == state.turns.row((seat.room, told + size + 1))
  prove old_turns == new_turns

  after = (second.has_news(state), second.has_pairing_or_move(state), second.catch_up(state))
  old_turns == new_turns and before == after and first == second
}

pub fn tree_is_private(edit state: State, seat: Seat, tampering: Tampering) -> Bool fails nothing {
  claim result

  if tampering.id == seat.room { return true }
  before = outcome(() => show_tree(state, seat))
  state.tamper(tampering)
  before == outcome(() => show_tree(state, seat))
}

pub fn archive_shows_no_debate(
  edit state: State,
  number: Int,
  page: Int?,
  tampering: Tampering,
) -> Bool fails nothing {
  claim result

  before = (archive.list(state, page), outcome(() => archive.read(state, number)))
  state.tamper(tampering)
  before == (archive.list(state, page), outcome(() => archive.read(state, number)))
}

pub fn refusals_are_private(
  edit state: State,
  seat: Seat,
  action: Action,
  sender: Sender,
  now: Moment,
  tampering: Tampering,
) -> Bool fails nothing {
  claim result

  if tampering.id == seat.room { return true }
  before = refusal_of(copy state, seat, action, sender, now)
  state.tamper(tampering)
  before == refusal_of(copy state, seat, action, sender, now)
}

fn refusal_of(
  take state: State,
  seat: Seat,
  action: Action,
  sender: Sender,
  now: Moment,
) -> Refusal? {
  // allow(lost-edit): this is a dry run
  state.act(seat, action, sender, now) catch refusal { return refusal }
  none
}
