// Keeps one call up to date with its debate.
import ./news
import ./refusal { Refusal }
import ./room { Room }
import ./state { Seat, State }

// A seat, and what this call has been told of its room so far.
pub type Sitting {
  pub readonly seat: Seat,
  was_introduced: Bool = false,
  pub readonly turns_told: Int = 0,
  draft_told: Int = 0,
  was_partner_here: Bool = true,
}

pub fn Sitting.new(seat: Seat) -> Sitting { Sitting { seat } }

pub fn Sitting.has_news(self, state: State) -> Bool {
  not state.has_room(@seat)
    or state.has_turn(@seat, @turns_told + 1)
    or state.is_partner_here(@seat) != @was_partner_here
}

// Whether this call has yet to be told of the pairing, or of a turn that the partner has taken.
pub fn Sitting.has_pairing_or_move(self, state: State) -> Bool {
  not @was_introduced or state.turns_after(@seat, @turns_told).any(turn => turn.side != @seat.side)
}

// Returns all that the reader hasn't been told yet, and then what they can do next. Returns none if
// the debate has been erased.
pub fn Sitting.catch_up(edit self, state: State) -> Text? {
  room = try state.room(@seat)
  var lines: Text = if @was_introduced { "" } else { news.introduce(room.topic, @seat.side) }
  @was_introduced = true
  lines.add(@tell_turns(state, room))
  lines.add(@tell_presence(state, room))
  lines + news.prompt_in_room(room, @seat.side)
}

fn Sitting.tell_turns(edit self, state: State, room: Room) -> Text {
  turns = state.turns_after(@seat, @turns_told)
  if turns.is_empty() { return "" }
  @turns_told += turns.size
  var lines = turns.map(turn => news.report(turn, @seat.side)).join("")

  if room.draft is some(draft) and draft.number > @draft_told and not room.is_closed() {
    @draft_told = draft.number
    lines.add(news.present(draft))
  }

  if state.publication_number(@seat) is some(number) { lines.add(news.report_publication(number)) }

  lines
}

fn Sitting.tell_presence(edit self, state: State, room: Room) -> Text {
  is_here = state.is_partner_here(@seat)
  if is_here == @was_partner_here { return "" }
  @was_partner_here = is_here
  news.report_presence(room, is_here)
}

// Returns the reply to TREE.
pub fn show_tree(state: State, seat: Seat) -> Text fails Refusal {
  // **Once there's a draft, a reader is shown the very text that they would be approving.**
  claim if state.room(seat)?.draft is some(draft) { succeeds and result == news.quote(draft.text) }

  room = state.room(seat) else fail Refusal.erased
  news.quote(room.current_record())
}
