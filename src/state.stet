// The stored data, and the rules that every change to it has to follow.
part line, privacy

import server/jobs
import server/saved_state
import server/store
import ./allowance { Allowances, Sender }
import ./pairing { Reader }
import ./place { Place }
import ./refusal { Refusal }
import ./room { Action, Room, Turn }
import ./speech { Speech }
import ./survey { Answer, Questions, Tally }
import ./topic { Side, Topic }

// A debate is erased this long after its last turn. What was published from it stays.
pub const retention_days = 90

// A reader's side in a debate. Other modules can't make one, so they need a reader's key to get
// it.
pub type Seat { pub readonly room: Int, pub readonly side: Side }

pub Seat is store.Row

data SeatIndexes { place: store.Index<(Int, Text)> }

SeatIndexes is store.Indexes<Text, Seat> {
  fn add_keys(edit self, _key: Text, seat: Seat) { @place.add_unique((seat.room, seat.side.name)) }
}

data ErasureIndexes { due: store.Due }

ErasureIndexes is store.Indexes<Int, Moment> {
  fn add_keys(edit self, _room: Int, at: Moment) { @due.add(at) }
}

pub data Publication { room: Int, at: Moment, question: Speech, text: Text }
pub data PublicationIndexes { room: store.Index<Int> }

pub PublicationIndexes is store.Indexes<Int, Publication> {
  fn add_keys(edit self, _number: Int, publication: Publication) {
    @room.add_unique(publication.room)
  }
}

pub type State {
  // These go by a question's text, so the newspaper can add, drop and reorder its questions.
  tallies: store.Table<Text, Tally> = store.Table(),

  // These four go by a reader's key. The first two aren't saved, since a restart ends every call.
  visits: store.Table<(Text, Text), (), store.Unsaved> = store.Table(),
  connected_places: store.Table<Text, Place, store.Unsaved> = store.Table(),
  holds: store.Table<Text, Hold, store.InMemory, HoldIndexes> = store.Table(),
  seats: store.Table<Text, Seat, store.InMemory, SeatIndexes> = store.Table(),

  rooms: store.Table<Int, Room> = store.Table(),
  rooms_opened: Int = 0,
  erasures: store.Table<Int, Moment, store.InMemory, ErasureIndexes> = store.Table(),

  // Each room's turns, numbered from 1. A reader who is slow, or comes back, catches up from these.
  turns: store.Table<(Int, Int), Turn> = store.Table(),

  // These are numbered from 1, and are all that callers can read without a code.
  pub readonly publications: store.Table<Int, Publication, store.InMemory, PublicationIndexes> =
    store.Table(),

  text_allowances: Allowances = Allowances.new(),
  hold_allowances: Allowances = Allowances.new(),
}

pub State is store.Tables

pub const database = saved_state.Database<State>.new()

pub State is saved_state.Stored {
  // This runs after every change, and nothing is saved if a rule is broken.
  fn rules(before: State, after: State, edit tx: saved_state.Tx) {
    is_agreed = after.publications.all_changes(before.publications, (_, _, added) => {
      publication = added else return true
      after.rooms.get(publication.room) is some(room)
        and room.agreed_record() == publication.text[..]
        and room.topic.question == publication.question
    })

    kept_agreed = tx.keeps_rule("only what both readers approved is published", is_agreed)
    proved require kept_agreed

    is_fixed = after.publications.all_old_rows(before.publications, _ => false)
    kept_fixed = tx.keeps_rule("a publication is never changed or removed", is_fixed)
    proved require kept_fixed

    kept_rooms = tx.keeps_rule("a room changes only by a turn", rooms_follow_turns(before, after))
    proved require kept_rooms

    kept_turns =
      tx.keeps_rule("a turn lasts as long as its room", turns_follow_rooms(before, after))
    proved require kept_turns

    kept_seats =
      tx.keeps_rule("a seat lasts as long as its room", seats_follow_rooms(before, after))
    proved require kept_seats

    kept_holds = tx.keeps_rule("a hold lasts its time", holds_last(before, after, tx.now))
    proved require kept_holds

    kept_connected = tx.keeps_rule(
      "only callers count as connected",
      connected_places_follow_visits(before, after),
    )
    proved require kept_connected

    is_postponed = after.erasures.all_changes(before.erasures, (id, _, due) => {
      due == tx.now + 24h * retention_days or not after.rooms.has(id)
    })

    kept_postponed = tx.keeps_rule("an erasure is set 90 days ahead", is_postponed)
    proved require kept_postponed

    // A proof doesn't know that `jobs.when_due` only picks the rows whose time has come.
    is_due = after.rooms.all_changes(before.rooms, (id, _, room) => {
      room is not none or (before.erasures.get(id) is some(due) and due <= tx.now)
    })

    tx.guard_rule("a room is only erased when it's due", is_due)
  }
}

// A room opens empty, and then only changes as `Room.act` would for a turn that's saved with it. So
// the claims about `Room.act` hold of the saved rooms, and what readers are told is what happened.
fn rooms_follow_turns(before: State, after: State) -> Bool {
  after.rooms.all_changes(before.rooms, (id, was, now) => {
    room = now else return true
    earlier = was else return room == Room(room.topic, room.debate.floor)
    key = (id, room.turns_taken)
    not before.turns.has(key)
      and after.turns.get(key) is some(turn)
      and earlier.after(turn.side, turn.action) == (room, turn)
  })
}

// A turn is only added as its room takes it, is never edited, and only goes when the room does.
fn turns_follow_rooms(before: State, after: State) -> Bool {
  after.turns.all_changes(before.turns, ((id, number), was, now) => match (was, now) {
    (none, some(_)) => {
      before.rooms.get(id)?.turns_taken == number - 1 and after.rooms.get(id)?.turns_taken == number
    }
    (some(_), none) => not after.rooms.has(id)
    else => false
  })
}

// A seat is only given as its room opens, in place of a place in line, so nobody can join a debate
// that's under way or be paired twice. It's never moved, and only goes when the room does.
fn seats_follow_rooms(before: State, after: State) -> Bool {
  after.seats.all_changes(before.seats, (key, was, now) => match (was, now) {
    (none, some(seat)) => {
      (before.connected_places.has(key) or before.holds.has(key))
        and not (after.connected_places.has(key) or after.holds.has(key))
        and not before.rooms.has(seat.room)
        and after.rooms.has(seat.room)
    }
    (some(seat), none) => not after.rooms.has(seat.room)
    else => false
  })
}

// A hold is for 7 days, on the place of a reader who is connected. It only ends early if they get a
// seat, or give up their place in a change that isn't a hang-up.
fn holds_last(before: State, after: State, now: Moment) -> Bool {
  after.holds.all_changes(before.holds, (key, was, is_now) => match (was, is_now) {
    (_, some(hold)) => hold.until == now + 168h and before.connected_places.get(key) == hold.place
    (some(hold), none) => {
      has_left = before.connected_places.has(key)
        and not after.connected_places.has(key)
        and after.is_here(key) == before.is_here(key)

      hold.until <= now or after.seats.has(key) or has_left
    }
    else => false
  })
}

// A round takes everyone in `connected_places` to be connected, so a place is only there during a
// visit.
fn connected_places_follow_visits(before: State, after: State) -> Bool {
  after.connected_places.all_changes(
    before.connected_places,
    (key, _, place) => place is none or after.is_here(key),
  )
    and after.visits.all_changes(before.visits, ((key, _), _, _) => {
      after.is_here(key) or not after.connected_places.has(key)
    })
}

// ## Debates

pub fn State.seat(self, key: Str) -> Seat? { @seats.get(key) }

pub fn State.room(self, seat: Seat) -> Room? { @rooms.get(seat.room) }

pub fn State.has_room(self, seat: Seat) -> Bool { @rooms.has(seat.room) }

pub fn State.act(edit self, seat: Seat, action: Action, sender: Sender, now: Moment) {
  spec is_text =
    action is :move(:point(_) | :rebut(_, _) | :say_back(_) | :clarify(_) | :reword(_, _))
  spec spent = (old @text_allowances).spent(sender.address, now)

  // **A reader acts only in their own room, as their own side.** What the room allows is saved,
  // along with its turn, unless it's a text and its sender has used up their allowance.
  claim match (old @rooms).row(seat.room)?.after(seat.side, action) {
    some(_) if is_text and spent >= sender.per_day => fails
    some((room, turn)) => {
      succeeds
        and @rooms.row(seat.room) == room
        and @turns.row((seat.room, room.turns_taken)) == turn
    }
    none => fails
  }

  // **Only a text that's taken costs anything, and only to the address that sent it.**
  claim if succeeds and is_text {
    @text_allowances.has_one_more_than(old @text_allowances, sender.address, now)
  } else {
    identical(@text_allowances, old @text_allowances)
  }

  // Whatever the allowance, a reader can end a debate that's under way.
  claim if action == :move(:end) and (old @rooms).row(seat.room) is some(room) {
    succeeds or room.debate.is_over or room.is_declined
  }

  claim @rooms.differs_only_at(old @rooms, seat.room)
  claim every id: Int, number: Int {
    id == seat.room or @turns.row((id, number)) == (old @turns).row((id, number))
  }

  // The second approval does publish the record.
  claim if succeeds and @rooms.row(seat.room)?.agreed_record() is some(text) {
    @publications.row((old @publications).size() + 1) is some(added)
      and added.room == seat.room
      and added.text == text
  }

  var room = @room(seat) else fail Refusal.erased
  turn = room.act(seat.side, action)
  if action.is_text() { @text_allowances.spend(sender, now, :too_many_texts) }
  @turns.insert((seat.room, room.turns_taken), turn)
  if room.agreed_record() is some(text) {
    publication = Publication { room: seat.room, at: now, question: room.topic.question, text }
    @publications.insert(@publications.size() + 1, publication)
  }

  @rooms.put(seat.room, room)
  @postpone_erasure(seat.room, now)
}

pub fn State.publication_number(self, seat: Seat) -> Int? {
  @publications.find(it => it.room, seat.room).map(((number, _)) => number)
}

pub fn State.has_turn(self, seat: Seat, number: Int) -> Bool { @turns.has((seat.room, number)) }

pub fn State.turns_after(self, seat: Seat, number: Int) -> List<Turn> {
  // **These are the next turns of the reader's own room,** in order and up to the last.
  claim every index, turn in result { @turns.row((seat.room, number + index + 1)) == turn }
  claim @turns.row((seat.room, number + result.size + 1)) is none

  var turns = List<Turn>()
  while @turns.get((seat.room, number + turns.size + 1)) is some(turn) { turns.push(turn) }

  turns
}

// ## Erasing

fn State.postpone_erasure(edit self, room: Int, now: Moment) {
  @erasures.put(room, now + 24h * retention_days)
}

fn State.erase(edit self, room: Int) {
  // **It takes all of this room's codes and turns, and nothing of any other's.**
  claim every key: Text {
    was = (old @seats).row(key)
    if was?.room == room { @seats.row(key) is none } else { @seats.row(key) == was }
  }

  claim every id: Int, number: Int {
    was = (old @turns).row((id, number))
    if id == room { @turns.row((id, number)) is none } else { @turns.row((id, number)) == was }
  }

  claim @rooms.row(room) is none and @rooms.differs_only_at(old @rooms, room)
  claim @erasures.differs_only_at(old @erasures, room)

  keys = @seats.all_by(it => it.place).under(room).keys()
  prove every key in keys { @seats.row(key)?.room == room }
  prove every key: Text {
    if @seats.row(key)?.room == room { keys.has(key) }
  }

  for key in keys { @seats.remove(key) }
  _ = @turns.remove_range(:under(room))
  @rooms.remove(room)
  @erasures.remove(room)
}

// Runs until the relay stops.
pub fn erase_old_debates() {
  jobs.when_due(
    database,
    state => state.erasures.times(it => it.due),
    (state, _, room) => state.erase(room),
  )
}

// ## Allowances

fn State.allowances(self, kind: allowance.Kind) -> edit Allowances {
  match kind {
    :texts => @text_allowances
    :holds => @hold_allowances
  }
}

// Frees the memory of each charge that no longer counts. Runs until the relay stops.
pub fn drop_expired_charges(kind: allowance.Kind) {
  jobs.when_due(
    database,
    state => state.allowances(kind).expiries(),
    (state, _, key) => state.allowances(kind).drop_charge(key),
  )
}
