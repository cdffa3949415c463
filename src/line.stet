// The readers who are waiting for a partner, and who is connected.
//
// The line is every reader who has a place, whether they're connected or away. A place is in
// `connected_places` while its reader is connected, and in `holds` while it's held. It may be in
// both, and ends when it's in neither.
part of state

// A round compares every two readers in the line.
const max_places = 2_000

// The rest of the line is left for readers who stay connected.
const max_holds = 1_000

const hold_time = 24h * 7

// For this long after joining, a reader needs a close match, unless both are connected.
const close_match_time = 24h

data Hold { place: Place, until: Moment }
data HoldIndexes { due: store.Due }

HoldIndexes is store.Indexes<Text, Hold> {
  fn add_keys(edit self, _key: Text, hold: Hold) { @due.add(hold.until) }
}

spec fn State.is_held(self, key: Text, now: Moment) -> Bool {
  @holds.row(key) is some(hold) and now < hold.until
}

spec fn State.has_no_place(self, key: Text) -> Bool {
  @connected_places.row(key) is none and @holds.row(key) is none
}

spec fn State.keeps_place(self, before: State, key: Text) -> Bool {
  @connected_places.row(key) == before.connected_places.row(key)
    and @holds.row(key) == before.holds.row(key)
}

fn State.tally(self, question: Str) -> Tally { @tallies.get(question) else Tally {} }

// Counts the whole line, including the held readers who are away.
pub fn State.count_places(self, now: Moment) -> Int {
  @connected_places.size() + @held_keys(now).count(key => not @connected_places.has(key))
}

pub fn State.connected_place(self, key: Str) -> Place? { @connected_places.get(key) }

pub fn State.has_connected_place(self, key: Str) -> Bool { @connected_places.has(key) }

pub fn State.join_line(edit self, key: Str, place: Place) {
  if @count_places(place.since) >= max_places { fail Refusal.line_full }
  @connected_places.insert(key, place)
  for index, question in place.questions {
    var tally = @tally(question)
    tally.add(place.answers[index])
    @tallies.put(question, tally)
  }
}

pub fn State.leave_line(edit self, key: Str) {
  claim succeeds == ((old @connected_places).row(key) is not none)
  claim if succeeds { @has_no_place(key) }
  claim every other: Text { other == key or @keeps_place(old self, other) }

  if not @connected_places.has(key) { fail Refusal.not_now }
  @end_place(key)
}

fn State.end_place(edit self, key: Str) {
  @connected_places.remove(key)
  @holds.remove(key)
}

// ## Rounds

spec fn State.is_newly_seated(self, before: State, key: Text) -> Bool {
  before.seats.row(key) is none and @seats.row(key) is not none
}

spec fn State.suits(self, seat: Seat, place: Place) -> Bool {
  @rooms.row(seat.room) is some(room)
    and room.topic.is_true_of(seat.side, place.questions, place.answers)
}

pub fn State.start_debates(edit self, questions: Questions, now: Moment) {
  // **Each new seat goes to a reader from the line, on the side that they answered, in a room whose
  // common ground they share.** That's by the questions that they were asked, and not today's.
  claim every key: Text {
    if @seats.row(key) is some(seat) and (old @seats).row(key) != seat {
      ((old @connected_places).row(key) is some(place) and @suits(seat, place))
        or ((old @holds).row(key) is some(hold) and @suits(seat, hold.place))
    }
  }

  // **Two readers only share a new room if both are connected, or both have a hold.**
  claim every a: Text, b: Text {
    if @is_newly_seated(old self, a)
        and @is_newly_seated(old self, b)
        and @seats.row(a)?.room == @seats.row(b)?.room {
      ((old @connected_places).row(a) is not none and (old @connected_places).row(b) is not none)
        or ((old self).is_held(a, now) and (old self).is_held(b, now))
    }
  }

  // **A round ends the places of those that it seats, and no others.**
  claim every key: Text {
    if @is_newly_seated(old self, key) { @has_no_place(key) } else { @keeps_place(old self, key) }
  }

  // Nobody loses a seat, or is given one in a room that was already open.
  claim every key: Text {
    if (old @seats).row(key) is some(kept) { @seats.row(key) == kept }
  }

  claim every key: Text {
    if @seats.row(key) is some(seat) and (old @seats).row(key) is none {
      (old @rooms).row(seat.room) is none
    }
  }

  @pair_off(@connected_places.all().to_list(), questions, now, needs_close_match: _ => false)
  @pair_off(@held_places(now), questions, now, place => now < place.since + close_match_time)
}

// Pairs these readers, who go by their keys, with one another.
fn State.pair_off(
  edit self,
  places: [(Text, Place)],
  questions: Questions,
  now: Moment,
  needs_close_match: fn(Place) -> Bool,
) {
  claim @only_seats_readers(old self)
  claim @seats_suit(old self, places)

  tallies = questions.map(question => @tally(question))
  readers = places.sorted_by(((_, place)) => place.ticket[..]).map(((key, place)) => Reader {
    key,
    answers: place.answers_to(questions),
    needs_close_match: needs_close_match(place),
  })

  prove every reader in readers {
    any entry in places {
      entry.0 == reader.key and entry.1.gave_all(questions, reader.answers)
    }
  }

  for pair in pairing.pair_up(readers, tallies) {
    invariant @only_seats_readers(old self)
    invariant @seats_suit(old self, places)

    @rooms_opened += 1
    id = @rooms_opened
    topic = Topic(pair, questions, tallies)
    prove any entry in places {
      entry.0 == pair.yes.key and topic.is_true_of(:yes, entry.1.questions, entry.1.answers)
    }

    prove any entry in places {
      entry.0 == pair.no.key and topic.is_true_of(:no, entry.1.questions, entry.1.answers)
    }

    first = first_speaker(@connected_places.has(pair.yes.key), @connected_places.has(pair.no.key))
    @rooms.insert(id, Room(topic, first))
    @postpone_erasure(id, now)
    @seat_reader(pair.yes.key, Seat { room: id, side: :yes })
    @seat_reader(pair.no.key, Seat { room: id, side: :no })
  }
}

// Whether some readers have traded their places for seats in new rooms, and every other place, seat
// and room is as it was.
spec fn State.only_seats_readers(self, before: State) -> Bool {
  (every id: Int {
    before.rooms.row(id) is none or @rooms.row(id) == before.rooms.row(id)
  })
    and every key: Text {
      if before.seats.row(key) is none and @seats.row(key) is some(seat) {
        @has_no_place(key) and before.rooms.row(seat.room) is none
      } else {
        @keeps_place(before, key) and @seats.row(key) == before.seats.row(key)
      }
    }
}

// Whether each new seat suits its reader's place among these.
spec fn State.seats_suit(self, before: State, places: [(Text, Place)]) -> Bool {
  every key: Text {
    if before.seats.row(key) is none and @seats.row(key) is some(seat) {
      any entry in places { entry.0 == key and @suits(seat, entry.1) }
    }
  }
}

// A reader who is there alone goes first, so that they can leave an opening point.
table first_speaker(is_yes_here: Bool, is_no_here: Bool) -> Side {
  false | true => :no
  _     | _    => :yes
}

fn State.seat_reader(edit self, key: Str, seat: Seat) {
  @end_place(key)
  @seats.insert(key, seat)
}

// ## Holds

// Returns when the reader's hold runs out, or none if it has, even if it isn't erased yet.
pub fn State.held_until(self, key: Str, now: Moment) -> Moment? {
  until = try @holds.read(key, hold => hold.until)
  if now < until { until } else { none }
}

fn State.held_keys(self, now: Moment) -> List<Text> {
  @holds.all_by(it => it.due.index).after(now).keys()
}

fn State.held_places(self, now: Moment) -> List<(Text, Place)> {
  claim every entry in result {
    @is_held(entry.0, now) and @holds.row(entry.0)?.place == entry.1
  }

  @holds.all()
    .to_list()
    .filter(((_, hold)) => now < hold.until)
    .map(((key, hold)) => (key, hold.place))
}

// Makes or renews a hold, and returns when it runs out.
pub fn State.hold_place(edit self, key: Str, sender: Sender, now: Moment) -> Moment {
  // **The hold is on the reader's own place, as it is, for 7 days from now.**
  claim if succeeds {
    result == now + 168h
      and @holds.row(key) is some(hold)
      and hold.until == result
      and @connected_places.row(key) == hold.place
  }

  claim identical(@connected_places, old @connected_places)
    and @holds.differs_only_at(old @holds, key)

  // It costs its sender one of their holds, and a refusal costs nothing and changes nothing.
  claim if succeeds {
    @hold_allowances.has_one_more_than(old @hold_allowances, sender.address, now)
  } else {
    identical(self, old self)
  }

  // Only its sender's allowance can stop a renewal.
  claim if (old self).is_held(key, now) and (old @connected_places).row(key) is not none {
    fails == ((old @hold_allowances).spent(sender.address, now) >= sender.per_day)
  }

  place = @connected_places.get(key) else fail Refusal.not_now
  is_renewal = @held_until(key, now) is not none
  if not is_renewal and @held_keys(now).size >= max_holds { fail Refusal.holds_full }
  @hold_allowances.spend(sender, now, :too_many_holds)

  until = now + hold_time
  @holds.put(key, Hold { place, until })
  until
}

// A reader who is connected keeps their place.
fn State.expire_hold(edit self, key: Str, now: Moment) {
  if @held_until(key, now) is none { @holds.remove(key) }
}

// Runs until the relay stops.
pub fn erase_old_holds() {
  jobs.when_due(
    database,
    state => state.holds.times(it => it.due),
    (state, tx, key) => state.expire_hold(key, tx.now),
  )
}

// ## Who is here

fn State.is_here(self, key: Str) -> Bool { @visits.count_under(key) > 0 }

// Whether this key leads to a debate or a place in line.
pub fn State.knows(self, key: Str, now: Moment) -> Bool {
  @seats.has(key) or @connected_places.has(key) or @held_until(key, now) is not none
}

pub fn State.begin_visit(edit self, key: Str, id: Str, now: Moment) {
  // **A held place comes back as it was saved, and one that was left or lost never does.**
  claim if (old self).is_held(key, now) {
    succeeds and @connected_places.row(key) == (old @holds).row(key)?.place
  } else {
    succeeds == ((old @connected_places).row(key) is not none or @seats.row(key) is not none)
  }

  claim if fails { identical(self, old self) }
  claim identical(@holds, old @holds)
    and @connected_places.differs_only_at(old @connected_places, key)

  if not @knows(key, now) { fail Refusal.bad_code }
  if @holds.get(key) is some(hold) { @connected_places.put(key, hold.place) }
  @visits.insert((key, id), ())
}

pub fn State.end_visit(edit self, key: Str, id: Str) {
  // **A reader's place stays among the connected until their last call ends.**
  claim @connected_places.row(key)
    == if @is_here(key) { (old @connected_places).row(key) } else { none }
  claim @connected_places.differs_only_at(old @connected_places, key)
    and @visits.differs_only_at(old @visits, (key, id))
  claim every other: Text {
    other == key or @visits.count_in(:under(other)) == (old @visits).count_in(:under(other))
  }

  @visits.remove((key, id))
  if not @is_here(key) { @connected_places.remove(key) }
}

pub fn State.end_visits(edit self, keys_by_id: Map<Text, Text>) {
  claim @only_ends_visits(old self)

  for id, key in keys_by_id {
    invariant @only_ends_visits(old self)

    @end_visit(key, id)
  }
}

// Whether no place is new or changed, and nobody whose last visit has ended is still in
// `connected_places`.
spec fn State.only_ends_visits(self, before: State) -> Bool {
  (every key: Text {
    @connected_places.row(key) is none
      or @connected_places.row(key) == before.connected_places.row(key)
  })
    and every key: Text, id: Text {
      @visits.row((key, id)) == before.visits.row((key, id))
        or @visits.count_in(:under(key)) > 0
        or @connected_places.row(key) is none
    }
}

pub fn State.is_partner_here(self, seat: Seat) -> Bool {
  @seats.find(it => it.place, (seat.room, seat.side.other().name)) is some((key, _))
    and @is_here(key)
}
