import random
import ./protocol
import ./sitting { Sitting }

const ann = Seat { room: 1, side: :yes }
const bo = Seat { room: 1, side: :no }
const home = Sender { address: "home", per_day: 1_000 }

// Joins the line on a call that has the reader's name. Names are tickets too.
fn State.arrive(
  edit self,
  name: Str,
  questions: [Speech],
  answers: [Answer],
  now: Moment = Moment.epoch(),
) {
  @join_line(name, Place { ticket: name, since: now, questions: Frozen.of(questions), answers })
  @begin_visit(name, name, now)
}

// Ann has made a point, and Bo has understood it.
fn state_in_debate() -> State {
  var state = State {}
  questions: List<Speech> = ["Ban cars?", "Close zoos?"]
  state.arrive("ann", questions, [:yes, :no])
  state.arrive("bo", questions, [:no, :no])
  state.start_debates(questions, Moment.epoch())
  expect state.seat("ann") == ann and state.seat("bo") == bo

  state.act(ann, :move(:point("Cars are loud.")), home, Moment.epoch())
  state.act(bo, :move(:say_back("You dislike the noise.")), home, Moment.epoch())
  state.act(ann, :move(:accept(1, 1)), home, Moment.epoch())
  state
}

test "the line has room for 2,000 readers" {
  var state = State {}
  questions: List<Speech> = ["Ban cars?", "Close zoos?"]
  for i in 0..2_000 { state.arrive("{i}", questions, [:yes, :no]) }

  expect state.arrive("late", questions, [:no, :no]) fails :line_full
}

// Each of these readers has held a place at the epoch, and all but the first have hung up.
fn state_with_holds(count: Int) -> State {
  var state = State {}
  for i in 0..count {
    state.arrive("{i}", ["Ban cars?", "Close zoos?"], [:yes, :no])
    _ = state.hold_place("{i}", home, Moment.epoch())
    if i > 0 { state.end_visit("{i}", "{i}") }
  }

  state
}

test "a held place counts once toward the 2,000, and counts toward neither limit once it runs out" {
  var state = state_with_holds(1_000)
  questions: List<Speech> = ["Ban cars?", "Close zoos?"]
  for i in 1_000..2_000 { state.arrive("{i}", questions, [:yes, :no]) }

  end = Moment.epoch() + 24h * 7
  expect state.arrive("late", questions, [:no, :no], end - 1ms) fails :line_full
  expect state.hold_place("1000", home, end - 1ms) fails :holds_full
  state.begin_visit("1", "phone", end - 1ms)

  // No hold has been erased yet.
  expect state.begin_visit("2", "phone", end) fails :bad_code
  state.arrive("late", questions, [:no, :no], end)
  for i in 1_000..2_000 { _ = state.hold_place("{i}", home, end) }

  expect state.hold_place("0", home, end) fails :holds_full
}

test "a LATER counts against its own address for 24 hours, and apart from texts" {
  var state = state_in_debate()
  state.arrive("cy", ["Ban cars?", "Close zoos?"], [:yes, :no])
  (start, next_day) = (Moment.epoch(), Moment.epoch() + 24h)
  _ = state.hold_place("cy", Sender { ..home, per_day: 1 }, start)
  state.act(bo, :move(:point("Buses are louder.")), Sender { ..home, per_day: 3 }, start)

  expect state.hold_place("cy", Sender { ..home, per_day: 1 }, next_day - 1ms) fails :too_many_holds
  _ = state.hold_place("cy", Sender { address: "work", per_day: 1 }, start)
  _ = state.hold_place("cy", Sender { ..home, per_day: 1 }, next_day)
}

test "a charge is dropped from its own kind of allowance, and no other" {
  var state = state_with_holds(1)
  state.text_allowances.spend(home, Moment.epoch(), :too_many_texts)
  kind = each(allowance.Kind.all)
  state.allowances(kind).drop_charge(("home", Moment.epoch(), 0))
  expect state.text_allowances.spent("home", Moment.epoch()) == if kind is :texts { 0 } else { 1 }
  expect state.hold_allowances.spent("home", Moment.epoch()) == if kind is :holds { 0 } else { 1 }
}

test "readers who were asked different questions are paired only by the words that both saw" {
  var state = State {}
  state.arrive("ann", ["Ban cars?", "End homework?", "Close zoos?"], [:yes, :no, :no])
  today: List<Speech> = ["Close zoos?", "Abolish homework?", "Ban cars?"]
  state.arrive("bo", today, [:no, :no, :no])
  state.start_debates(today, Moment.epoch())

  topic = state.room(ann)?.topic else panic("they're paired")
  expect state.seat("ann") == ann and topic.question == "Ban cars?"
  expect topic.common_ground.map(it => copy it.question) == ["Close zoos?"]
}

test "a text counts against the address that sent it, whichever seat it was for" {
  var state = state_in_debate()
  (start, next_day) = (Moment.epoch(), Moment.epoch() + 24h)
  (first, second) = (Sender { ..home, per_day: 3 }, Sender { address: "work", per_day: 3 })
  state.act(bo, :move(:rebut(1, "Buses are louder.")), first, start)

  summary = Action.move(:say_back("It would get worse."))
  expect state.act(ann, summary, first, start) fails :too_many_texts
  state.act(ann, summary, second, start)
  expect state.act(bo, :move(:clarify("No.")), first, next_day - 1ms) fails :too_many_texts
  state.act(bo, :move(:clarify("No.")), first, next_day)
}

test "a concession that an earlier release saved is replayed, but no new one skips its wording" {
  var state = state_in_debate(), sitting = Sitting(ann)
  action = Action.move(:legacy_concede(1))
  expect state.act(bo, action, home, Moment.epoch()) fails :unknown
  state.turns.insert((1, 4), Turn { side: :no, action, point: 1, attempt: 1 })
  expect sitting.catch_up(state)?.contains("\nCONCEDED 1 Your partner conceded it.\n") == true
}

// ## The rules, broken on purpose

fn state_approved_by(seats: [Seat]) -> State {
  var state = state_in_debate()
  state.act(ann, :move(:end), home, Moment.epoch())
  for seat in seats { state.act(seat, :approve(1), home, Moment.epoch()) }

  state
}

fn is_allowed<E>(
  before: State,
  make_edit: fn(edit State) fails E,
  now: Moment = Moment.epoch(),
) -> Bool {
  var after = copy before, tx = saved_state.fake_tx("", now)
  make_edit(edit after)
  saved_state.run_rules(before, after, edit tx)
  tx.broken_rule is none
}

fn State.force_publication(edit self, number: Int, extra_text: Str) {
  draft = @room(ann)?.draft else panic("the debate is over")
  text = draft.text + extra_text
  @publications.put(number, Publication {
    room: 1,
    at: Moment.epoch(),
    question: "Ban cars?",
    text,
  })
}

test "only the text that both approved can be published" {
  expect is_allowed(
    state_approved_by([ann]),
    state => state.act(bo, :approve(1), home, Moment.epoch()),
  )
  expect not is_allowed(state_approved_by([ann]), state => state.force_publication(1, ""))
  expect not is_allowed(state_approved_by([ann, bo]), state => state.force_publication(2, "P.S."))
}

test "a publication can't be changed or removed" {
  published = state_approved_by([ann, bo])
  expect not is_allowed(published, state => state.force_publication(1, "P.S."))
  expect not is_allowed(published, state => state.publications.remove(1))
}

test "a record can't be published under another question" {
  expect not is_allowed(state_approved_by([ann]), state => {
    state.act(bo, :approve(1), home, Moment.epoch())
    _ = state.publications.update(1, publication => { publication.question = "Close zoos?" })
  })
}

fn State.force_action(edit self, seat: Seat, action: Action) {
  _ = @rooms.update(seat.room, room => { _ = room.act(seat.side, action) })
}

test "a room can't change without a turn, or by another turn than the one that readers are told" {
  concede = Action.move(:concede(1, 1))
  expect is_allowed(state_in_debate(), state => state.act(bo, concede, home, Moment.epoch()))
  expect not is_allowed(state_in_debate(), state => state.force_action(bo, concede))
  expect not is_allowed(state_in_debate(), state => {
    state.force_action(bo, concede)
    state.turns.insert((1, 4), Turn { side: :no, action: :move(:pass), point: 1, attempt: 1 })
  })
}

test "a room can't open with words already in it" {
  room = state_in_debate().room(ann) else panic("Ann has a room")
  expect is_allowed(State {}, state => state.rooms.insert(1, Room(room.topic)))
  expect not is_allowed(State {}, state => state.rooms.insert(1, room))
}

test "a turn can't be made up, edited or lost" {
  forged = Turn { side: :no, action: :move(:concede(1, 1)), point: 1, attempt: 1 }
  expect not is_allowed(state_in_debate(), state => state.turns.put((1, each(3, 4)), forged))
  expect not is_allowed(state_in_debate(), state => state.turns.remove((1, 3)))
}

test "a seat can't be moved, lost or given in a debate that's under way" {
  var start = state_in_debate()
  expect not is_allowed(start, state => state.seats.put("ann", bo))
  expect not is_allowed(start, state => state.seats.remove("ann"))

  start.seats.remove("bo")
  start.arrive("cy", ["Ban cars?", "Close zoos?"], [:no, :no])
  expect not is_allowed(start, state => state.seat_reader("cy", bo))
}

test "a hold can't be cut short, stretched, or lost by hanging up" {
  (start, end) = (Moment.epoch(), Moment.epoch() + 24h * 7)
  held = state_with_holds(2)
  expect is_allowed(held, state => state.leave_line("0"))
  expect is_allowed(held, state => state.expire_hold("1", end), now: end)
  expect is_allowed(held, state => { _ = state.hold_place("0", home, start + 1h) }, now: start + 1h)

  expect not is_allowed(held, state => state.holds.remove(each("0", "1")), now: end - 1ms)
  expect not is_allowed(held, state => { _ = state.hold_place("0", home, start + each(-1h, 1h)) })
  expect not is_allowed(held, state => {
    state.end_visit("0", "0")
    state.holds.remove("0")
  })
}

test "a reader can't count as connected without a call" {
  held = state_with_holds(2)
  place = held.connected_place("0") else panic("the first is connected")
  expect is_allowed(held, state => state.end_visit("0", "0"))
  expect not is_allowed(held, state => state.visits.remove(("0", "0")))
  expect not is_allowed(held, state => state.connected_places.put("1", place))
}

test "a reader who is seated can't keep their hold" {
  var held = state_with_holds(1)
  questions: List<Speech> = ["Ban cars?", "Close zoos?"]
  held.arrive("bo", questions, [:no, :no])
  hold = held.holds.get("0") else panic("it's held")
  expect is_allowed(held, state => state.start_debates(questions, Moment.epoch()))
  expect not is_allowed(held, state => {
    state.start_debates(questions, Moment.epoch())
    state.holds.put("0", hold)
  })
}

test "a debate can't be erased early, or have its erasure brought forward" {
  due = Moment.epoch() + 24h * 90
  expect is_allowed(state_in_debate(), state => state.erase(1), now: due)
  expect not is_allowed(state_in_debate(), state => state.erase(1), now: due - 1ms)
  expect not is_allowed(state_in_debate(), state => state.erasures.put(1, due - 1ms))
}

// ## Any sequence of actions

const actions_to_try: List<Action> = [
  :move(:rebut(1, "Buses are louder.")),
  :move(:say_back("It would get worse.")),
  :move(:accept(2, 1)),
  :move(:concede(1, 1)),
  :move(:concede(1, 2)),
  :move(:concede(2, 1)),
  :move(:reword(1, "Cars are noisy.")),
  :move(:end),
  :approve(1),
  :approve(2),
  :approve(3),
  :decline,
]

// Tries every sequence of this many steps. `signed` is the number and text of the draft that each
// reader saw as they last approved, if they haven't declined since.
fn explore(state: State, signed: [(Int, Text)?; 2], steps_left: Int) {
  decreases steps_left

  published = state.publications.all().values().map(publication => copy publication.text)
  if signed[0] is some((_, text)) and signed[1] == signed[0] {
    expect published == [text]
  } else {
    expect published == []
  }

  if steps_left <= 0 { return }
  for reader, seat in [ann, bo] {
    for action in actions_to_try {
      var next = copy state, next_signed = copy signed
      next.act(seat, action, home, Moment.epoch()) catch _ { continue }
      if action is :approve(_) {
        next_signed[reader] = state.room(seat)?.draft.map(draft => (draft.number, copy draft.text))
      }

      if action is :decline { next_signed[reader] = none }
      explore(next, next_signed, steps_left - 1)
    }
  }
}

test "whatever a pair does, a record is published exactly when both have signed the same draft" {
  explore(state_in_debate(), [none, none], steps_left: 9)
}

// ## Advice

// Each command that a reader could send about this room, and why it would be refused.
fn try_every_command(state: State, seat: Seat) -> List<(Text, Refusal?)> {
  var lines: List<Text> = ["POINT Hi.", "SAYBACK Hi.", "CLARIFY Hi.", "PASS", "END", "DECLINE"]
  room = state.room(seat) else panic("the room is there")
  for n in 1..=max(room.debate.points.size, room.draft?.number else 0) + 1 {
    lines.append(["REBUT {n} Hi.", "REWORD {n} Hi.", "CONCEDE {n}", "APPROVE {n}"])
    lines.append(["CONCEDE {n}v2", "CONCEDE {n}v3", "CONCEDE {n}v4"])
    lines.append(["ACCEPT {n}a", "ACCEPT {n}b", "ACCEPT {n}c"])
  }

  lines.map(
    line => (copy line, refusal_of(copy state, seat, action_of(line), home, Moment.epoch()))
  )
}

fn action_of(line: Str) -> Action {
  :act(action) = protocol.parse(line) else panic("not an action: {line}")
  action
}

fn allowed_commands(state: State, seat: Seat) -> List<Text> {
  try_every_command(state, seat).filter(it => it.1 is none).map(it => copy it.0)
}

// The commands that the AWAY and NEXT lines name, such as "PASS" or "ACCEPT 1a".
fn advised_commands(state: State, seat: Seat) -> List<Text> {
  var sitting = Sitting(seat), commands = List<Text>()
  reply = sitting.catch_up(state) else panic("the room is there")
  for line in reply.lines() {
    advice = line.strip_prefix("AWAY ") else line.strip_prefix("NEXT ") else continue
    words = advice.words().map(word => copy word.trim_chars(ascii_set(".,")))
    for at, word in words {
      is_about_calls = word == "START" or word == "RESUME" or word == "QUIT"
      if not word.bytes.all(byte => byte is 'A'..='Z') or is_about_calls { continue }

      argument = words.get(at + 1)
      commands.push(if argument is some(it) and it[0].is_digit() { "{word} {it}" } else { word })
    }
  }

  commands
}

fn check_advice(state: State, seat: Seat) {
  allowed = allowed_commands(state, seat)
  advised = advised_commands(state, seat)
  expect advised.filter(it => not allowed.any(line => "{line} ".starts_with("{it} "))) == []

  // Nobody is told to say a point back unless that, or its author's verdict, can still come.
  if try_every_command(state, seat).any(it => it.1 == :say_it_back_first) {
    next = allowed_commands(state, ann) + allowed_commands(state, bo)
    expect next.has("SAYBACK Hi.") or next.has("CLARIFY Hi.")
  }
}

test "wherever a debate has got to, a reader is only told to do what's allowed" (seed: u64) {
  var rng = random.new(seed), state = state_in_debate()
  for _ in 0..20 {
    for seat in [ann, bo] { check_advice(state, seat) }

    // Few moves end the debate or reword a point, so that it gets somewhere.
    may_end = rng.below(5) == 0
    seat = [ann, bo][rng.below(2)]
    var lines = allowed_commands(state, seat)
    if not may_end { lines.retain(it => it != "END" and it != "DECLINE") }
    if rng.below(4) > 0 { lines.retain(it => not it.starts_with("REWORD ")) }
    if rng.choice(lines) is some(line) { state.act(seat, action_of(line), home, Moment.epoch()) }
  }
}
