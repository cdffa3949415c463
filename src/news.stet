// Words what callers are told. Only three things are worded elsewhere: HELP in protocol.stet, the
// refusals in refusal.stet, and a record in record.stet.
import time
import ./debate { Debate, Move, max_attempts, max_points }
import ./margin
import ./protocol { concede_command, summary_label }
import ./room { Draft, Room, Turn }
import ./speech { Speech }
import ./survey { Answer }
import ./topic { Side, Topic }

const line_width = 78

// Returns the date in UTC, such as 2027-01-09.
fn date_of(moment: Moment) -> Text { time.format(moment)[..10] }

// ## Hello and goodbye

pub const greeting = """
  HELLO Say It Back First. Answer a few questions, and meet a reader who disagrees with you.
  HELLO Neither of you may reply until you have restated the other's point to their satisfaction.
  HELLO Your partner will see the answers that you have in common. HELP lists the commands.
  HELLO If you can't wait, LATER saves your answers and holds your place in line. LEAVE erases them.

  """

pub const quiet_warning = "QUIET Press Enter within 10 minutes, or the relay will hang up.\n"

pub const bye_thanks = "BYE Thanks for calling.\n"
pub const bye_quiet = "BYE You have been quiet for a long time.\n"
pub const bye_unsaved = "BYE That may not have been saved. Please call again.\n"
pub const bye_full = "BYE The relay is full. Please call again later.\n"
pub const bye_shutdown = "BYE The relay is shutting down. Please call again.\n"

pub const bye_refused =
  "BYE Please call again, and first type START, or RESUME and your code, or HELP.\n"

// ## Before a debate

pub const first_prompt =
  "NEXT Type START, or RESUME and your code, or RECORDS to read past debates.\n"

pub fn ask(questions: [Speech], index: Int) -> Text {
  "ASK {index + 1}/{questions.size} {questions[index]}\n"
    + "NEXT Type YES, NO or SKIP. If you feel strongly, type YES! or NO!\n"
}

pub fn give_code(code: Str) -> Text {
  "CODE {code} Keep this secret. Once you type LATER or are paired, you can hang up and RESUME with it.\n"
}

pub fn describe_place(answers: [Answer], held_until: Moment?) -> Text {
  waiting = "WAITING {survey.count_answered(answers)}/{answers.size}\n"
  until = held_until else return waiting
  waiting + describe_hold(until)
}

pub fn describe_hold(until: Moment) -> Text { "HELD {date_of(until)}\n" }

pub const left = "LEFT\n"

pub fn prompt_in_line(answers: [Answer], is_held: Bool) -> Text {
  advice = if not survey.can_be_paired(answers) {
    "The questions have changed too much for you to be paired. Type LEAVE, and then START again."
  } else if is_held {
    "Wait, or hang up and RESUME later. Type LATER to renew your hold, or LEAVE."
  } else {
    "Stay on the line while we find you a partner. Type LATER to hold your place, or LEAVE."
  }

  "NEXT {advice}\n"
}

// ## In a debate

pub fn introduce(topic: Topic, side: Side) -> Text {
  var lines = "PAIRED {topic.question}\n"
  lines.add("SIDE {side.title}. You said {topic.stance(side)}, ")
  lines.add("and your partner said {topic.stance(side.other())}.\n")
  for agreement in topic.common_ground { lines.add("COMMON {agreement.describe()}\n") }

  lines
}

pub fn report(turn: Turn, side: Side) -> Text {
  who = if turn.side == side { "You" } else { "Your partner" }
  match turn.action {
    :move(move) => report_move(turn, who, move)
    :approve(number) => "APPROVED {number} {who} approved that draft.\n"
    :decline => "DECLINED {who} closed the debate. Nothing will be published.\n"
  }
}

fn report_move(turn: Turn, who: Str, move: Move) -> Text {
  match move {
    :point(text) => wrap("POINT {turn.point} {who} said: {text}")
    :rebut(number, text) => wrap("POINT {turn.point} {who} rebutted {number}: {text}")
    :say_back(summary) => {
      wrap("SUMMARY {summary_label(turn.point, turn.attempt)} {who} said it back: {summary}")
    }
    :accept(number, attempt) => {
      "UNDERSTOOD {number} {who} accepted {summary_label(number, attempt)}.\n"
    }
    :clarify(text) => {
      item = wrap("CLARIFIED {turn.point} {who} said that's not quite it: {text}")
      if turn.attempt < max_attempts { return item }
      item + "MISSED {turn.point} After {max_attempts} tries, it goes down as never understood.\n"
    }
    :concede(number, _) | :legacy_concede(number) => "CONCEDED {number} {who} conceded it.\n"
    :pass => "PASSED {who} passed.\n"
    :end => "ENDED {who} ended the debate.\n"
    :reword(number, text) => wrap("REWORDED {number} {who} reworded it: {text}")
  }
}

// Returns the lines of an item that has a reader's words. Each after the first is marked with ">",
// so none can pass for one of the relay's.
fn wrap(item: Str) -> Text {
  if margin.most_columns(item) <= line_width { return "{item}\n" }
  mark = "> "
  margin.wrap(item, line_width - mark.size).join("\n{mark}") + "\n"
}

expect wrap("POINT  {"x".repeat(71)}") == "POINT  {"x".repeat(71)}\n"
expect wrap("POINT  {"x".repeat(72)}") == "POINT\n> {"x".repeat(72)}\n"
expect wrap("POINT {"x".repeat(77)} y") == "POINT\n> {"x".repeat(76)}\n> x\n> y\n"

pub fn report_presence(room: Room, is_partner_here: Bool) -> Text {
  if is_partner_here { return "BACK Your partner is here again.\n" }
  if room.is_closed() { return "AWAY Your partner has hung up.\n" }
  hint = if room.debate.is_over { "" } else { " Wait for them to come back, or type END." }
  "AWAY Your partner has hung up.{hint} You can hang up too, and RESUME later.\n"
}

pub fn report_erasure(days: Int) -> Text {
  "ERASED Nobody has spoken in this debate for {days} days.\n"
}

pub fn prompt_in_room(room: Room, side: Side) -> Text { "NEXT {advise(room, side)}\n" }

// Says what the reader can do next.
fn advise(room: Room, side: Side) -> Text {
  if room.is_closed() { return "Type START for a new debate, or QUIT." }
  draft = room.draft else return advise_in_debate(room.debate, side)
  if room.is_approved_by(side) { return "Wait for your partner's approval, or type DECLINE." }
  can_concede = room.debate.points.any(point => point.can_be_answered_by(side))
  hint = if can_concede { " You can still CONCEDE." } else { "" }
  "Type APPROVE {draft.number} to publish it, or DECLINE to keep it private.{hint}"
}

fn advise_in_debate(debate: Debate, side: Side) -> Text {
  number = debate.points.size
  if debate.points.last() is some(latest) and latest.is_open() {
    return match (latest.stage is :unheard, latest.author == side) {
      (true, true) => "Wait for your partner to say point {number} back."
      (true, false) =>
        "Type SAYBACK and point {number} in your own words, as its author would put it."
      (false, true) => {
        label = summary_label(number, latest.attempts)
        "Type ACCEPT {label} if that's fair, or CLARIFY and what it missed."
      }
      (false, false) => "Wait to hear whether that was fair."
    }
  }

  if debate.floor != side { return "It's your partner's turn." }
  var choices = List<Text>()
  can_answer = debate.points.last() is some(latest) and latest.can_be_answered_by(side)
  if can_answer {
    choices.push(concede_command(number, debate.points[number - 1].wording()))
  }

  if number < max_points {
    if can_answer { choices.push("REBUT {number} and your reply") }
    choices.push("POINT and a new point")
  }

  choices.push(if debate.was_passed { "PASS to finish" } else { "PASS" })
  "Your turn. Type {choices.join(", or ")}."
}

// ## Records

pub fn present(draft: Draft) -> Text {
  "DRAFT {draft.number} This is published only if you both approve it.\n" + quote(draft.text)
}

pub fn report_publication(number: Int) -> Text {
  "PUBLISHED {number} Anyone can now see it by typing READ {number}\n"
}

pub fn record_heading(number: Int, published_at: Moment, question: Str) -> Text {
  "RECORD {number} {date_of(published_at)} {question}\n"
}

pub const no_records = "NONE There are no records to list.\n"

pub fn offer_older_records(before: Int) -> Text { "MORE For older ones, type RECORDS {before}\n" }

// Returns a record with the tag "|" on each line.
pub fn quote(page: Str) -> Text {
  page.lines().map(line => "| {line}".trim_end() + "\n").join("")
}
