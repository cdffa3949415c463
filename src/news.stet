// Words what has happened in a debate, for one of its two readers.
import ./debate { Debate, Move, max_attempts, max_points }
import ./margin
import ./protocol { concede_command, summary_label }
import ./room { Draft, Room, Turn }
import ./topic { Side, Topic }

const line_width = 78

pub fn introduce(topic: Topic, side: Side) -> Text {
  var lines = "PAIRED {topic.question}\n"
  lines.add("SIDE {side.title}. You said {topic.stance(side)}, ")
  lines.add("and your partner said {topic.stance(side.other())}.\n")
  for agreement in topic.common_ground { lines.add("COMMON {agreement.describe()}\n") }

  lines
}

pub fn report(turn: Turn, side: Side) -> Text {
  who = if turn.side == side { "You" } else { "Your partner" }
  match turn.action {
    :move(move) => report_move(turn, who, move)
    :approve(number) => "APPROVED {number} {who} approved that draft.\n"
    :decline => "DECLINED {who} closed the debate. Nothing will be published.\n"
  }
}

fn report_move(turn: Turn, who: Str, move: Move) -> Text {
  match move {
    :point(text) => wrap("POINT {turn.point} {who} said: {text}")
    :rebut(number, text) => wrap("POINT {turn.point} {who} rebutted {number}: {text}")
    :say_back(summary) => {
      wrap("SUMMARY {summary_label(turn.point, turn.attempt)} {who} said it back: {summary}")
    }
    :accept(number, attempt) => {
      "UNDERSTOOD {number} {who} accepted {summary_label(number, attempt)}.\n"
    }
    :clarify(text) => {
      item = wrap("CLARIFIED {turn.point} {who} said that's not quite it: {text}")
      if turn.attempt < max_attempts { return item }
      item + "MISSED {turn.point} After {max_attempts} tries, it goes down as never understood.\n"
    }
    :concede_wording(number, _) | :legacy_concede(number) =>
      "CONCEDED {number} {who} conceded it.\n"
    :pass => "PASSED {who} passed.\n"
    :end => "ENDED {who} ended the debate.\n"
    :reword(number, text) => wrap("REWORDED {number} {who} reworded it: {text}")
  }
}

// Returns the lines of an item that has a reader's words. Each after the first is marked with ">",
// so none can pass for one of the relay's.
fn wrap(item: Str) -> Text {
  if margin.most_columns(item) <= line_width { return "{item}\n" }
  mark = "> "
  margin.wrap(item, line_width - mark.size).join("\n{mark}") + "\n"
}

expect wrap("POINT  {"x".repeat(71)}") == "POINT  {"x".repeat(71)}\n"
expect wrap("POINT  {"x".repeat(72)}") == "POINT\n> {"x".repeat(72)}\n"
expect wrap("POINT {"x".repeat(77)} y") == "POINT\n> {"x".repeat(76)}\n> x\n> y\n"

// Says what the reader can do next.
pub fn advise(room: Room, side: Side) -> Text {
  if room.is_closed() { return "Type START for a new debate, or QUIT." }
  draft = room.draft else return advise_in_debate(room.debate, side)
  if room.is_approved_by(side) { return "Wait for your partner's approval, or type DECLINE." }
  can_concede = room.debate.points.any(point => point.can_be_answered_by(side))
  hint = if can_concede { " You can still CONCEDE." } else { "" }
  "Type APPROVE {draft.number} to publish it, or DECLINE to keep it private.{hint}"
}

fn advise_in_debate(debate: Debate, side: Side) -> Text {
  number = debate.points.size
  if debate.points.last() is some(latest) and latest.is_open() {
    return match (latest.stage is :unheard, latest.author == side) {
      (true, true) => "Wait for your partner to say point {number} back."
      (true, false) =>
        "Type SAYBACK and point {number} in your own words, as its author would put it."
      (false, true) => {
        label = summary_label(number, latest.attempts)
        "Type ACCEPT {label} if that's fair, or CLARIFY and what it missed."
      }
      (false, false) => "Wait to hear whether that was fair."
    }
  }

  if debate.floor != side { return "It's your partner's turn." }
  var choices = List<Text>()
  can_answer = debate.points.last() is some(latest) and latest.can_be_answered_by(side)
  if can_answer {
    choices.push(concede_command(number, debate.points[number - 1].wording()))
  }

  if number < max_points {
    if can_answer { choices.push("REBUT {number} and your reply") }
    choices.push("POINT and a new point")
  }

  choices.push(if debate.was_passed { "PASS to finish" } else { "PASS" })
  "Your turn. Type {choices.join(", or ")}."
}

pub fn present(draft: Draft) -> Text {
  "DRAFT {draft.number} This is published only if you both approve it.\n" + quote(draft.text)
}

// Sends a record, with the tag "|" on each line.
pub fn quote(page: Str) -> Text {
  page.lines().map(line => "| {line}".trim_end() + "\n").join("")
}
