// Gives the same orders to three debates in a scene and to debate_model.tests, and compares what
// their readers are told.
import random
import server/scenarios { close }
import ../scenes/helpers { news_in, points_in, quoted_lines, read_checked_news, send }
import ./debate_model { Model, Quota, Role }

// The three debates, as they should be. `published` has their numbers, in order of publication.
pub data DebateDriver {
  codes: Map<Text, Text>,
  debates: List<Model> = List.filled(3, Model()),
  published: List<Int> = [],
  quota: Quota = Quota { texts_per_day: 1_000 },
}

// Returns what this reader should be told of all that has happened since the debate was as
// `before`.
pub fn news_since(before: Model, debate: Model, role: Role) -> List<Text> {
  debate.history[before.history.size..].map(((author, line)) => {
    line.replace("WHO", if author == role { "You" } else { "Your partner" })
  })
}

// Checks that a reader was told just what has happened since the debate was as `before`.
fn DebateDriver.check_news(self, number: Int, role: Role, before: Model, lines: [Text]) {
  debate = @debates[number - 1]
  var expected = news_since(before, debate, role)
  has_new_draft = debate.draft > before.draft and not debate.is_closed()
  if has_new_draft {
    expected.push("DRAFT {debate.draft} This is published only if you both approve it.")
  }

  if not before.is_published() and @published.find(number) is some(at) {
    expected.push("PUBLISHED {at + 1} Anyone can now see it by typing READ {at + 1}")
  }

  expect lines.filter(line => not line.starts_with("|")) == expected
  expect points_in(lines.join("\n")) == if has_new_draft { debate.tree() } else { [] }
}

pub fn DebateDriver.give_any_order(edit self, edit rng: random.Rng, number: Int, text: Str) {
  before = copy @debates[number - 1]
  (role, order) = before.choose_order(edit rng, text)
  is_allowed = @quota.covers(order) and @debates[number - 1].obey(role, order)
  if is_allowed { @quota.charge(order) }
  if is_allowed and @debates[number - 1].is_published() { @published.push(number) }

  sender = "{role.name}-{number}"
  var reply = news_in(send(sender, order.line()))
  refusal = if before.allows(role, order) { "ERR too_many_texts " } else { "ERR " }
  if not is_allowed { expect reply.remove(0).starts_with(refusal) }
  @check_news(number, role, before, reply)
  @check_news(
    number,
    role.partner(),
    before,
    news_in(read_checked_news("{role.partner().name}-{number}")),
  )
}

pub fn DebateDriver.call_back(self, number: Int, role: Role) {
  reader = "{role.name}-{number}"
  close(reader)
  replay = news_in(send(reader, "RESUME {@codes[reader]}"))
  expect replay[1].lower_ascii().starts_with("side {role.name}. ")
  @check_news(number, role, Model(), replay[3..])
}

pub fn DebateDriver.call_everyone_back(self) {
  for number in 1..=3 {
    for role in Role.all { @call_back(number, role) }
  }
}

pub fn DebateDriver.check_records(self) {
  for number in 1..=3 {
    for role in Role.all {
      reader = "{role.name}-{number}"
      expect news_in(read_checked_news(reader)) == []
      expect points_in(send(reader, "TREE")) == @debates[number - 1].tree()
    }

    reply = send("yes-1", "READ {number}")
    match @published.get(number - 1) {
      some(source) => expect quoted_lines(reply) == quoted_lines(send("no-{source}", "TREE"))
      none => expect reply.starts_with("ERR no_such_record ")
    }
  }
}
