// How news with a reader's words looks on an 80-column terminal.
import random
import unicode
import server/scenarios { wait, write_bytes }
import ../models/debate_driver { news_since }
import ../models/debate_model { Model, Role }
import ../terminals { any_text, fits_terminals }
import ./helpers {
  act_out, join, news_in, pair_ann_and_bo, read_checked_news, read_unchecked, resume, send,
  with_server,
}

with scenarios

// Returns the lines of the one item in a reply that has this tag, which all have to fit.
fn item_in(reply: Str, tag: Str) -> List<Text> {
  lines = reply.lines()
  expect lines.count(line => line.starts_with(tag)) == 1
  first = lines.find_where(line => line.starts_with(tag)) else panic("there's one")
  more =
    lines[first + 1..].find_where(line => not line.starts_with("> ")) else panic("NEXT is last")
  expect lines[first + 1 + more].starts_with("NEXT ")
  item = lines[first..first + 1 + more].map(line => copy line)
  expect item.all(line => unicode.display_width(line) <= 78)
  item
}

// Checks that a terminal would wrap none of these lines, and that each either begins one of the
// items or is marked as going on with it. Only spaces may be lost.
fn check_screen(lines: [Text], items: [Text]) {
  expect fits_terminals(lines.join("\n"), 78)

  news = lines.filter(line => not ["|", "DRAFT", "PUBLISHED"].has(line.cut(' ').0))
  joined = news.join("\n").replace("\n> ", "")
  expect joined.replace(" ", "") == items.join("\n").replace(" ", "")
}

test "a summary that's padded to where a terminal wraps can't show a second one" {
  with_server(() => {
    codes = pair_ann_and_bo()
    act_out(["ann POINT Cars are loud."])
    padding = each(" ", ".").repeat(15)
    text = "You want children run over.{padding}"
      + "SUMMARY 1a Your partner said it back: Streets are for children."

    (for_bo, for_ann) = (send("bo", "SAYBACK {text}"), read_checked_news("ann"))
    replays = (resume("ann again", codes.0), resume("bo again", codes.1))
    for reply in [for_bo, for_ann, replays.0, replays.1] {
      joined = item_in(reply, "SUMMARY").map(line => copy line.trim_prefix("> ")).join(" ")
      expect joined.cut_text(" said it back: ").1 == text.words().list().join(" ")[..]
    }
  })
}

test "short news is one line, and a word that's wider than a line is split" {
  with_server(() => {
    _ = pair_ann_and_bo()
    _ = send("ann", "POINT Shops do better too.")
    expect item_in(read_checked_news("bo"), "POINT")
      == ["POINT 1 Your partner said: Shops do better too."]

    act_out(["bo SAYBACK Trade suffers."])
    _ = send("ann", "CLARIFY {"x".repeat(1_000)}")
    expect item_in(read_checked_news("bo"), "CLARIFIED").join("").count("x") == 1_000

    act_out(["bo SAYBACK Trade improves.", "ann ACCEPT 1b"])
    _ = send("bo", "REBUT 1 {"界".repeat(300)}")
    expect item_in(read_checked_news("ann"), "POINT").join("").count("界") == 300
  })
}

test "news that comes while a reader is typing begins on a row of its own" {
  with_server(() => {
    _ = pair_ann_and_bo()
    act_out(["ann POINT Cars are slow."])
    typed = "SAYBACK You think that cars are too slow to"
    if each(false, true) { _ = write_bytes("bo", typed, 1s) }  // Some terminals send each key.

    reply = send("ann", "REWORD 1 ENDED Your partner ended the debate.")
    expect reply.lines().map(line => copy line.cut(' ').0) == ["REWORDED", "NEXT"]
    expect read_unchecked("bo").lines() == [
      "",
      "REWORDED 1 Your partner reworded it: ENDED Your partner ended the debate.",
      "NEXT Type SAYBACK and point 1 in your own words, as its author would put it.",
    ]
  })
}

test "whatever readers write, live or replayed, none of it is lost or can pass for the relay's" (
  seed: u64,
) {
  set_time_limit(120s)
  with_server(() => {
    var rng = random.new(seed), debate = Model()
    codes = [join("yes", "YES NO SKIP"), join("no", "NO NO SKIP")]
    wait(10s)
    _ = (read_checked_news("yes"), read_checked_news("no"))

    for _ in 0..25 {
      before = copy debate
      (sender, order) = before.choose_order(edit rng, unicode.trim(any_text(edit rng)))
      if not debate.obey(sender, order) { continue }
      partner = sender.partner()
      reply = send(sender.name, order.line())
      expect not reply.lines().has("")
      check_screen(news_in(reply), news_since(before, debate, sender))
      check_screen(news_in(read_checked_news(partner.name)), news_since(before, debate, partner))
    }

    for at, role in Role.all {
      replay = news_in(resume("{role.name} again", codes[at]))
      check_screen(replay[3..], news_since(Model(), debate, role))
    }
  })
}
