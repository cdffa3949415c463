// Rewording a point, and what that does to its record and its concession.
import random
import tasks
import server/scenarios { close, kill, power_loss, set_disk_fault, start, wait }
import ../terminals { fits_terminals }
import ./helpers {
  act_out, first_point_understood, last_line_with, news_in, pair_ann_and_bo, points_in,
  quoted_lines, read_checked_news, read_unchecked, restart_with_option, resume, send, still_open,
  with_new_pair, with_server,
}

with scenarios

// Checks that a concession was refused for its wording, and that the reader is given this command.
fn check_old_wording(reply: Str, latest: Str) {
  refusal = last_line_with(reply, "ERR")
  expect refusal.starts_with("ERR old_wording ") and refusal.ends_with(" {latest}")
}

// Returns the CONCEDE that the last NEXT line offers.
fn concession_offered(reply: Str) -> Text {
  offer = last_line_with(reply, "NEXT").cut_text("Type ").1 else panic("no offer: {reply}")
  offer.cut(',').0
}

// ## New words

test "a point that's reworded before it's said back is debated in its new words" {
  with_server(() => {
    _ = pair_ann_and_bo()
    act_out(["ann POINT Cars are safe for children."])
    expect send("ann", "REWORD 1 Cars are not safe for children.") == """
      REWORDED 1 You reworded it: Cars are not safe for children.
      NEXT Wait for your partner to say point 1 back.

      """
    expect read_checked_news("bo") == """
      REWORDED 1 Your partner reworded it: Cars are not safe for children.
      NEXT Type SAYBACK and point 1 in your own words, as its author would put it.

      """
    expect send("bo", "SAYBACK Traffic endangers them.").starts_with("SUMMARY 1a ")
    act_out(["ann ACCEPT 1a"])
    expect points_in(send("bo", "TREE")) == [
      "#1 Yes makes a point (reworded): DISPUTED",
      "said  > Cars are not safe for children.",
      "heard > Traffic endangers them.",
    ]
  })
}

test "a rewording gives no more tries, and doesn't interrupt two passes" {
  with_server(() => {
    _ = pair_ann_and_bo()
    act_out(["ann POINT Cars are loud.", "bo SAYBACK Nonsense.", "ann CLARIFY Try again."])
    act_out(["ann REWORD 1 Cars are noisy."])
    expect send("bo", "SAYBACK Rubbish.").starts_with("SUMMARY 1b ")
    act_out(["ann CLARIFY Try again.", "bo SAYBACK Drivel."])
    expect send("ann", "CLARIFY No.").contains("\nMISSED 1 ")

    act_out(["ann PASS", "ann REWORD 1 Cars keep me awake."])
    reply = send("bo", "PASS")
    expect reply.starts_with("PASSED You passed.\nDRAFT 1 ")
    expect points_in(reply)
      == ["#1 Yes makes a point (reworded): NEVER UNDERSTOOD", "said  > Cars keep me awake."]
  })
}

test "a rewording that's refused costs nothing, and the partner is told nothing" {
  with_server(() => {
    restart_with_option("--texts-per-day", 4)
    _ = (pair_ann_and_bo(), read_unchecked("stranger"))
    act_out(["ann POINT Cars are loud."])
    for (caller, line, reason) in [
      ("bo", "REWORD 1 I was wrong.", "not_your_point"),
      ("ann", "REWORD 2 Hello.", "no_such_point"),
      ("ann", "REWORD one Hello.", "bad_number"),
      ("ann", "REWORD 1", "bad_text"),
      ("stranger", "REWORD 1 Hello.", "not_now"),
    ] {
      expect send(caller, line).starts_with("ERR {reason} ")
      expect read_checked_news("ann") == "" and read_checked_news("bo") == ""
    }

    expect send("ann", "REWORD 1 {"x".repeat(1_001)}").starts_with("ERR bad_text ")
    for number in 1..=3 { act_out(["ann REWORD 1 Take {number}."]) }

    expect send("ann", "REWORD 1 Take 4.").starts_with("ERR too_many_rewordings ")
    expect read_checked_news("bo") == ""
    expect points_in(send("bo", "TREE"))[1..] == ["said  > Take 3."]
  })
}

test "a rewording counts as a text" {
  with_server(() => {
    restart_with_option("--texts-per-day", 2)
    _ = pair_ann_and_bo()
    act_out(["ann POINT Cars are loud.", "ann REWORD 1 Cars are noisy."])
    expect send("ann", "REWORD 1 Cars keep me awake.").starts_with("ERR too_many_texts ")
    expect read_checked_news("bo") == ""
    expect points_in(send("ann", "TREE"))[1..] == ["said  > Cars are noisy."]
    act_out(["ann END", "ann APPROVE 1", "bo APPROVE 1"])
  })
}

test "after a kill, a rewording is replayed in its place, and still counts as one of the three" {
  with_server(() => {
    (ann_code, bo_code) = pair_ann_and_bo()
    close("bo")
    text = "word ".repeat(199) + "ends."
    act_out(["ann POINT Cars are loud.", "ann REWORD 1 {text}"])
    kill()
    start([])

    replay = resume("bo again", bo_code)
    expect news_in(replay)[3] == "POINT 1 Your partner said: Cars are loud."
    item = news_in(replay)[4..].join("\n")
    expect fits_terminals(item, 78)
    expect item.replace("\n> ", " ") == "REWORDED 1 Your partner reworded it: {text}"
    expect last_line_with(replay, "NEXT").starts_with("NEXT Type SAYBACK and point 1 ")
    expect points_in(send("bo again", "TREE"))[1..].join(" ").replace("> ", "") == "said  {text}"

    _ = resume("ann again", ann_code)
    for _ in 0..2 {
      expect send("ann again", "REWORD 1 Shorter.").starts_with("REWORDED 1 ")
    }

    expect send("ann again", "REWORD 1 Shorter.").starts_with("ERR too_many_rewordings ")
  })
}

// ## The record

test "the record says that a point was reworded, whether that came before its rebuttal or after" {
  with_server(() => {
    _ = pair_ann_and_bo()
    act_out(["ann POINT Cars hurt children.", "bo SAYBACK You find cars unsafe.", "ann ACCEPT 1a"])
    rewording = ["ann REWORD 1 Children deserve to be safe."]
    is_early = each(false, true)
    if is_early { act_out(rewording) }
    act_out(["bo REBUT 1 That is not true.", "ann SAYBACK You deny it.", "bo ACCEPT 2a"])
    expect send("ann", "TREE").contains("reworded") == is_early
    if not is_early { act_out(rewording) }

    draft = send("ann", "END")
    act_out(["ann APPROVE 1", "bo APPROVE 1"])
    for reply in [draft, send("editor", "READ 1")] {
      expect quoted_lines(reply).join("\n").ends_with("""
        | #1 Yes makes a point (reworded): DISPUTED
        | │  said  > Children deserve to be safe.
        | │  heard > You find cars unsafe.
        | │
        | │  #2 No rebuts #1: DISPUTED
        | │  │  said  > That is not true.
        | │  │  heard > You deny it.
        |
        | 2 points: 0 conceded, 2 disputed, 0 never understood.
        | A reworded point's summary and rebuttals may answer its earlier words.
        """)
    }
  })
}

test "a reworded rebuttal is published in its place, without its old words, and is then final" {
  with_server(() => {
    _ = pair_ann_and_bo()
    act_out(first_point_understood)
    act_out([
      "bo REBUT 1 Mrs Hale at 12 Elm Row can't walk to a bus stop.",
      "bo REWORD 2 My neighbour can't walk to a bus stop.",
      "ann SAYBACK Some people need a car.",
      "bo ACCEPT 2a",
    ])
    act_out(["ann END", "ann APPROVE 1", "bo APPROVE 1"])
    expect send("bo", "REWORD 2 Too late.").starts_with("ERR closed ")

    published = send("editor", "READ 1")
    expect not published.contains("Hale") and published.contains("""
      | │  heard > You dislike the noise.
      | │
      | │  #2 No rebuts #1 (reworded): DISPUTED
      | │  │  said  > My neighbour can't walk to a bus stop.
      """)
  })
}

test "a rewording after the end makes a new draft, and that's what is published" {
  with_server(() => {
    _ = pair_ann_and_bo()
    act_out(["ann POINT Cars are loud.", "bo END"])
    (for_ann, for_bo) = (send("ann", "REWORD 1 Cars are noisy."), read_checked_news("bo"))
    expect for_ann.starts_with("REWORDED 1 You reworded it: Cars are noisy.\nDRAFT 2 ")
    expect for_bo.starts_with("REWORDED 1 Your partner reworded it: Cars are noisy.\nDRAFT 2 ")
    expect points_in(for_ann)[1..] == ["said  > Cars are noisy.", still_open]
    expect send("bo", "APPROVE 1").starts_with("ERR old_draft ")

    act_out(["ann APPROVE 2", "bo APPROVE 2"])
    published = quoted_lines(send("editor", "READ 1"))
    expect published == quoted_lines(for_ann) and published == quoted_lines(for_bo)
  })
}

test "a rewording that races with the last approval is either refused or stops the publication" {
  with_server(() => {
    _ = pair_ann_and_bo()
    act_out(["ann POINT Cars are loud.", "ann END", "ann APPROVE 1"])
    (reply, _) = simulate(
      only: [],
      () => tasks.all(() => send("ann", "REWORD 1 Cars are noisy."), () => send("bo", "APPROVE 1")),
    )

    is_published = send("editor", "READ 1").contains("said  > Cars are loud.\n")
    expect reply.contains("ERR closed ") == is_published
    expect reply.contains("REWORDED 1 ") == not is_published
  })
}

test "whatever fails, a rewording that either reader saw is kept, along with its draft" {
  with_server(() => {
    (_, bo_code) = pair_ann_and_bo()
    act_out(["ann POINT Cars are loud.", "ann END", "ann APPROVE 1"])
    seen = simulate(() => send("ann", "REWORD 1 Cars are noisy.") + read_checked_news("bo"))

    replay = resume("bo again", bo_code)
    was_saved = replay.contains("\nREWORDED 1 ")
    expect was_saved or not seen.contains("REWORDED 1 ")
    expect points_in(replay)[1..]
      == ["said  > Cars are {if was_saved { "noisy" } else { "loud" }}.", still_open]
    expect send("bo again", "APPROVE 1").contains("\nPUBLISHED 1 ") == not was_saved
  })
}

// ## Conceding a point that was reworded

test "a concession has to name the latest wording, which its reader is offered" {
  with_server(() => {
    _ = pair_ann_and_bo()
    act_out(first_point_understood[..2])
    _ = send("ann", "ACCEPT 1a")
    expect read_checked_news("bo").contains("\nNEXT Your turn. Type CONCEDE 1, or REBUT 1 ")
    _ = send("ann", "REWORD 1 All drivers belong in jail.")
    offer = read_checked_news("bo")
    check_old_wording(send("bo", "CONCEDE 1"), "CONCEDE 1v2")
    expect offer.contains("\nNEXT Your turn. Type CONCEDE 1v2, or REBUT 1 ")
    expect read_checked_news("ann") == "" and send("bo", "TREE").contains(": DISPUTED\n")

    act_out(["ann REWORD 1 Cars are slow in town."])
    for label in ["1v2", "1v4"] {
      check_old_wording(send("bo", "CONCEDE {label}"), "CONCEDE 1v3")
    }

    expect send("bo", "CONCEDE 1v").starts_with("ERR bad_number ")
    expect send("ann", "CONCEDE 1").starts_with("ERR own_point ")
    expect send("bo", "CONCEDE 1v3").starts_with("CONCEDED 1 You conceded it.\n")
    expect news_in(read_checked_news("ann")) == ["CONCEDED 1 Your partner conceded it."]
    expect send("ann", "REWORD 1 Cars are evil.").starts_with("ERR words_conceded ")
    expect send("bo", "CONCEDE 1").starts_with("ERR already_conceded ")
  })
}

test "a point's fourth wording can be conceded, and it has then had too many rewordings" {
  with_new_pair(() => {
    act_out(first_point_understood)
    for number in 1..=3 { act_out(["ann REWORD 1 Take {number}."]) }

    expect last_line_with(send("bo", "CONCEDE 1v0"), "ERR")
      == "ERR old_wording That isn't the latest wording. To concede the latest, type CONCEDE 1v4"
    expect send("bo", "concede 1V4").starts_with("CONCEDED 1 You conceded it.\n")
    expect news_in(read_checked_news("ann")) == ["CONCEDED 1 Your partner conceded it."]
    expect send("ann", "REWORD 1 Take 4.").starts_with("ERR too_many_rewordings ")
  })
}

test "a concession that's pasted after RESUME doesn't land on words that came meanwhile" {
  with_server(() => {
    (_, bo_code) = pair_ann_and_bo()
    act_out(first_point_understood)
    close("bo")
    _ = send("ann", "REWORD 1 All drivers belong in jail.")
    kill()
    start([])

    reply = send("bo again", "RESUME {bo_code}\nCONCEDE 1")
    expect reply.contains("\nREWORDED 1 ") and not reply.contains("CONCEDED")
    check_old_wording(reply, "CONCEDE 1v2")
    expect send("bo again", "CONCEDE 1v2").starts_with("CONCEDED 1 ")
  })
}

test "of three pasted concessions and a rewording of the last, one of those two is refused" {
  with_server(() => {
    _ = pair_ann_and_bo()
    for number in 1..=3 {
      act_out(["ann POINT Cars are slow.", "bo SAYBACK Slow.", "ann ACCEPT {number}a", "bo PASS"])
    }

    // The rewording comes while one of the concessions is being saved, or afterward.
    set_disk_fault(:slow(3s))
    var for_bo = send("bo", "CONCEDE 1\nCONCEDE 2v1\nCONCEDE 3")
    wait(1s * each(0..10))
    var for_ann = send("ann", "REWORD 3 All drivers belong in jail.")
    wait(30s)
    for_bo.add(read_unchecked("bo"))
    for_ann.add(read_unchecked("ann"))

    is_conceded = for_bo.contains("CONCEDED 3 ")
    expect for_ann.contains("ERR words_conceded ") == is_conceded
    expect for_bo.contains("ERR old_wording ") == not is_conceded
    expect for_bo.contains("CONCEDED 1 ") and for_bo.contains("CONCEDED 2 ")
  })
}

test "however late a reader sends the CONCEDE they were offered, it's for the words they had read" (
  seed: u64,
) {
  set_time_limit(120s)
  with_server(() => {
    var rng = random.new(seed)
    (ann_code, bo_code) = pair_ann_and_bo()
    for number in 1..=4 {
      var words = "Take 0."
      act_out(["ann POINT {words}", "bo SAYBACK I see."])
      _ = send("ann", "ACCEPT {number}a")
      var command = concession_offered(read_checked_news("bo"))
      var words_read = copy words
      var first_lines = ""
      for step in 1..=rng.below(4) {
        words = "Take {step}."
        expect send("ann", "REWORD {number} {words}").contains("REWORDED {number} You ")
        match rng.below(4) {
          0 => {
            command = concession_offered(send("bo", "{replace(edit first_lines, "")}HELP"))
            words_read = words
          }
          1 => {
            if rng.below(2) == 0 {
              power_loss()
              start([])
              close("ann")
              _ = resume("ann", ann_code)
            }

            if first_lines.is_empty() { close("bo") }
            first_lines = "RESUME {bo_code}\n"
          }
          else => {}
        }
      }

      is_taken = send("bo", first_lines + command).contains("CONCEDED {number} ")
      expect is_taken == (words == words_read)
      [heading, said, _] = points_in(send("bo", "TREE")).last_items(3) else panic("it's the last")
      expect heading.ends_with(": CONCEDED") == is_taken and said == "said  > {words}"
      act_out(["bo PASS"])
    }
  })
}

test "the record never shows a concession under words that came after it" {
  with_server(() => {
    _ = pair_ann_and_bo()
    act_out(first_point_understood + ["bo CONCEDE 1"])
    if each(false, true) { act_out(["bo END"]) }
    expect send("ann", "REWORD 1 Drivers are selfish.").starts_with("ERR words_conceded ")
    expect read_checked_news("bo") == ""
    expect points_in(send("bo", "TREE"))[..2]
      == ["#1 Yes makes a point: CONCEDED", "said  > Cars are loud."]
  })
}

test "a concession that's sent while new words are being saved doesn't land on them" {
  with_server(() => {
    _ = pair_ann_and_bo()
    act_out(first_point_understood)
    set_disk_fault(:slow(5s))
    expect send("ann", "REWORD 1 Drivers are selfish.") == ""
    expect send("bo", "CONCEDE 1") == ""
    wait(20s)
    set_disk_fault(:ok)

    expect news_in(read_unchecked("bo")).map(line => copy line.words().list()[..2].join(" "))
      == ["ERR old_wording", "REWORDED 1"]
    expect news_in(read_unchecked("ann")) == ["REWORDED 1 You reworded it: Drivers are selfish."]
    expect send("bo", "CONCEDE 1v2").starts_with("CONCEDED 1 ")
  })
}

test "a rewording that's being saved doesn't stop the concession of another point" {
  with_server(() => {
    _ = pair_ann_and_bo()
    act_out(first_point_understood + ["bo PASS", "ann POINT Children could play."])
    set_disk_fault(:slow(5s))
    expect send("ann", "REWORD 2 Children would play.") == "" and send("bo", "CONCEDE 1") == ""
    wait(20s)
    expect read_unchecked("bo").contains("\nCONCEDED 1 ")
  })
}
