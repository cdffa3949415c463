// Making points, saying them back and rebutting them.
import random
import tasks
import server/scenarios { close, power_loss, set_disk_fault, start }
import ../models/debate_driver { DebateDriver }
import ../models/debate_model { Role }
import ./helpers {
  act_out, first_point_understood, last_line_with, open_three_debates, pair_ann_and_bo,
  quoted_lines, read_checked_news, resume, send, with_new_pair, with_server,
}

with scenarios

// ## Moves

test "a rebuttal reaches its target only after the summary is accepted" {
  with_server(() => {
    _ = pair_ann_and_bo()
    expect send("ann", "POINT Cars are loud.").starts_with("POINT 1 You said: Cars are loud.\n")
    expect read_checked_news("bo")
      .starts_with("POINT 1 Your partner said: Cars are loud.\nNEXT Type SAYBACK")
    expect send("bo", "REBUT 1 Too soon.").starts_with("ERR say_it_back_first ")
    expect read_checked_news("ann") == ""

    _ = send("bo", "SAYBACK You hate drivers.")
    expect read_checked_news("ann") == """
      SUMMARY 1a Your partner said it back: You hate drivers.
      NEXT Type ACCEPT 1a if that's fair, or CLARIFY and what it missed.

      """
    _ = send("ann", "CLARIFY Only the noise.")
    expect read_checked_news("bo")
      .starts_with("CLARIFIED 1 Your partner said that's not quite it: Only the")
    expect send("bo", "SAYBACK You dislike the noise.").starts_with("SUMMARY 1b You ")
    _ = send("ann", "ACCEPT 1b")
    expect read_checked_news("bo") == """
      UNDERSTOOD 1 Your partner accepted 1b.
      NEXT Your turn. Type CONCEDE 1, or REBUT 1 and your reply, or POINT and a new point, or PASS.

      """
    _ = send("bo", "REBUT 1 Buses are louder.")
    expect read_checked_news("ann")
      .starts_with("POINT 2 Your partner rebutted 1: Buses are louder.\n")
  })
}

test "an ACCEPT without a summary's label is asked for its number and letter" {
  with_server(() => {
    _ = pair_ann_and_bo()
    act_out(first_point_understood[..2])
    for line in ["ACCEPT 1", "ACCEPT", "ACCEPT 1d"] {
      reply = send("ann", line)
      expect reply.starts_with("ERR bad_label ") and reply.contains("number and letter")
    }

    expect send("ann", "ACCEPT 1b").starts_with("ERR old_summary ")
    expect send("ann", "ACCEPT 1a").starts_with("UNDERSTOOD 1 ")
  })
}

test "a point that's missed three times is announced and drawn as never understood" {
  with_server(() => {
    _ = pair_ann_and_bo()
    act_out(["ann POINT Cars are loud."])
    for attempt in 1..=3 {
      act_out(["bo SAYBACK Nonsense."])
      expect send("ann", "CLARIFY Try again.").contains("\nMISSED 1 ") == (attempt == 3)
    }

    tree = send("ann", "TREE")
    expect tree.contains("#1 Yes makes a point: NEVER UNDERSTOOD\n")
    expect not tree.contains("Nonsense") and not tree.contains("Try again")
  })
}

test "a reader is told that a PASS would finish the debate, until a point is made" {
  with_new_pair(() => {
    _ = send("ann", "PASS")
    expect last_line_with(read_checked_news("bo"), "NEXT")
      == "NEXT Your turn. Type POINT and a new point, or PASS to finish."

    act_out(["bo POINT Shops need drivers.", "ann SAYBACK Trade would suffer."])
    _ = send("bo", "ACCEPT 1a")
    expect last_line_with(read_checked_news("ann"), "NEXT").ends_with(", or PASS.")
  })
}

test "after 100 points, a reader is offered no way to make another" {
  set_time_limit(120s)
  with_new_pair(() => {
    for number in 1..=100 {
      (author, listener) = if number % 2 == 1 { ("ann", "bo") } else { ("bo", "ann") }
      act_out(["{author} POINT It's this.", "{listener} SAYBACK Is it this?"])
      _ = send(author, "ACCEPT {number}a")
    }

    expect last_line_with(read_checked_news("ann"), "NEXT")
      == "NEXT Your turn. Type CONCEDE 100, or PASS."
    expect send("ann", "REBUT 100 No.").starts_with("ERR debate_full ")
    expect last_line_with(send("ann", "CONCEDE 100"), "NEXT") == "NEXT Your turn. Type PASS."
  })
}

test "either reader can see the tree so far" {
  with_server(() => {
    _ = pair_ann_and_bo()
    act_out(first_point_understood)
    expect send(each("ann", "bo"), "TREE").contains("\n|\n| #1 Yes makes a point: DISPUTED\n")
    expect send("stranger", "TREE").contains("ERR not_now ")
  })
}

test "the record says that a point was still open at the end, unless it had had its three tries" {
  with_server(() => {
    _ = pair_ann_and_bo()
    act_out(["ann POINT Cars are slow."])
    replies = each(0..=6)
    for at in 0..replies {
      act_out([["bo SAYBACK Nonsense.", "ann CLARIFY No."][at % 2]])
    }

    expect not send("ann", "TREE").contains("ended")
    note = if replies < 6 { "| │  The debate ended with this point still open.\n" } else { "" }
    expect quoted_lines(send(each("ann", "bo"), "END")).join("\n").ends_with("""
      | #1 Yes makes a point: NEVER UNDERSTOOD
      | │  said  > Cars are slow.
      {note}|
      | 1 point: 0 conceded, 0 disputed, 1 never understood.
      """)
  })
}

// ## Coming and going

test "a reader who comes back is told all that happened" {
  with_server(() => {
    (ann_code, _) = pair_ann_and_bo()
    act_out(first_point_understood)
    close("ann")
    _ = send("bo", "CONCEDE 1")
    tags = send("ann", "RESUME {ann_code}").lines().map(line => copy line.cut(' ').0)
    expect tags.join(" ").contains("PAIRED SIDE COMMON POINT SUMMARY UNDERSTOOD CONCEDED ")
  })
}

test "a reader is told when their partner's last call ends, and when they come back" {
  with_server(() => {
    (ann_code, _) = pair_ann_and_bo()
    expect not send("ann's phone", "RESUME {ann_code}").contains("AWAY ")
    close("ann")
    expect read_checked_news("bo") == ""
    _ = send("ann's phone", "QUIT")
    expect read_checked_news("bo")
      .starts_with("AWAY Your partner has hung up. Wait for them to come back, ")
    _ = send("ann", "RESUME {ann_code}")
    expect read_checked_news("bo").starts_with("BACK ")
  })
}

test "a reader who awaits an approval is told that they can come back for it" {
  with_server(() => {
    _ = pair_ann_and_bo()
    act_out(["ann END", "bo APPROVE 1"])
    close("ann")
    expect read_checked_news("bo")
      .starts_with("AWAY Your partner has hung up. You can hang up too, and RESUME later.\n")
  })
}

test "a reader whose partner declines and hangs up isn't told to wait for them" {
  with_server(() => {
    _ = pair_ann_and_bo()
    act_out(["ann DECLINE"])
    close("ann")
    expect read_checked_news("bo")
      == "AWAY Your partner has hung up.\nNEXT Type START for a new debate, or QUIT.\n"
  })
}

// ## Races and failures

test "while the disk is full, readers can come and go and read, but not speak" {
  with_server(() => {
    (ann_code, _) = pair_ann_and_bo()
    set_disk_fault(:full)
    expect send("ann", "POINT Cars are loud.").starts_with("BYE ")
    expect read_checked_news("bo").starts_with("AWAY ")
    expect send("ann again", "RESUME {ann_code}").contains("NEXT Your turn. ")

    set_disk_fault(:ok)
    expect send("ann again", "POINT Cars are loud.").starts_with("POINT 1 ")
  })
}

test "if a reader makes two points at once from two calls, only one passes" {
  with_server(() => {
    (ann_code, _) = pair_ann_and_bo()
    _ = send("ann's phone", "RESUME {ann_code}")
    _ = simulate(only: [], () => tasks.map(["ann", "ann's phone"], call => send(call, "POINT Hi.")))
    expect read_checked_news("bo").count("Your partner said: Hi.") == 1
  })
}

test "whatever fails, an acceptance that either reader saw is kept, and it decides the rebuttal" {
  with_server(() => {
    (_, bo_code) = pair_ann_and_bo()
    act_out(first_point_understood[..2])
    seen = simulate(() => send("ann", "ACCEPT 1a") + read_checked_news("bo"))

    was_saved = resume("bo again", bo_code).contains("UNDERSTOOD 1 ")
    expect was_saved or not seen.contains("UNDERSTOOD 1 ")
    expect send("bo again", "REBUT 1 No.").contains("POINT 2 ") == was_saved
  })
}

// ## Against a plain model

test "whatever three pairs do, each reader is told what the model says, across crashes" (
  seed: u64,
) {
  set_time_limit(120s)
  with_server(() => {
    var rng = random.new(seed)
    var driver = DebateDriver { codes: open_three_debates() }
    for step in 0..150 {
      number = 1 + rng.below(3)
      match rng.below(50) {
        0 => {
          driver.check_records()
          power_loss()
          start([])
          driver.call_everyone_back()
        }
        1..=2 => driver.call_back(number, Role.all[rng.below(2)])
        else => driver.give_any_order(edit rng, number, "Text {step} of debate {number}.")
      }
    }

    driver.check_records()
  })
}
