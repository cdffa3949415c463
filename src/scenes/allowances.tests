// How many texts and holds one address may have taken in a day.
import random
import tasks
import server/scenarios { close, count_writes_containing, day, move_clock, set_disk_fault, wait }
import ../models/debate_driver { DebateDriver }
import ../models/debate_model { Quota, Role }
import ./helpers {
  act_out, ann_answers, di_answers, first_point_understood, hold, is_lost, join, look_up, news_in,
  open_three_debates, pair_ann_and_bo, read_checked_news, restart_with_option, resume, send,
  with_five_questions, with_server,
}

with scenarios

// Makes a point that takes three summaries and two clarifications, which is six texts.
fn labor_point(number: Int) {
  (author, listener) = if number % 2 == 1 { ("ann", "bo") } else { ("bo", "ann") }
  act_out(["{author} POINT It's this."])
  for _ in 0..2 {
    act_out(["{listener} SAYBACK Is it that?", "{author} CLARIFY Not quite."])
  }

  act_out(["{listener} SAYBACK Is it this?", "{author} ACCEPT {number}c"])
}

// With an allowance of three, Ann and Bo use it up, and Bo is refused. Returns their codes.
fn run_out_of_texts() -> (Text, Text) {
  restart_with_option("--texts-per-day", 3)
  codes = pair_ann_and_bo()
  act_out(["ann POINT Cars are loud.", "bo SAYBACK You hate drivers.", "ann CLARIFY The noise."])
  expect send("bo", "SAYBACK You dislike the noise.") == """
    ERR too_many_texts Your address has sent a day's texts. Please come back later with RESUME.
    NEXT Type SAYBACK and point 1 in your own words, as its author would put it.

    """
  expect read_checked_news("ann") == ""
  codes
}

// ## Texts

test "one address has 1,000 texts taken in a day, however many debates it spreads them over" {
  set_time_limit(120s)
  with_server(() => {
    _ = pair_ann_and_bo()
    for number in 1..=100 { labor_point(number) }

    act_out(["ann END", "ann APPROVE 1", "bo APPROVE 1"])
    expect send("editor", "READ 1").contains("\n| 100 points: ")

    _ = pair_ann_and_bo()
    for number in 1..=66 { labor_point(number) }

    act_out(["ann POINT 997.", "bo SAYBACK 998.", "ann CLARIFY 999.", "bo SAYBACK 1,000."])
    expect send("ann", "CLARIFY 1,001.").starts_with("ERR too_many_texts ")
  })
}

test "a pair that has run out of texts can still end, publish and read its debate" {
  with_server(() => {
    _ = run_out_of_texts()
    act_out(["bo END", "ann APPROVE 1", "bo APPROVE 1"])
    expect send("bo", "READ 1").contains("| 1 point: 0 conceded, 0 disputed, 1 never understood.\n")
    expect count_writes_containing("You dislike the noise.") == 0
  })
}

test "a refused command costs no text, and nor do accepting and conceding" {
  with_server(() => {
    restart_with_option("--texts-per-day", 2)
    _ = pair_ann_and_bo()
    expect send("bo", "POINT Me first.").starts_with("ERR not_your_turn ")
    expect send("ann", "POINT").starts_with("ERR bad_text ")
    act_out(first_point_understood)
    expect send("bo", "REBUT 1 Not so.").starts_with("ERR too_many_texts ")
    act_out(["bo CONCEDE 1"])
  })
}

// Every caller in a scene has the same address, so state.tests and test/run.py try another.
test "calling again doesn't bring an allowance back, but 24 hours do, and no try was used up" {
  with_server(() => {
    (ann_code, bo_code) = run_out_of_texts()
    for time in [0s, 24h - 1m] {
      close("bo")
      wait(time, jumps: 5)
      _ = resume("bo", bo_code)
      expect send("bo", "SAYBACK You dislike the noise.").starts_with("ERR too_many_texts ")
    }

    wait(1m)
    _ = resume("ann again", ann_code)
    act_out(["bo SAYBACK You dislike the noise."])
    expect read_checked_news("ann again").starts_with("SUMMARY 1b ")
    expect send("ann again", "CLARIFY And the smell.").starts_with("CLARIFIED 1 ")
    expect send("bo", "SAYBACK The noise and the smell.").contains("SUMMARY 1c You ")
    expect send("ann again", "CLARIFY And the danger.").contains("ERR too_many_texts ")
  })
}

test "a text that couldn't be saved costs nothing" {
  with_server(() => {
    restart_with_option("--texts-per-day", 1)
    (ann_code, _) = pair_ann_and_bo()
    set_disk_fault(:full)
    expect send("ann", "POINT Cars are loud.").starts_with("BYE ")
    set_disk_fault(:ok)
    _ = resume("ann again", ann_code)
    expect send("ann again", "POINT Cars are loud.").starts_with("POINT 1 ")
  })
}

test "of three texts that one address sends at once, with two left, exactly two are taken" {
  with_server(() => {
    restart_with_option("--texts-per-day", 2)
    _ = open_three_debates()
    replies =
      simulate(only: [], () => tasks.map([1, 2, 3], number => send("yes-{number}", "POINT Hi.")))

    expect replies.count(reply => reply.starts_with("POINT 1 ")) == 2
    expect replies.count(reply => reply.starts_with("ERR too_many_texts ")) == 1
  })
}

test "whatever one address sends, over any calls and days, just its allowance of texts is taken" (
  seed: u64,
) {
  set_time_limit(120s)
  with_server(() => {
    var rng = random.new(seed)
    quota = Quota { texts_per_day: 1 + rng.below(12) }
    restart_with_option("--texts-per-day", quota.texts_per_day)
    var driver = DebateDriver { codes: open_three_debates(), quota }
    for step in 0..80 {
      number = 1 + rng.below(3)
      match rng.below(20) {
        0..=1 => {
          // These never add up to nearly a day, so the model can ignore how long commands take.
          time = 5h * (1 + rng.below(5))
          wait(time, jumps: 2)
          driver.quota.wait(time)
          driver.call_everyone_back()
        }
        2 => driver.call_back(number, Role.all[rng.below(2)])
        else => driver.give_any_order(edit rng, number, "Text {step}.")
      }
    }

    driver.check_records()
  })
}

// ## Holds

test "an address that has used up its LATERs is refused, and no place or hold is changed" {
  with_five_questions(() => {
    restart_with_option("--holds-per-day", 2)
    expect send("ann", "LATER").contains("\nERR not_now ")
    ann_code = join("ann", ann_answers)
    for _ in 0..2 { expect news_in(send("ann", "LATER")) == ["HELD 2027-01-16"] }

    move_clock(20h)
    expect send("ann", "LATER").starts_with("ERR too_many_holds ")
    close("ann")
    expect look_up(ann_code) == ["WAITING 5/5", "HELD 2027-01-16"]

    di_code = join("di", di_answers)
    expect send("di", "LATER").starts_with("ERR too_many_holds ")
    _ = send("phone", "RESUME {di_code}")
    close("di")
    expect look_up(di_code) == ["WAITING 5/5"]
    close("phone")
    wait(1s)
    expect is_lost(di_code)
  })
}

test "an address has 20 LATERs a day, and one that couldn't be saved costs nothing" {
  with_five_questions(() => {
    code = hold("ann", ann_answers)
    _ = send("ann", "RESUME {code}")
    set_disk_fault(:full)
    expect send("ann", "LATER").starts_with("BYE ")
    set_disk_fault(:ok)
    _ = send("phone", "RESUME {code}")
    for _ in 1..20 { expect send("phone", "LATER").starts_with("HELD ") }

    expect send("phone", "LATER").starts_with("ERR too_many_holds ")
    move_clock(day)
    expect send("phone", "LATER").starts_with("HELD 2027-01-17\n")
  })
}

test "of three LATERs that one address sends at once, with two left, exactly two are taken" {
  with_five_questions(() => {
    restart_with_option("--holds-per-day", 2)
    readers = ["ann", "bo", "cy"]
    for reader in readers { _ = join(reader, di_answers) }

    replies = simulate(only: [], () => tasks.map(readers, reader => send(reader, "LATER")))
    expect replies.count(reply => reply.starts_with("HELD ")) == 2
    expect replies.count(reply => reply.starts_with("ERR too_many_holds ")) == 1
  })
}
