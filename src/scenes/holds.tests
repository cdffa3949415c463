// Holding a place with LATER. allowances.tests has the limit on each address's holds.
import tasks
import server/scenarios {
  close, count_files_containing, count_writes_containing, day, kill, move_clock, power_loss,
  send_sigterm, set_disk_fault, start, stored_rows, wait,
}
import ../lobby
import ./helpers {
  ann_answers, bo_answers, cy_answers, di_answers, five_questions, hold, is_lost, join,
  last_line_with, look_up, news_in, read_checked_news, read_unchecked, restart_with_questions,
  resume, send, send_and_await, usual_options, with_five_questions, with_server,
}

with scenarios

const paired_on_cars = "PAIRED Should cars be banned from the city centre?"

// ## Holding a place

test "the greeting and the prompts tell of LATER and LEAVE, and LATER leaves the call open" {
  with_five_questions(() => {
    expect read_unchecked("ann").contains("LATER saves your answers")
    lines = send("ann", "START\nYES\nYES\nYES\nYES\nYES").lines().last_items(2).map(it => copy it)
    expect lines[0].starts_with("CODE ") and lines[0].contains("LATER")
    expect lines[1].contains("LATER") and lines[1].contains("LEAVE")
    expect send("ann", "later") == """
      HELD 2027-01-16
      NEXT Wait, or hang up and RESUME later. Type LATER to renew your hold, or LEAVE.

      """
    expect send("ann", "START").starts_with("ERR not_now ")
  })
}

test "a restart keeps the places that are held, and no others, whose answers are never saved" {
  with_five_questions(() => {
    (ann_code, di_code) = (join("ann", ann_answers), join("di", di_answers))
    _ = send("ann", "LATER")
    match each("kill", "power", "stop") {
      "kill" => kill()
      "power" => power_loss()
      else => send_sigterm()
    }

    start([])
    expect look_up(ann_code) == ["WAITING 5/5", "HELD 2027-01-16"]
    expect is_lost(di_code)
    expect count_writes_containing(lobby.key_of(di_code)) == 0
    expect count_writes_containing(ann_code) == 0
  })
}

test "LATER renews a hold and RESUME doesn't, and LEAVE ends it for good" {
  with_five_questions(() => {
    (ann_code, di_code) = (hold("ann", ann_answers), hold("di", di_answers))
    move_clock(day * 6)
    expect look_up(ann_code) == ["WAITING 5/5", "HELD 2027-01-16"]
    _ = send("di", "RESUME {di_code}")
    expect news_in(send("di", "LATER")) == ["HELD 2027-01-22"]
    close("di")

    move_clock(day * 2)
    expect is_lost(ann_code)
    for call in ["di", "phone"] {
      expect news_in(send(call, "RESUME {di_code}")) == ["WAITING 5/5", "HELD 2027-01-22"]
    }

    expect news_in(send("di", "LEAVE")) == ["LEFT"]
      and news_in(read_checked_news("phone")) == ["LEFT"]
    power_loss()
    start([])
    expect is_lost(di_code)
  })
}

test "a reader whose hold runs out during a call keeps their place until they hang up" {
  with_five_questions(() => {
    code = join("ann", ann_answers)
    _ = send("ann", "LATER")
    move_clock(day * 7)
    wait(each(0s, 5s))
    expect look_up(code) == ["WAITING 5/5"]

    is_held_again = each(false, true)
    if is_held_again { expect news_in(send("ann", "LATER")) == ["HELD 2027-01-23"] }
    close("ann")
    wait(1s)
    expect is_lost(code) == not is_held_again
  })
}

test "a reader left with under two answers is advised to start again, but loses nothing" {
  with_five_questions(() => {
    code = hold("ann", "YES NO SKIP SKIP YES")
    restart_with_questions([five_questions[1], five_questions[2], "Ban cars?"].join("\n"))
    reply = send("ann", "RESUME {code}")
    expect news_in(reply) == ["WAITING 1/3", "HELD 2027-01-16"]
    expect reply.ends_with(" Type LEAVE, and then START again.\n")
    expect send("ann", "LATER").starts_with("HELD ")

    restart_with_questions(five_questions.join("\n"))
    expect look_up(code)[0] == "WAITING 3/5"
  })
}

test "however a held place ends, its sheet is gone from the files within a day" {
  set_time_limit(120s)
  with_five_questions(() => {
    _ = (join("ann", ann_answers), send("ann", "LATER"))

    // The ticket is saved in the sheet's row, and nowhere else.
    ticket =
      copy (stored_rows("holds")[0].value.cut_text(`"ticket":"`).1 else panic("it has one"))[..32]
    expect count_files_containing(ticket) > 0
    match each("left", "paired", "ran out") {
      "left" => _ = send("ann", "LEAVE")
      "paired" => _ = join("bo", bo_answers)
      else => {
        close("ann")
        move_clock(day * 7)
      }
    }

    wait(10s)
    expect stored_rows("holds").is_empty() and stored_rows("tallies").size == 5
    restarts = each(1, 24)
    for _ in 0..restarts {
      kill()
      start([])
      wait(day / restarts, jumps: 24 / restarts)
    }

    expect count_files_containing(ticket) == 0
  })
}

test "1,000 places may be held, and a renewal keeps its turn" {
  set_time_limit(120s)
  with_five_questions(() => {
    options = usual_options + ["--joins-per-hour", "2000", "--holds-per-day", "2000"]
    start(options)
    codes = List.filled_by(1_000, _ => hold("di", di_answers))
    _ = join("next", di_answers)
    reply = send("next", "LATER")
    expect reply.starts_with("ERR holds_full ") and reply.contains("\nNEXT Stay on the line ")
    _ = send("first", "RESUME {codes[0]}")
    expect send("first", "LATER").starts_with("HELD ")

    kill()
    start(options)
    _ = join("newcomer", "NO! YES YES YES YES")
    expect send("newcomer", "LATER").starts_with("ERR holds_full ")
    wait(10s)
    _ = send("second", "RESUME {codes[1]}")
    expect news_in(send("second", "LEAVE")) == ["LEFT"]
    expect send("newcomer", "LATER").starts_with("HELD ")
    wait(10s)
    expect read_checked_news("newcomer").starts_with(paired_on_cars)
    expect look_up(codes[0])[0] == paired_on_cars
  })
}

// ## Pairing readers who are away

test "a reader who is away is paired once a close match holds, who can leave an opening point" {
  with_five_questions(() => {
    ann_code = join("ann", ann_answers)
    expect news_in(send("ann", "LATER")) == ["HELD 2027-01-16"]
    kill()
    start([])
    expect look_up(ann_code) == ["WAITING 5/5", "HELD 2027-01-16"]

    _ = join("bo", bo_answers)
    wait(30s)
    expect read_checked_news("bo") == ""
    _ = send("bo", "LATER")
    wait(10s)
    reply = read_checked_news("bo")
    expect news_in(reply)
      == [paired_on_cars, "SIDE No. You said no, and your partner said a strong yes."]
        + five_questions[1..].map(it => "COMMON {it} Both say yes, like 2 of 2 readers.")
    expect last_line_with(reply, "AWAY").ends_with(" You can hang up too, and RESUME later.")
    expect send("bo", "POINT Shops need drivers.").starts_with("POINT 1 You said: ")

    kill()
    start([])
    replay = send("ann again", "RESUME {ann_code}")
    expect news_in(replay)[0] == paired_on_cars
    expect news_in(replay)[6..] == ["POINT 1 Your partner said: Shops need drivers."]
    expect last_line_with(replay, "NEXT").starts_with("NEXT Type SAYBACK and point 1 ")
    for line in ["LATER", "LEAVE"] { expect send("ann again", line).starts_with("ERR not_now ") }
  })
}

test "readers who are connected are paired first, even if one has a closer match who is away" {
  with_five_questions(() => {
    ann_code = hold("ann", ann_answers)
    _ = (join("bo", bo_answers), send("bo", "LATER"), join("di", di_answers))
    wait(10s)
    expect read_checked_news("bo").contains("\nSIDE No. You said no, and your partner said yes.\n")
    expect read_checked_news("di").contains("\nNEXT Your turn. ")
    expect look_up(ann_code)[0] == "WAITING 5/5"
  })
}

test "a mild difference isn't a close match, and Yes goes first if both are away" {
  with_five_questions(() => {
    (di_code, _, bo_code) =
      (hold("di", di_answers), hold("ann", ann_answers), hold("bo", bo_answers))
    wait(10s)
    expect send("bo", "RESUME {bo_code}").contains(", and your partner said a strong yes.\n")
    expect send("bo", "POINT Me first.").starts_with("ERR not_your_turn ")
    expect look_up(di_code)[0] == "WAITING 5/5"
  })
}

test "readers who aren't close are paired once both have been in line for 24 hours" {
  with_five_questions(() => {
    ann_code = hold("ann", ann_answers)
    move_clock(6h)
    cy_code = hold("cy", cy_answers)
    move_clock(23h)
    wait(10s)
    for code in [ann_code, cy_code] { expect look_up(code)[0] == "WAITING 5/5" }

    kill()
    start([])
    _ = send("cy", "RESUME {cy_code}")
    expect news_in(send("cy", "LATER")) == ["HELD 2027-01-17"]
    close("cy")
    move_clock(59m)
    wait(30s)
    expect look_up(ann_code)[0] == "WAITING 5/5"

    wait(30s)
    expect look_up(ann_code)
      == [paired_on_cars, "SIDE Yes. You said a strong yes, and your partner said no."]
        + five_questions[3..].map(it => "COMMON {it} Both say yes, like 2 of 2 readers.")
  })
}

test "held answers follow their questions when those are reordered, but not one that's reworded" {
  with_five_questions(() => {
    code = hold("first", "YES! YES NO YES NO")
    var questions = five_questions.reversed()
    questions[2] = "Should homework be abolished?"
    restart_with_questions(questions.join("\n"))
    expect look_up(code)[0] == "WAITING 4/5"

    _ = hold("second", "NO YES NO YES NO")
    wait(10s)
    expect look_up(code) == [
      paired_on_cars,
      "SIDE Yes. You said a strong yes, and your partner said no.",
      "COMMON Should zoos be closed? Both say no, like 2 of 2 readers.",
      "COMMON Should we build new nuclear power stations? Both say yes, like 2 of 2 readers.",
      "COMMON Should voting be compulsory? Both say yes, like 2 of 2 readers.",
    ]
  })
}

// ## Races and failures

test "whatever fails, a hold that was confirmed is kept" {
  with_server(() => {
    code = join("ann", "YES NO SKIP")
    reply = simulate(() => send("ann", "LATER"))
    power_loss()
    start([])

    replay = send_and_await("ann again", "RESUME {code}", "WAITING")
    was_saved = replay.contains("\nWAITING 2/3\nHELD 2027-03-08\n")
    expect was_saved or (replay.contains("\nERR bad_code ") and not reply.contains("HELD "))
  })
}

test "whatever fails, a reader who was told that they left is never paired" {
  with_server(() => {
    code = join("ann", "YES! NO NO")
    _ = (send("ann", "LATER"), send("phone", "RESUME {code}"))
    seen = simulate(() => send("ann", "LEAVE") + read_checked_news("phone"))
    power_loss()
    start([])

    _ = hold("bo", "NO NO NO")
    wait(10s)
    replay = resume("ann again", code)
    was_saved = replay.contains("\nERR bad_code ")
    expect was_saved or (replay.contains("\nPAIRED ") and not seen.contains("LEFT\n"))
  })
}

test "whatever fails in a round, two held readers end up in one debate" {
  with_server(() => {
    codes = [hold("ann", "YES! NO NO"), hold("bo", "NO NO NO")]
    simulate(() => wait(10s))
    power_loss()
    start([])
    wait(10s)

    expect resume("ann", codes[0]).contains("\nSIDE Yes. ")
    expect resume("bo", codes[1]).contains("\nSIDE No. ")
    expect stored_rows("rooms").size == 1 and stored_rows("holds").is_empty()
  })
}

test "a LEAVE that races with a round either ends the place or is refused" {
  with_server(() => {
    bo_code = hold("bo", "NO NO NO")
    _ = (join("ann", "YES! NO NO"), send("ann", "LATER"))

    // The round comes before the LEAVE, while one of them is being saved, or afterward.
    set_disk_fault(:slow(3s), optional: true)
    wait(1s * each(0..16))
    var reply = send("ann", "LEAVE")
    wait(20s)
    reply.add(read_unchecked("ann"))
    set_disk_fault(:ok)

    is_paired = look_up(bo_code)[0].starts_with("PAIRED ")
    expect reply.contains("LEFT\n") == not is_paired
    expect reply.contains("PAIRED ") == is_paired and reply.contains("ERR not_now ") == is_paired
  })
}

test "a LATER and a LEAVE from two calls at once leave no hold" {
  with_server(() => {
    code = join("ann", "YES NO SKIP")
    _ = send("phone", "RESUME {code}")
    (first, second) =
      simulate(only: [], () => tasks.all(() => send("ann", "LATER"), () => send("phone", "LEAVE")))

    expect (first + read_checked_news("ann")).count("LEFT\n") == 1 and second.count("LEFT\n") == 1
    expect is_lost(code) and stored_rows("holds").is_empty()
  })
}

test "while the disk is full, a held reader can come back, and a hold still runs out" {
  with_server(() => {
    code = hold("ann", "YES NO SKIP")
    set_disk_fault(:full)
    expect look_up(code) == ["WAITING 2/3", "HELD 2027-03-08"]
    move_clock(day * 7)
    wait(5s)
    expect is_lost(code)
  })
}
