// Coming back to a place in line, and leaving it. holds.tests has the places that are held.
import random
import tasks
import server/scenarios { close, power_loss, set_disk_fault, start, wait, write_file }
import ../models/line_driver { LineDriver }
import ../models/line_model { LineModel }
import ./helpers {
  five_questions, is_lost, join, news_in, pair_ann_and_bo, read_checked_news, read_unchecked,
  restart_with_option, send, send_and_await, usual_options, with_five_questions, with_server,
}

with scenarios

// Returns four or five questions in any order, of which one may be reworded.
fn any_questions(edit rng: random.Rng) -> List<Text> {
  var questions = copy five_questions
  rng.shuffle(edit questions)
  if rng.below(2) == 0 { questions[0] = questions[0].lower_ascii() }
  if rng.below(2) == 0 { _ = questions.pop() }
  questions
}

// ## Coming back

test "a place lasts until its reader's last call ends" {
  with_server(() => {
    code = join("ann", "YES NO SKIP")
    expect news_in(send("ann's phone", "RESUME {code}")) == ["WAITING 2/3"]
    expect send("ann's phone", "RESUME {code}").starts_with("ERR not_now ")
    close("ann")
    expect news_in(send("ann's tablet", "RESUME {code}")) == ["WAITING 2/3"]
    close("ann's phone")
    close("ann's tablet")
    wait(1s)
    expect send("ann", "RESUME {code}").contains("\nERR bad_code ")
  })
}

test "each of a reader's calls is told of their pairing, and only the first was a vote or a join" {
  with_server(() => {
    restart_with_option("--joins-per-hour", 2)
    code = join("ann", "YES NO SKIP")
    for call in ["phone", "tablet"] { _ = send(call, "RESUME {code}") }

    close("ann")
    _ = join("bo", "NO NO YES")
    wait(10s)
    for call in ["phone", "tablet"] {
      expect read_checked_news(call)
        .contains("\nCOMMON Close zoos? Both say no, like 2 of 2 readers.\nNEXT ")
    }
  })
}

test "a RESUME that races with the last hang-up either keeps the place or is refused" {
  with_server(() => {
    code = join("ann", "YES NO SKIP")
    _ = read_unchecked("phone")
    (_, reply) =
      simulate(only: [], () => tasks.all(() => close("ann"), () => send("phone", "RESUME {code}")))

    _ = join("bo", "NO NO YES")
    wait(10s)
    is_paired = read_checked_news("bo").starts_with("PAIRED ")
    expect reply.starts_with(if is_paired { "WAITING 2/3\n" } else { "ERR bad_code " })
  })
}

// ## Leaving

test "each of a reader's calls is told that they left, and may start again" {
  with_server(() => {
    code = join("ann", "YES NO SKIP")
    _ = send("phone", "RESUME {code}")
    for reply in [send("phone", "LEAVE"), read_checked_news("ann")] {
      expect reply.starts_with("LEFT\nNEXT Type START")
    }

    _ = join("bo", "NO NO YES")
    wait(10s)
    expect read_checked_news("bo") == ""
    expect send("tablet", "RESUME {code}").contains("\nERR bad_code ")

    _ = join(each("ann", "phone"), "YES NO SKIP")
    wait(10s)
    expect read_checked_news("bo")
      .contains("\nCOMMON Close zoos? Both say no, like 3 of 3 readers.\n")
  })
}

test "only a reader who is in line can leave it, or hold a place" {
  with_server(() => {
    _ = pair_ann_and_bo()
    _ = send("answering", "START")
    _ = (join("gone", "YES YES YES"), send("gone", "LEAVE"), read_unchecked("stranger"))
    for caller in ["stranger", "answering", "gone", "ann"] {
      for line in ["LEAVE", "LATER"] { expect send(caller, line).starts_with("ERR not_now ") }
    }
  })
}

// ## Hanging up while the disk fails

test "a reader with no hold who hangs up while the disk is failing isn't paired later" {
  with_server(() => {
    _ = pair_ann_and_bo()
    code = join("cy", "YES YES YES")
    set_disk_fault(each(:full, :slow(1m), :error))
    _ = simulate(
      only: [],
      () => tasks.all(() => send("ann", "POINT Cars are loud."), () => close("cy")),
    )

    wait(30s)
    set_disk_fault(:ok)
    wait(2m)
    _ = join("di", "NO YES YES")
    wait(10s)
    expect read_checked_news("di") == "" and is_lost(code)
  })
}

test "a hang-up that the store refused is noted before anyone is paired, however soon that is" {
  with_server(() => {
    _ = pair_ann_and_bo()
    _ = (join("cy", "YES YES YES"), join("di", "NO YES YES"))
    set_disk_fault(:error)
    expect send("ann", "POINT Cars are loud.").starts_with("BYE ")
    close("cy")
    wait(1s * each(1..=12))
    set_disk_fault(:ok)
    wait(1m)
    expect read_checked_news("di") == "" and read_checked_news("bo").starts_with("AWAY ")
  })
}

test "whatever fails as a reader with no hold hangs up, they lose their place" {
  with_server(() => {
    _ = pair_ann_and_bo()
    code = join("cy", "YES YES YES")
    _ = simulate(() => tasks.all(() => send("ann", "POINT Cars are loud."), () => close("cy")))
    wait(1m)
    expect send_and_await("cy again", "RESUME {code}", "WAITING").contains("\nERR bad_code ")
  })
}

// ## Against a plain model

test "whatever readers in line do, they're told and paired as the model says" (seed: u64) {
  set_time_limit(120s)
  with_five_questions(() => {
    var rng = random.new(seed)
    holds_per_day = 2 + rng.below(8)
    var driver = LineDriver { model: LineModel(Clock.now(), holds_per_day, five_questions) }
    for life in 0..4 {
      questions = if rng.below(2) == 0 {
        any_questions(edit rng)
      } else {
        copy driver.model.questions
      }

      power_loss()
      for call in driver.calls.keys() { driver.hang_up(call) }

      write_file("questions.txt", questions.join("\n"))
      start(usual_options + ["--round-seconds", "30", "--holds-per-day", "{holds_per_day}"])
      driver.model.restart(questions)

      began = Clock.monotonic()
      for round in 1..=4 {
        for step in 0..6 { driver.take_any_step(edit rng, "call {life}.{round}.{step}") }

        wait(began + 30s * round + 1s - Clock.monotonic())
        driver.check_round()
      }
    }

    for reader in 0..driver.codes.size { driver.come_back(reader, "last call {reader}") }
  })
}
