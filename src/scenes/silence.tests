// When a quiet caller is warned, and hung up on.
import random
import server/scenarios { close, wait, write_bytes }
import ../models/silence_driver { SilenceDriver, quiet_goodbye, warning }
import ./helpers {
  act_out, is_lost, join, look_up, news_in, pair_ann_and_bo, read_checked_news, read_unchecked,
  resume, send, with_server,
}

with scenarios

// Checks that a reader is told nothing until just before this time, and then just this.
fn check_told_at(time: MonotonicTime, reader: Str, line: Str) {
  wait(time - 30s - Clock.monotonic(), jumps: 5)
  expect read_checked_news(reader) == ""
  wait(1m)
  news = read_checked_news(reader)
  expect news_in(news) == [line] and news.contains("\nNEXT ") == (line == warning)
}

test "a quiet caller gets ten minutes, and a reader who has joined gets an hour" {
  with_server(() => {
    _ = send("caller", "START")
    _ = join("ann", "YES NO SKIP")
    wait(11m)
    expect read_checked_news("caller").starts_with("BYE ") and read_checked_news("ann") == ""
    wait(50m)
    expect news_in(read_checked_news("ann")) == [warning, quiet_goodbye]
  })
}

test "at any stage, and anywhere in a line, a call ends only after its full time with no input" {
  set_time_limit(120s)
  with_server(() => {
    stage = each("answering", "waiting", "debating")
    match stage {
      "answering" => _ = send("ann", "START")
      "waiting" => _ = join("ann", "YES NO SKIP")
      else => {
        _ = pair_ann_and_bo()
        close("bo")
      }
    }

    limit = if stage == "answering" { 10m } else { 1h }
    keys = each("\n", "x", "x".repeat(5_000))
    for _ in 0..2 {
      expect not write_bytes("ann", keys, 1s).is_closed()
      wait(limit - 1m, jumps: 5)
      expect news_in(read_checked_news("ann")) == if stage == "answering" { [] } else { [warning] }
    }

    wait(2m, jumps: 5)
    expect read_checked_news("ann").starts_with("BYE ")
  })
}

test "a reader whose terminal sends each key can stop to think partway through a point" {
  with_server(() => {
    _ = pair_ann_and_bo()
    _ = write_bytes("ann", "POINT Cars are", 1s)
    wait(11m)
    expect send("ann", " loud.").starts_with("POINT 1 You said: Cars are loud.\n")
  })
}

test "a reader who stays on the line is warned before each hang-up, and Enter keeps their place" {
  with_server(() => {
    code = join("bo", "NO NO YES")
    began = Clock.monotonic()
    check_told_at(began + 50m, "bo", warning)
    wait(began + 55m - Clock.monotonic())
    expect send("bo", "") == ""
    wait(15m, jumps: 5)
    expect look_up(code) == ["WAITING 3/3"]
    check_told_at(began + 105m, "bo", warning)
    check_told_at(began + 115m, "bo", quiet_goodbye)
    expect is_lost(code)
  })
}

test "a reader's hour starts again when they're paired, and when their partner moves" {
  with_server(() => {
    bo_code = join("bo", "NO NO YES")
    began = Clock.monotonic()
    check_told_at(began + 50m, "bo", warning)
    wait(began + 59m - Clock.monotonic())
    _ = join("ann", "YES NO SKIP")
    wait(began + 100m - Clock.monotonic(), jumps: 10)
    expect read_checked_news("bo").starts_with("PAIRED ")
    act_out(["ann POINT Cars are slow."])
    wait(20m, jumps: 5)
    expect send("ann", "") == "" and read_checked_news("bo") == ""
    check_told_at(began + 150m, "bo", warning)
    check_told_at(began + 160m, "bo", quiet_goodbye)
    expect resume("bo again", bo_code).contains("\nPOINT 1 ")
  })
}

test "whatever a reader types or is told, they get their whole hour, and one warning" (seed: u64) {
  set_time_limit(120s)
  with_server(() => {
    var rng = random.new(seed), driver = SilenceDriver {}
    ann_code = join("ann", "NO NO YES")
    for _ in 0..12 {
      // A step takes only seconds, so the model can count in minutes.
      minutes = [1, 9, 25, 49, 50, 59][rng.below(6)]
      wait(1m * minutes, jumps: 3)
      expect news_in(read_checked_news("ann")) == driver.wait(minutes)
      if driver.minutes >= 60 { break }
      driver.take_any_step(edit rng)
      wait(1s)
      expect not read_unchecked("ann").contains("QUIET ")
    }

    expect is_lost(ann_code) == (driver.minutes >= 60 and driver.bo_code is none)
  })
}

test "each of a reader's calls has its own hour" {
  with_server(() => {
    (ann_code, _) = pair_ann_and_bo()
    _ = resume("phone", ann_code)
    began = Clock.monotonic()
    wait(30m, jumps: 5)
    _ = (send("ann", "POINT Cars are slow."), read_checked_news("phone"), read_checked_news("bo"))
    check_told_at(began + 50m, "phone", warning)
    check_told_at(began + 60m, "phone", quiet_goodbye)
    expect read_checked_news("ann") == "" and read_checked_news("bo") == ""
  })
}

test "a reader who has left the line is back to ten minutes, with no warning" {
  with_server(() => {
    _ = (join("ann", "YES NO SKIP"), wait(45m, jumps: 5), send("ann", "LEAVE"))
    check_told_at(Clock.monotonic() + 10m, "ann", quiet_goodbye)
  })
}
