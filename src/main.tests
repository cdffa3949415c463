// These tests run the real main on a simulated network, disk and clock.
import random
import server/scenarios { checkpoint, close, send_sigterm, wait, write_bytes }
import ./protocol
import ./scenes/helpers {
  act_out, is_lost, join, look_up, news_in, pair_ann_and_bo, read_checked_news, read_unchecked,
  resume, send, with_new_pair, with_server,
}

with scenarios

// ## Connections

test "a mistake is forgiven, unless it's the first line" {
  with_server(() => {
    _ = send("ann", "START")
    expect send("ann", "maybe")
      .starts_with("ERR unknown That isn't a command. HELP lists them.\nASK 1/3 ")
    expect send("ann", "x".repeat(10_000)).starts_with("ERR too_long ")
    expect send("ann", "YES").starts_with("ASK 2/3 ")

    reply = write_bytes("stranger", "EHLO mail\nSTART\n", 1s)
    expect reply.is_closed() and not reply.contains("ASK")
  })
}

test "a line that isn't UTF-8 isn't a command" {
  with_new_pair(() => {
    line = concat(["POINT caf", [u8(0xe9)], "\n"])
    reply = write_bytes("ann", line, 1s).bytes().utf8_lossy()
    expect reply.starts_with("ERR unknown ") and reply.contains("\nNEXT Your turn. ")
    expect read_checked_news("bo") == ""

    _ = read_unchecked("stranger")
    first_reply = write_bytes("stranger", line, 1s)
    lines = news_in(first_reply.bytes().utf8_lossy())
    expect lines.size == 2 and lines[0].starts_with("ERR unknown ") and lines[1].starts_with("BYE ")
    expect first_reply.is_closed()
  })
}

test "a caller who is cut off after a refusal is told to call again, and what to type first" {
  with_server(() => {
    _ = read_unchecked("caller")
    reply = write_bytes("caller", "{each("hello", "READ", "RESUME 12ab")}\nSTART\n", 1s)
    lines = reply.bytes().utf8_lossy().lines().map(line => copy line)
    expect reply.is_closed() and lines.map(line => copy line.cut(' ').0) == ["ERR", "BYE"]
    expect lines[1].contains("call again") and lines[1].contains("START")
  })
}

// Returns a command's name or some other word, and then an argument that may or may not suit it.
fn any_line(edit rng: random.Rng) -> Text {
  names = protocol.help.lines().map(line => copy line.words().list()[1]) + ["YES", "hello"]
  arguments: List<Text> = ["", "", "1", "1a", "1 Not so.", "\u{1b}", "x".repeat(5_000)]
  "{names[rng.below(names.size)]} {arguments[rng.below(arguments.size)]}"
}

test "whatever a caller types, the reply ends by saying what to do next, or else goodbye" (
  seed: u64,
) {
  set_time_limit(120s)
  with_server(() => {
    var rng = random.new(seed)
    _ = pair_ann_and_bo()
    for _ in 0..40 {
      caller = ["ann", "stranger"][rng.below(2)]
      _ = read_unchecked(caller)
      reply = write_bytes(caller, "{any_line(edit rng)}\n", 1s)
      last = copy (reply.bytes().utf8_lossy().lines().last() else panic("there's a reply"))
      expect not reply.bytes().utf8_lossy().lines().has("")
      expect last.starts_with(if reply.is_closed() { "BYE " } else { "NEXT " })
      if reply.is_closed() and reply.contains("ERR ") {
        expect last.contains("call again") and last.contains("START")
      }

      if reply.is_closed() or (caller == "stranger" and rng.below(2) == 0) { close(caller) }
    }
  })
}

test "a blank line is ignored, and HELP lists only real commands" {
  with_server(() => {
    expect send("ann", "").starts_with("HELLO ")
    help =
      send("ann", "help").lines().filter_map(line => line.strip_prefix("HELP ").map(it => copy it))
    expect help.size == 20
    for line in help { _ = protocol.parse(line.cut_text("  ").0) }
  })
}

test "a quiet caller gets ten minutes, and a reader who has joined gets an hour" {
  with_server(() => {
    _ = send("caller", "START")
    _ = join("ann", "YES NO SKIP")
    wait(11m)
    expect read_checked_news("caller").starts_with("BYE ") and read_checked_news("ann") == ""
    wait(50m)
    expect news_in(read_checked_news("ann")) == [warning, quiet_goodbye]
  })
}

test "at any stage, and anywhere in a line, a call ends only after its full time with no input" {
  set_time_limit(120s)
  with_server(() => {
    stage = each("answering", "waiting", "debating")
    match stage {
      "answering" => _ = send("ann", "START")
      "waiting" => _ = join("ann", "YES NO SKIP")
      else => {
        _ = pair_ann_and_bo()
        close("bo")
      }
    }

    limit = if stage == "answering" { 10m } else { 1h }
    keys = each("\n", "x", "x".repeat(5_000))
    for _ in 0..2 {
      expect not write_bytes("ann", keys, 1s).is_closed()
      wait(limit - 1m, jumps: 5)
      expect news_in(read_checked_news("ann")) == if stage == "answering" { [] } else { [warning] }
    }

    wait(2m, jumps: 5)
    expect read_checked_news("ann").starts_with("BYE ")
  })
}

test "a reader whose terminal sends each key can stop to think partway through a point" {
  with_server(() => {
    _ = pair_ann_and_bo()
    _ = write_bytes("ann", "POINT Cars are", 1s)
    wait(11m)
    expect send("ann", " loud.").starts_with("POINT 1 You said: Cars are loud.\n")
  })
}

test "a shutdown says goodbye, and doesn't wait for an idle reader" {
  with_server(() => {
    _ = send("ann", "START")
    since = checkpoint()
    send_sigterm()
    expect since.exit_codes() == [0]
    expect checkpoint().at - since.at < 1000
    expect read_checked_news("ann").starts_with("BYE ")
  })
}

// ## Quiet readers

const warning = "QUIET Press Enter within 10 minutes, or the relay will hang up."
const quiet_goodbye = "BYE You have been quiet for a long time."

// Checks that a reader is told nothing until just before this time, and then just this.
fn check_told_at(time: MonotonicTime, reader: Str, line: Str) {
  wait(time - 30s - Clock.monotonic(), jumps: 5)
  expect read_checked_news(reader) == ""
  wait(1m)
  news = read_checked_news(reader)
  expect news_in(news) == [line] and news.contains("\nNEXT ") == (line == warning)
}

test "a reader who stays on the line is warned before each hang-up, and Enter keeps their place" {
  with_server(() => {
    code = join("bo", "NO NO YES")
    began = Clock.monotonic()
    check_told_at(began + 50m, "bo", warning)
    wait(began + 55m - Clock.monotonic())
    expect send("bo", "") == ""
    wait(15m, jumps: 5)
    expect look_up(code) == ["WAITING 3/3"]
    check_told_at(began + 105m, "bo", warning)
    check_told_at(began + 115m, "bo", quiet_goodbye)
    expect is_lost(code)
  })
}

test "a reader's hour starts again when they're paired, and when their partner moves" {
  with_server(() => {
    bo_code = join("bo", "NO NO YES")
    began = Clock.monotonic()
    check_told_at(began + 50m, "bo", warning)
    wait(began + 59m - Clock.monotonic())
    _ = join("ann", "YES NO SKIP")
    wait(began + 100m - Clock.monotonic(), jumps: 10)
    expect read_checked_news("bo").starts_with("PAIRED ")
    act_out(["ann POINT Cars are slow."])
    wait(20m, jumps: 5)
    expect send("ann", "") == "" and read_checked_news("bo") == ""
    check_told_at(began + 150m, "bo", warning)
    check_told_at(began + 160m, "bo", quiet_goodbye)
    expect resume("bo again", bo_code).contains("\nPOINT 1 ")
  })
}

// Ann is the reader who is watched, and Bo becomes her partner. `minutes` is how much of her hour
// has gone, and `moves` has those that he has yet to make.
data Vigil {
  minutes: Int = 0,
  bo_code: Text? = none,
  moves: List<Text> = ["POINT Hi.", "REWORD 1 Hello.", "END", "APPROVE 1", "DECLINE"],
}

fn Vigil.take_any_step(edit self, edit rng: random.Rng) {
  choice = rng.below(6)
  if choice < 2 {
    keys: List<Text> = ["\n", "HELP\n", "x", "x".repeat(5_000)]
    _ = write_bytes("ann", keys[rng.below(keys.size)], 1s)
    @minutes = 0
  } else if @bo_code is some(code) {
    // Coming, going and being refused aren't moves.
    _ = (resume("bo", code), send("bo", "CONCEDE 1"))
    if choice < 4 and not @moves.is_empty() {
      expect not send("bo", @moves.remove(0)).contains("ERR ")
      @minutes = 0
    }

    close("bo")
  } else if choice < 4 {
    @bo_code = join("bo", "YES NO SKIP")
    wait(10s)
    close("bo")
    @minutes = 0
  }
}

// Returns what Ann should be told meanwhile.
fn Vigil.wait(edit self, minutes: Int) -> List<Text> {
  var lines = List<Text>()
  for _ in 0..minutes {
    @minutes += 1
    if @minutes == 50 { lines.push(warning) }
    if @minutes == 60 { lines.push(quiet_goodbye) }
  }

  lines
}

test "whatever a reader types or is told, they get their whole hour, and one warning" (seed: u64) {
  set_time_limit(120s)
  with_server(() => {
    var rng = random.new(seed), vigil = Vigil {}
    ann_code = join("ann", "NO NO YES")
    for _ in 0..12 {
      // A step takes only seconds, so the model can count in minutes.
      minutes = [1, 9, 25, 49, 50, 59][rng.below(6)]
      wait(1m * minutes, jumps: 3)
      expect news_in(read_checked_news("ann")) == vigil.wait(minutes)
      if vigil.minutes >= 60 { break }
      vigil.take_any_step(edit rng)
      wait(1s)
      expect not read_unchecked("ann").contains("QUIET ")
    }

    expect is_lost(ann_code) == (vigil.minutes >= 60 and vigil.bo_code is none)
  })
}

test "a line that's too long is refused once it ends, and holds up no news or reply meanwhile" {
  with_server(() => {
    _ = pair_ann_and_bo()
    (size, ending) = (each(4_096, 4_097, 4_098, 4_099, 100_000), each("", "\r"))
    reply = write_bytes("bo", "TREE\n{"END".pad_start(size)}{ending}", 1s)
    expect reply.contains("\nNEXT ")
    _ = send("ann", "POINT Cars are slow.")
    expect read_checked_news("bo").starts_with("POINT 1 ")
    expect send("bo", "").starts_with(if size == 4_096 { "ENDED " } else { "ERR too_long " })
    expect send("bo", "TREE").starts_with("| Ban cars?\n")
  })
}

test "each of a reader's calls has its own hour" {
  with_server(() => {
    (ann_code, _) = pair_ann_and_bo()
    _ = resume("phone", ann_code)
    began = Clock.monotonic()
    wait(30m, jumps: 5)
    _ = (send("ann", "POINT Cars are slow."), read_checked_news("phone"), read_checked_news("bo"))
    check_told_at(began + 50m, "phone", warning)
    check_told_at(began + 60m, "phone", quiet_goodbye)
    expect read_checked_news("ann") == "" and read_checked_news("bo") == ""
  })
}

test "a reader who has left the line is back to ten minutes, with no warning" {
  with_server(() => {
    _ = (join("ann", "YES NO SKIP"), wait(45m, jumps: 5), send("ann", "LEAVE"))
    check_told_at(Clock.monotonic() + 10m, "ann", quiet_goodbye)
  })
}
