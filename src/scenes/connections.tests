// Lines that aren't commands, and how a call ends. silence.tests has the calls that go quiet.
import random
import server/scenarios { checkpoint, close, send_sigterm, write_bytes }
import ../protocol
import ./helpers {
  news_in, pair_ann_and_bo, read_checked_news, read_unchecked, send, with_new_pair, with_server,
}

with scenarios

// Returns a command's name or some other word, and then an argument that may or may not suit it.
fn any_line(edit rng: random.Rng) -> Text {
  names = protocol.help.lines().map(line => copy line.words().list()[1]) + ["YES", "hello"]
  arguments: List<Text> = ["", "", "1", "1a", "1 Not so.", "\u{1b}", "x".repeat(5_000)]
  "{names[rng.below(names.size)]} {arguments[rng.below(arguments.size)]}"
}

test "a mistake is forgiven, unless it's the first line" {
  with_server(() => {
    _ = send("ann", "START")
    expect send("ann", "maybe")
      .starts_with("ERR unknown That isn't a command. HELP lists them.\nASK 1/3 ")
    expect send("ann", "x".repeat(10_000)).starts_with("ERR too_long ")
    expect send("ann", "YES").starts_with("ASK 2/3 ")

    reply = write_bytes("stranger", "EHLO mail\nSTART\n", 1s)
    expect reply.is_closed() and not reply.contains("ASK")
  })
}

test "a line that isn't UTF-8 isn't a command" {
  with_new_pair(() => {
    line = concat(["POINT caf", [u8(0xe9)], "\n"])
    reply = write_bytes("ann", line, 1s).bytes().utf8_lossy()
    expect reply.starts_with("ERR unknown ") and reply.contains("\nNEXT Your turn. ")
    expect read_checked_news("bo") == ""

    _ = read_unchecked("stranger")
    first_reply = write_bytes("stranger", line, 1s)
    lines = news_in(first_reply.bytes().utf8_lossy())
    expect lines.size == 2 and lines[0].starts_with("ERR unknown ") and lines[1].starts_with("BYE ")
    expect first_reply.is_closed()
  })
}

test "a caller who is cut off after a refusal is told to call again, and what to type first" {
  with_server(() => {
    _ = read_unchecked("caller")
    reply = write_bytes("caller", "{each("hello", "READ", "RESUME 12ab")}\nSTART\n", 1s)
    lines = reply.bytes().utf8_lossy().lines().map(line => copy line)
    expect reply.is_closed() and lines.map(line => copy line.cut(' ').0) == ["ERR", "BYE"]
    expect lines[1].contains("call again") and lines[1].contains("START")
  })
}

test "whatever a caller types, the reply ends by saying what to do next, or else goodbye" (
  seed: u64,
) {
  set_time_limit(120s)
  with_server(() => {
    var rng = random.new(seed)
    _ = pair_ann_and_bo()
    for _ in 0..40 {
      caller = ["ann", "stranger"][rng.below(2)]
      _ = read_unchecked(caller)
      reply = write_bytes(caller, "{any_line(edit rng)}\n", 1s)
      last = copy (reply.bytes().utf8_lossy().lines().last() else panic("there's a reply"))
      expect not reply.bytes().utf8_lossy().lines().has("")
      expect last.starts_with(if reply.is_closed() { "BYE " } else { "NEXT " })
      if reply.is_closed() and reply.contains("ERR ") {
        expect last.contains("call again") and last.contains("START")
      }

      if reply.is_closed() or (caller == "stranger" and rng.below(2) == 0) { close(caller) }
    }
  })
}

test "a blank line is ignored, and HELP lists only real commands" {
  with_server(() => {
    expect send("ann", "").starts_with("HELLO ")
    help =
      send("ann", "help").lines().filter_map(line => line.strip_prefix("HELP ").map(it => copy it))
    expect help.size == 20
    for line in help { _ = protocol.parse(line.cut_text("  ").0) }
  })
}

test "a line that's too long is refused once it ends, and holds up no news or reply meanwhile" {
  with_server(() => {
    _ = pair_ann_and_bo()
    (size, ending) = (each(4_096, 4_097, 4_098, 4_099, 100_000), each("", "\r"))
    reply = write_bytes("bo", "TREE\n{"END".pad_start(size)}{ending}", 1s)
    expect reply.contains("\nNEXT ")
    _ = send("ann", "POINT Cars are slow.")
    expect read_checked_news("bo").starts_with("POINT 1 ")
    expect send("bo", "").starts_with(if size == 4_096 { "ENDED " } else { "ERR too_long " })
    expect send("bo", "TREE").starts_with("| Ban cars?\n")
  })
}

test "QUIT gets a goodbye and no prompt, and no later line is run" {
  with_server(() => {
    _ = read_unchecked("ann")
    reply = write_bytes("ann", "QUIT\nHELP\n", 1s)
    expect reply.is_closed() and reply.bytes().utf8_lossy() == "BYE Thanks for calling.\n"
  })
}

test "a shutdown says goodbye, and doesn't wait for an idle reader" {
  with_server(() => {
    _ = send("ann", "START")
    since = checkpoint()
    send_sigterm()
    expect since.exit_codes() == [0]
    expect checkpoint().at - since.at < 1000
    expect read_checked_news("ann").starts_with("BYE ")
  })
}
