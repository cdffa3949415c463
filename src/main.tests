// These tests run the real main on a simulated network, disk and clock.
import server/scenarios { checkpoint, send_sigterm, stored_rows, write_bytes }

with scenarios

fn with_server(scenario: fn()) {
  scenarios.run(
    main,
    settings: ["--listen", "127.0.0.1:8090", "--questions", "questions.txt"],
    files: [("questions.txt", "Ban cars?\nClose zoos?\nEnd homework?\n")],
    scenario,
  )
}

// Sends a line on the named connection, which stays open, and returns what arrives within a second.
fn send(reader: Str, line: Str) -> Text { write_bytes(reader, "{line}\n", 1s).bytes().utf8_lossy() }

fn receive(reader: Str) -> Text { write_bytes(reader, "", 1s).bytes().utf8_lossy() }

// ## The questions

test "a reader is asked each question in turn" {
  with_server(() => {
    expect receive("ann").starts_with("HELLO ")
    expect send("ann", "start").starts_with("ASK 1/3 Ban cars?\nNEXT ")
    expect send("ann", "YES!").starts_with("ASK 2/3 Close zoos?\nNEXT ")
    expect send("ann", "skip").starts_with("ASK 3/3 End homework?\nNEXT ")
    expect send("ann", "no").starts_with("THANKS ")
    expect stored_rows("tallies").size == 3
  })
}

test "a reader who skips too much to be paired is asked to start again" {
  with_server(() => {
    expect send("ann", "START\nYES\nSKIP\nSKIP").contains("ERR too_few_answers ")
    expect send("ann", "YES").starts_with("ERR not_now ")
  })
}

// ## Connections

test "a mistake is forgiven, unless it's the first line" {
  with_server(() => {
    _ = send("ann", "START")
    expect send("ann", "maybe").starts_with("ERR unknown That isn't a command.\nASK 1/3 ")
    expect send("ann", "x".repeat(10_000)).starts_with("ERR too_long ")
    expect send("ann", "YES").starts_with("ASK 2/3 ")

    reply = write_bytes("stranger", "EHLO mail\nSTART\n", 1s)
    expect reply.is_closed() and not reply.contains("ASK")
  })
}

test "a shutdown says goodbye, and doesn't wait for an idle reader" {
  with_server(() => {
    _ = send("ann", "START")
    since = checkpoint()
    send_sigterm()
    expect since.exit_codes() == [0]
    expect checkpoint().at - since.at < 1000
    expect receive("ann").starts_with("BYE ")
  })
}
