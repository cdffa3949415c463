// Several debates at once, and what each keeps from the others.
import tasks
import server/scenarios { close, wait }
import ./helpers {
  act_out, join, news_in, open_three_debates, pair_ann_and_bo, read_checked_news, send, with_server,
}

with scenarios

const outsiders = ["yes-1", "no-1", "yes-3", "no-3", "waiting", "stranger"]

const probes = [
  "TREE", "RECORDS", "READ 1", "READ 2", "CONCEDE 1", "REBUT 1 No.", "SAYBACK Hello.", "ACCEPT 1a",
  "CLARIFY No.", "REWORD 1 No.", "POINT Hello.", "PASS", "END", "APPROVE 2", "APPROVE 1", "DECLINE",
]

// Debate 2 follows this script, and then everyone else tries every command. Returns all that they
// were sent.
fn sent_to_outsiders(script: [Str]) -> List<Text> {
  var sent = List<Text>()
  with_server(() => {
    codes = open_three_debates()
    _ = join("waiting", "YES YES YES")
    act_out(script)
    _ = (read_checked_news("yes-2"), read_checked_news("no-2"))

    for probe in probes {
      for caller in outsiders { sent.push(send(caller, probe)) }
    }

    for reader in outsiders[..4] { sent.push(send("{reader} again", "RESUME {codes[reader]}")) }

    expect read_checked_news("yes-2") == "" and read_checked_news("no-2") == ""
  })

  sent
}

test "a debate is closed to other callers and other pairs" {
  with_server(() => {
    _ = pair_ann_and_bo()
    _ = (join("cy", "YES YES YES"), join("di", "NO YES YES"))
    expect send("cy", "POINT Too early.").starts_with("ERR not_now ")
    wait(10s)
    act_out(["ann POINT A secret."])
    expect send("stranger", "SAYBACK Hello.").contains("ERR not_now ")
    expect not read_checked_news("cy").contains("secret")
    expect send("di", "SAYBACK Hello.").contains("ERR not_now ")
    expect read_checked_news("ann") == ""
  })
}

test "when three pairs speak at once, each reader hears only their own debate, live or replayed" {
  with_server(() => {
    codes = open_three_debates()
    replies = simulate(
      only: [],
      () => tasks.map([1, 2, 3], number => send("yes-{number}", "POINT Secret {number}.")),
    )

    for number in 1..=3 {
      heard = ["POINT 1 Your partner said: Secret {number}."]
      expect news_in(replies[number - 1]) == ["POINT 1 You said: Secret {number}."]
      expect news_in(read_checked_news("no-{number}")) == heard
      expect news_in(send("phone-{number}", "RESUME {codes["no-{number}"]}"))[3..] == heard
    }
  })
}

test "only a reader's own partner is told that they have hung up" {
  with_server(() => {
    codes = open_three_debates()
    number = each(1..=3)
    close("yes-{number}")
    for reader, _ in codes {
      if reader == "yes-{number}" { continue }
      expect read_checked_news(reader).starts_with("AWAY ") == (reader == "no-{number}")
    }
  })
}

test "a call can move to another seat only once its debate is closed, and then leaves the first" {
  with_server(() => {
    codes = open_three_debates()
    _ = join("waiting", "YES YES YES")
    for caller in ["waiting", "yes-1"] {
      expect send(caller, "RESUME {codes["yes-2"]}").starts_with("ERR not_now ")
    }

    act_out(["yes-1 DECLINE", "yes-1 RESUME {codes["yes-2"]}", "yes-1 POINT Hello."])
    expect news_in(read_checked_news("no-2")) == ["POINT 1 Your partner said: Hello."]
    reply = read_checked_news("no-1")
    expect reply.contains("\nAWAY ") and not reply.contains("Hello.")
  })
}

test "nobody else can tell what a pair has said or decided, or whether it has spoken at all" {
  script = [
    "yes-2 POINT A secret.",
    "yes-2 REWORD 1 A deep secret.",
    "no-2 SAYBACK A confidence.",
    "yes-2 ACCEPT 1a",
    "no-2 END",
    "no-2 CONCEDE 1v2",
    "yes-2 APPROVE 2",
    "no-2 DECLINE",
  ]
  expect sent_to_outsiders(script[..each(1..=8)]) == sent_to_outsiders([])
}
