// Which of the connected readers are paired, and what they're told.
import tasks
import server/scenarios { close, wait }
import ./helpers {
  join, news_in, pair_ann_and_bo, quoted_lines, read_checked_news, restart_with_questions, resume,
  send, three_questions, with_server,
}

with scenarios

// Each of these readers joins the line and hangs up, which leaves only their votes.
fn cast_votes(count: Int, answers: Str) {
  for _ in 0..count {
    _ = join("voter", answers)
    close("voter")
  }
}

// Ann differs from two readers on the first question. She shares the second with the one who has
// waited longer, and the third with the other. Returns the common ground that she's told of.
fn common_ground_chosen() -> List<Text> {
  wait(10s)
  _ = (join("ann", "YES YES YES"), join("bo", "NO YES SKIP"), join("cy", "NO SKIP YES"))
  wait(10s)
  news_in(read_checked_news("ann")).filter(line => line.starts_with("COMMON "))
}

// ## Rounds

test "a pair is told what it differs on and what it shares, and others go on waiting" {
  with_server(() => {
    _ = join("ann", "YES! NO SKIP")
    _ = join("cy", "NO YES YES")
    _ = join("bo", "NO NO YES")
    wait(10s)
    expect read_checked_news("ann").starts_with("""
      PAIRED Ban cars?
      SIDE Yes. You said a strong yes, and your partner said no.
      COMMON Close zoos? Both say no, like 2 of 3 readers.
      NEXT
      """)
    expect read_checked_news("bo")
      .contains("SIDE No. You said no, and your partner said a strong yes.\n")
    expect read_checked_news("cy") == ""
    expect send("cy", "START").starts_with("ERR not_now ")
  })
}

test "a strong no is described as one" {
  with_server(() => {
    _ = (join("ann", "YES NO SKIP"), join("bo", "NO! NO SKIP"))
    wait(10s)
    expect read_checked_news("ann")
      .contains("SIDE Yes. You said yes, and your partner said a strong no.\n")
  })
}

test "a reader who hangs up leaves the line" {
  with_server(() => {
    _ = join("ann", "YES NO SKIP")
    close("ann")
    _ = join("bo", "NO NO YES")
    wait(30s)
    expect read_checked_news("bo") == ""
  })
}

test "of two equally good partners, the one who has waited longer is chosen" {
  with_server(() => {
    for i in 0..8 { _ = join("reader-{i}", "YES NO SKIP") }

    _ = join("bo", "NO NO SKIP")
    wait(10s)
    for i in 0..8 {
      expect read_checked_news("reader-{i}").starts_with("PAIRED ") == (i == 0)
    }
  })
}

test "of three readers who join at once, exactly two are paired" {
  with_server(() => {
    sheets = ["YES YES YES", "NO YES YES", "YES NO YES"]
    _ = simulate(only: [], () => tasks.map_index(3, i => join("reader-{i}", sheets[i])))
    wait(20s)
    expect [0, 1, 2].count(i => read_checked_news("reader-{i}").starts_with("PAIRED ")) == 2
  })
}

test "whatever fails, a pairing is kept for both readers or for neither, and always if one saw it" {
  with_server(() => {
    (ann_code, bo_code) = (join("ann", "YES NO SKIP"), join("bo", "NO NO YES"))
    seen = simulate(() => {
      wait(10s)
      read_checked_news("ann") + read_checked_news("bo")
    })

    was_saved = resume("ann again", ann_code).contains("\nSIDE Yes. ")
    expect was_saved or not seen.contains("PAIRED ")
    expected = if was_saved { "\nSIDE No. " } else { "\nERR bad_code " }
    expect resume("bo again", bo_code).contains(expected)
  })
}

// ## Unusual common ground

test "with no votes to go by, the longer wait wins" {
  with_server(() => {
    expect common_ground_chosen() == ["COMMON Close zoos? Both say yes, like 2 of 2 readers."]
  })
}

test "the rarer common ground wins, by votes that outlast their readers and a power failure" {
  with_server(() => {
    cast_votes(3, "SKIP YES NO")
    if each(false, true) { restart_with_questions(three_questions) }

    expect common_ground_chosen() == ["COMMON End homework? Both say yes, like 2 of 5 readers."]
  })
}

test "votes follow their question when the file is reordered" {
  with_server(() => {
    cast_votes(3, "SKIP NO YES")
    restart_with_questions("Ban cars?\nEnd homework?\nClose zoos?\n")
    expect common_ground_chosen() == ["COMMON Close zoos? Both say yes, like 2 of 5 readers."]
  })
}

test "rewording a question starts its count again" {
  with_server(() => {
    cast_votes(3, "SKIP YES YES")
    restart_with_questions("Ban cars?\nClose zoos?\nAbolish homework?\n")
    expect common_ground_chosen() == ["COMMON Abolish homework? Both say yes, like 2 of 2 readers."]
  })
}

test "new questions and new votes don't affect a debate that has begun" {
  with_server(() => {
    (ann_code, _) = pair_ann_and_bo()
    tree = quoted_lines(send("ann", "TREE"))
    cast_votes(3, "YES YES YES")
    restart_with_questions("Close every zoo?\nBan all cars?\n")
    expect news_in(send("ann again", "RESUME {ann_code}")) == [
      "PAIRED Ban cars?",
      "SIDE Yes. You said a strong yes, and your partner said no.",
      "COMMON Close zoos? Both say no, like 2 of 2 readers.",
    ]
    expect quoted_lines(send("ann again", "END")) == tree
  })
}
