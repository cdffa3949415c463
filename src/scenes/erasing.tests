// Erasing a debate 90 days after its last turn.
import server/scenarios {
  close, count_files_containing, day, move_clock, power_loss, set_disk_fault, start, stored_rows,
  wait,
}
import ./helpers {
  act_out, first_point_understood, news_in, open_three_debates, pair_ann_and_bo, read_checked_news,
  read_unchecked, send, with_server,
}

with scenarios

test "a debate is erased 90 days after its last turn, but what it published stays" {
  with_server(() => {
    _ = pair_ann_and_bo()
    act_out(["ann END", "ann APPROVE 1", "bo APPROVE 1"])
    (ann_code, _) = pair_ann_and_bo()
    move_clock(day * 89)
    act_out(["ann POINT A secret."])
    move_clock(day * 89)
    wait(5s)
    expect send("ann", "TREE").contains("A secret.")
    expect count_files_containing("A secret.") > 0

    move_clock(day)
    wait(5s)
    expect read_checked_news("ann").starts_with("ERASED ")
    expect send("ann", "RESUME {ann_code}").starts_with("ERR bad_code ")
    expect send("editor", "READ 1").contains("RECORD 1 ")
    for table in ["seats", "rooms", "turns", "erasures"] { expect stored_rows(table).is_empty() }

    wait(day)
    expect count_files_containing("A secret.") == 0
  })
}

test "erasing a debate leaves the codes and turns of those before and after it" {
  with_server(() => {
    codes = open_three_debates()
    for number in 1..=3 { act_out(["yes-{number} POINT Secret {number}."]) }

    move_clock(day * 50)
    act_out(["no-1 SAYBACK Heard 1.", "no-3 SAYBACK Heard 3."])
    move_clock(day * 50)
    wait(5s)
    expect read_checked_news("yes-2").starts_with("ERASED ")
    if each(false, true) {
      power_loss()
      start([])
    }

    for side in ["yes", "no"] {
      expect send("{side}-2 again", "RESUME {codes["{side}-2"]}").contains("ERR bad_code ")
    }

    for number in [1, 3] {
      expect news_in(send("yes-{number} again", "RESUME {codes["yes-{number}"]}"))[3..] == [
        "POINT 1 You said: Secret {number}.",
        "SUMMARY 1a Your partner said it back: Heard {number}.",
      ]
      expect send("no-{number} again", "RESUME {codes["no-{number}"]}").contains("\nSUMMARY 1a ")
      expect news_in(send("yes-{number} again", "ACCEPT 1a")) == ["UNDERSTOOD 1 You accepted 1a."]
    }
  })
}

test "a debate in which nobody ever speaks is erased too" {
  with_server(() => {
    _ = open_three_debates()
    move_clock(day * 90)
    wait(5s)
    for table in ["seats", "rooms", "erasures"] { expect stored_rows(table).is_empty() }
  })
}

test "a turn that races with the erasure either keeps the whole debate or is refused" {
  with_server(() => {
    (_, bo_code) = pair_ann_and_bo()
    act_out(first_point_understood)

    // The debate comes due before the turn is saved, while it's being saved, or afterward.
    move_clock(day * 90 - 10s)
    set_disk_fault(:slow(3s))
    wait(1s * each(0..16))
    var reply = send("bo", "CONCEDE 1")
    wait(20s)
    reply.add(read_unchecked("bo"))
    set_disk_fault(:ok)

    replay = send("bo again", "RESUME {bo_code}")
    if reply.starts_with("CONCEDED 1 ") {
      expect replay.contains("\nPOINT 1 ") and replay.contains("\nCONCEDED 1 ")
    } else {
      expect reply.contains("ERASED ") and replay.contains("ERR bad_code ")
    }
  })
}

test "a new debate inherits nothing from one that was published and then erased" {
  with_server(() => {
    _ = pair_ann_and_bo()
    act_out(["ann POINT Cars are loud.", "ann END", "ann APPROVE 1", "bo APPROVE 1"])
    move_clock(day * 91)
    wait(5s)
    power_loss()
    start([])
    close("ann")
    close("bo")

    _ = pair_ann_and_bo()
    expect news_in(send("ann", "PASS")) == ["PASSED You passed."]
  })
}
