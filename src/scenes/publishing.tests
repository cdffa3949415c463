// Approving a draft of the record, and reading it once it's published.
import tasks
import server/scenarios
import ./helpers {
  act_out, first_point_understood, news_in, pair_ann_and_bo, quoted_lines, read_checked_news,
  resume, send, with_new_pair, with_server,
}

with scenarios

// ## Approving

test "both readers get the same draft when the debate ends, and can't approve before" {
  with_server(() => {
    _ = pair_ann_and_bo()
    act_out(first_point_understood + ["bo PASS"])
    expect send("ann", "APPROVE 1").starts_with("ERR not_now ")
    (for_ann, for_bo) = (send("ann", each("END", "PASS")), read_checked_news("bo"))
    expect for_ann.contains("\nDRAFT 1 ") and for_bo.contains("\nDRAFT 1 ")
    expect quoted_lines(for_ann) == quoted_lines(for_bo)
    expect quoted_lines(for_ann).has("| 1 point: 0 conceded, 1 disputed, 0 never understood.")
  })
}

test "after the end, only a reader who can still concede is told so" {
  with_new_pair(() => {
    act_out(first_point_understood)
    prompt = "\nNEXT Type APPROVE 1 to publish it, or DECLINE to keep it private."
    expect send("ann", "END").ends_with("{prompt}\n")
    expect read_checked_news("bo").ends_with("{prompt} You can still CONCEDE.\n")
    expect send("bo", "CONCEDE 1")
      .ends_with("\nNEXT Type APPROVE 2 to publish it, or DECLINE to keep it private.\n")
  })
}

test "a late concession makes a new draft, which needs both approvals again" {
  with_server(() => {
    _ = pair_ann_and_bo()
    act_out(first_point_understood + ["ann END", "ann APPROVE 1"])
    expect send("ann", "APPROVE 1").starts_with("ERR already_approved ")
    expect send("bo", "CONCEDE 1").contains("\nDRAFT 2 ")
    expect send("bo", "APPROVE 1").starts_with("ERR old_draft ")
    expect send("bo", "APPROVE 2").contains("NEXT Wait for your partner's approval")
    expect read_checked_news("ann").contains("| #1 Yes makes a point: CONCEDED\n")
    expect send("ann", "APPROVE 2").contains("NEXT Type START ")
    expect send("ann", "DECLINE").starts_with("ERR closed ")
  })
}

test "each concession of an earlier point is announced as that point, and makes its own draft" {
  with_server(() => {
    _ = pair_ann_and_bo()
    act_out(first_point_understood)
    act_out(["bo POINT Shops need drivers.", "ann SAYBACK Trade would suffer.", "bo ACCEPT 2a"])
    act_out(["ann POINT Children could play.", "ann END"])
    expect send("bo", "CONCEDE 1").starts_with("CONCEDED 1 You conceded it.\nDRAFT 2 ")
    expect read_checked_news("ann").starts_with("CONCEDED 1 Your partner conceded it.\nDRAFT 2 ")
    expect send("ann", "CONCEDE 2").starts_with("CONCEDED 2 You conceded it.\nDRAFT 3 ")
    expect send("ann", "APPROVE 3").starts_with("APPROVED 3 You approved that draft.\n")
  })
}

test "a reader can decline even after approving, and can then start a new debate" {
  with_server(() => {
    _ = pair_ann_and_bo()
    act_out(first_point_understood + ["ann END", "ann APPROVE 1"])
    expect send("ann", "START").starts_with("ERR not_now ")
    act_out(["ann DECLINE"])
    expect send("bo", "APPROVE 1").starts_with("ERR closed ")
    expect send("bo", "TREE").contains("Cars are loud.")
    _ = pair_ann_and_bo()
    expect not send("bo", "TREE").contains("Cars are loud.")
  })
}

// ## Publishing

test "the draft that both approved is public, exactly as they saw it, and not before" {
  with_server(() => {
    _ = pair_ann_and_bo()
    act_out(first_point_understood)
    draft = quoted_lines(send("ann", "END"))
    act_out(["ann APPROVE 1"])
    expect send("editor", "RECORDS").contains("\nNONE ")
    expect send("editor", "READ 1").starts_with("ERR no_such_record ")

    expect send("bo", "APPROVE 1").contains("\nPUBLISHED 1 ")
    expect read_checked_news("ann").contains("\nPUBLISHED 1 ")
    expect send("editor", "RECORDS").starts_with("RECORD 1 2027-03-01 Ban cars?\nNEXT ")
    expect send("bo", "CONCEDE 1").starts_with("ERR closed ")
    expect quoted_lines(send("editor", "READ 1")) == draft
  })
}

test "an approval that races with a change of heart publishes the approved draft or nothing" {
  with_server(() => {
    _ = pair_ann_and_bo()
    act_out(first_point_understood + ["ann END", "bo APPROVE 1"])
    second_thought = each("CONCEDE 1", "DECLINE")
    (_, reply) = simulate(
      only: [],
      () => tasks.all(() => send("ann", "APPROVE 1"), () => send("bo", second_thought)),
    )

    expected = if reply.contains("ERR closed ") { "DISPUTED" } else { "ERR no_such_record " }
    expect send("editor", "READ 1").contains(expected)
  })
}

test "whatever fails, a record is public exactly if the second approval was kept" {
  with_server(() => {
    (ann_code, _) = pair_ann_and_bo()
    act_out(["ann END", "ann APPROVE 1"])
    reply = simulate(() => send("bo", "APPROVE 1"))

    was_saved = resume("ann again", ann_code).contains("APPROVED 1 Your partner ")
    expect was_saved or not reply.contains("APPROVED 1 ")
    expect send("editor", "READ 1").contains("RECORD 1 ") == was_saved
  })
}

test "whatever fails, a change of heart that was confirmed stops the publication" {
  with_server(() => {
    (ann_code, _) = pair_ann_and_bo()
    act_out(first_point_understood + ["ann END", "bo APPROVE 1"])
    (command, tag) = each(("CONCEDE 1", "CONCEDED "), ("DECLINE", "DECLINED "))
    reply = simulate(() => send("bo", command))

    was_saved = resume("ann again", ann_code).contains(tag)
    expect was_saved or not reply.contains(tag)
    expect send("ann again", "APPROVE 1").contains("\nPUBLISHED 1 ") == not was_saved
    expect send("editor", "READ 1").contains("RECORD 1 ") == not was_saved
  })
}

test "records are listed from the newest, 20 at a time" {
  with_server(() => {
    for _ in 0..21 {
      _ = pair_ann_and_bo()
      act_out(["ann END", "ann APPROVE 1", "bo APPROVE 1"])
    }

    page = send("ann", "RECORDS")
    expect page.starts_with("RECORD 21 ") and page.count("RECORD ") == 20
    expect page.contains("\nMORE For older ones, type RECORDS 2\n")
    expect send("ann", "RECORDS 2").starts_with("RECORD 1 2027-03-01 Ban cars?\nNEXT ")
  })
}

test "RECORDS and a number lists only the records before it" {
  with_new_pair(() => {
    act_out(["ann END", "ann APPROVE 1", "bo APPROVE 1"])
    for line in ["RECORDS 2", "RECORDS 99"] {
      expect news_in(send("ann", line))
        == ["RECORD 1 2027-01-09 Should cars be banned from the city centre?"]
    }

    expect news_in(send("ann", "RECORDS 1")) == ["NONE There are no records to list."]
    expect send("ann", "RECORDS x").starts_with("ERR bad_number ")
  })
}
