// Answering the questions, and the code that a reader gets for it.
import codec
import server/scenarios {
  checkpoint, count_writes_containing, power_loss, start, wait, write_bytes,
}
import ../lobby
import ./helpers {
  join, news_in, pair_ann_and_bo, read_unchecked, restart_with_option, send, with_five_questions,
  with_server,
}

with scenarios

test "a reader is asked each question in turn" {
  with_server(() => {
    expect read_unchecked("ann").starts_with("HELLO ")
    expect send("ann", "start").starts_with("ASK 1/3 Ban cars?\nNEXT ")
    expect send("ann", "YES!").starts_with("ASK 2/3 Close zoos?\nNEXT ")
    expect send("ann", "skip").starts_with("ASK 3/3 End homework?\nNEXT ")
    expect send("ann", "no").starts_with("CODE ")
  })
}

test "a reader who skips too much to be paired is asked to start again" {
  with_server(() => {
    expect send("ann", "START\nYES\nSKIP\nSKIP").contains("ERR too_few_answers ")
    expect send("ann", "YES").starts_with("ERR not_now ")
  })
}

test "a START partway through the questions begins them again" {
  with_five_questions(() => {
    for line in ["START", "YES", "NO"] { _ = send("ann", line) }

    expect send("ann", "START").starts_with("ASK 1/5 ")
    for number in 2..=5 { expect send("ann", "YES").starts_with("ASK {number}/5 ") }

    expect send("ann", "YES").starts_with("CODE ")
  })
}

test "one address can join only so often" {
  with_server(() => {
    restart_with_option("--joins-per-hour", 2)
    _ = pair_ann_and_bo()
    expect send("cy", "START\nYES\nYES\nYES").contains("ERR too_many_joins ")
    wait(2h)
    _ = join("di", "YES YES YES")
  })
}

test "a code leads back to its reader's side after a power failure, and is kept nowhere" {
  with_server(() => {
    since = checkpoint()
    _ = join("ann", "YES NO SKIP")
    code = join("bo", "NO NO YES")
    wait(10s)
    power_loss()
    start([])
    expect send("bo again", "RESUME {code}").contains("PAIRED Ban cars?\nSIDE No. ")
    expect count_writes_containing(code) == 0 and not since.was_logged(code)

    reply = write_bytes("stranger", "RESUME {lobby.key_of(code)}\n", 1s)
    expect reply.contains("ERR bad_code ") and reply.is_closed()
  })
}

test "a code has 128 bits, and only the whole of it lets a caller in" {
  with_server(() => {
    (code, _) = pair_ann_and_bo()
    expect codec.from_hex(code)?.size == 16

    other_digit = if code.ends_with("0") { "1" } else { "0" }
    guess = each("", code[..31], code[1..], "{code[..31]}{other_digit}", "{code}0")
    reply = write_bytes("stranger", "RESUME {guess}\nTREE\n", 1s)
    expect reply.is_closed()
    expect news_in(reply.bytes().utf8_lossy()) == [
      "ERR bad_code No debate or place has that code. A place may have been left or lost.",
      "BYE Please call again, and first type START, or RESUME and your code, or HELP.",
    ]
    expect send("ann's phone", "RESUME {code.upper_ascii()}").contains("\nSIDE Yes. ")
  })
}
