// The helpers that more than one file of scenes uses. A scene runs the real main on a simulated
// network, disk and clock. A helper that only one file needs is at the top of that file.
import server/scenarios {
  close, day, move_clock, power_loss, start, wait, write_bytes, write_bytes_until, write_file,
}
import ../main

// ## Starting the relay

pub const usual_options: List<Text> = ["--listen", "127.0.0.1:8090", "--questions", "questions.txt"]

pub const three_questions = "Ban cars?\nClose zoos?\nEnd homework?\n"

// These are the ones in questions.txt.
pub const five_questions: List<Text> = [
  "Should cars be banned from the city centre?",
  "Should voting be compulsory?",
  "Should schools stop setting homework?",
  "Should we build new nuclear power stations?",
  "Should zoos be closed?",
]

// Begins on 2027-03-01, with the three questions. Most scenes use this.
pub fn with_server(scenario: fn()) {
  scenarios.run(
    main.main,
    settings: usual_options,
    files: [("questions.txt", three_questions)],
    scenario,
  )
}

// Begins on 2027-01-09, with the five questions.
pub fn with_five_questions(scenario: fn()) {
  with_server(() => {
    move_clock(day * -51)
    restart_with_questions(five_questions.join("\n"))
    scenario()
  })
}

// Begins with Ann (Yes) and Bo (No) just paired on the five questions. Ann goes first.
pub fn with_new_pair(scenario: fn()) {
  with_five_questions(() => {
    _ = pair_ann_and_bo(ann_answers, bo_answers)
    scenario()
  })
}

pub fn restart_with_option(name: Str, value: Int) { start(usual_options + [name, "{value}"]) }

pub fn restart_with_questions(questions: Str) {
  power_loss()
  write_file("questions.txt", questions)
  start([])
}

// ## Sending and reading

// Sends a line on the named connection, which stays open, and returns what arrives within a second.
pub fn send(reader: Str, line: Str) -> Text {
  write_bytes(reader, "{line}\n", 1s).bytes().utf8_lossy()
}

// `send` stops at the first pause, and a slow disk can put one between the greeting and the reply.
// This reads on until a line has this tag, or the relay hangs up.
pub fn send_and_await(reader: Str, line: Str, tag: Str) -> Text {
  write_bytes_until(reader, "{line}\n", 10s, it => it.contains("\n{tag} ")).bytes().utf8_lossy()
}

// Returns whatever arrives within a second, which may be a greeting or a late reply.
pub fn read_unchecked(reader: Str) -> Text { write_bytes(reader, "", 1s).bytes().utf8_lossy() }

// Returns the news that has come unasked. Its reader may be typing, so this checks that each batch
// begins with an empty line, which it leaves out.
pub fn read_checked_news(reader: Str) -> Text {
  var news = "", is_between_batches = true
  for line in read_unchecked(reader).lines() {
    expect line.is_empty() == is_between_batches
    is_between_batches = line.starts_with("NEXT ")
    if not line.is_empty() { news.add("{line}\n") }
  }

  news
}

// ## What readers do

// Answers to the five questions. Ann and Bo are a close match, and no other two are.
pub const ann_answers = "YES! YES YES YES YES"
pub const bo_answers = "NO YES YES YES YES"
pub const cy_answers = "NO NO NO YES YES"
pub const di_answers = "YES YES YES YES YES"

// Answers the questions, as in "YES NO SKIP", and returns the reader's code.
pub fn join(reader: Str, answers: Str) -> Text {
  reply = send_and_await(reader, "START\n" + answers.replace(" ", "\n"), "CODE")
  line = reply.lines().first_where(line => line.starts_with("CODE ")) else panic("no code: {reply}")
  line.words().list()[1]
}

// Joins, types LATER and hangs up. Returns the reader's code.
pub fn hold(reader: Str, answers: Str) -> Text {
  code = join(reader, answers)
  expect send(reader, "LATER").starts_with("HELD ")
  close(reader)
  code
}

pub fn resume(reader: Str, code: Str) -> Text { send_and_await(reader, "RESUME {code}", "PAIRED") }

// Returns what a new call is told of this code, and hangs up.
pub fn look_up(code: Str) -> List<Text> {
  reply = send("visitor", "RESUME {code}")
  close("visitor")
  news_in(reply)
}

pub fn is_lost(code: Str) -> Bool { look_up(code)[0].starts_with("ERR bad_code ") }

// Pairs "ann", who says yes to banning cars, with "bo", who says no. Returns their codes.
pub fn pair_ann_and_bo(ann: Str = "YES! NO SKIP", bo: Str = "NO NO YES") -> (Text, Text) {
  codes = (join("ann", ann), join("bo", bo))
  wait(10s)
  expect read_checked_news("ann").starts_with("PAIRED ")
    and read_checked_news("bo").starts_with("PAIRED ")
  codes
}

// Opens debates 1, 2 and 3, for the readers "yes-1" and "no-1", and so on. Returns their codes.
pub fn open_three_debates() -> Map<Text, Text> {
  var codes = Map<Text, Text>()
  for number in 1..=3 {
    codes["yes-{number}"] = join("yes-{number}", "YES NO SKIP")
    codes["no-{number}"] = join("no-{number}", "NO NO SKIP")
  }

  wait(10s)
  for reader, _ in codes { expect read_checked_news(reader).starts_with("PAIRED ") }

  codes
}

// Each line starts with who sends it, as in "ann PASS", and has to be allowed. Afterward, both
// readers have read all that they were sent.
pub fn act_out(script: [Str]) {
  for line in script {
    (reader, command) = line.cut(' ')
    reply = send(reader, command else panic("a line has a command"))
    expect reply.contains("NEXT ") and not reply.contains("ERR ")
  }

  _ = (read_unchecked("ann"), read_unchecked("bo"))
}

pub const first_point_understood = [
  "ann POINT Cars are loud.",
  "bo SAYBACK You dislike the noise.",
  "ann ACCEPT 1a",
]

// ## Picking lines out of a reply

// Returns the lines that tell of the debate, without the greeting, the prompts or who is present.
pub fn news_in(reply: Str) -> List<Text> {
  tags_left_out = ["", "HELLO", "NEXT", "AWAY", "BACK"]
  reply.lines().filter(line => not tags_left_out.has(line.cut(' ').0)).map(line => copy line)
}

// Returns the last line that has this tag.
pub fn last_line_with(reply: Str, tag: Str) -> Text {
  reply.lines().last_where(line => line.starts_with("{tag} ")) else panic("no {tag}: {reply}")
}

pub fn quoted_lines(reply: Str) -> List<Text> {
  reply.lines().filter(line => line.starts_with("|")).map(line => copy line)
}

pub const still_open = "The debate ended with this point still open."

// Returns the lines of a record that are about its points, without their indents.
pub fn points_in(reply: Str) -> List<Text> {
  lines = quoted_lines(reply).map(line => copy line[1..].replace("│", "").trim())
  lines.filter(line => line.starts_with("#") or line.contains("> ") or line == still_open)
}
