// Has a crowd of readers take the same steps in a scene and in line_model.tests, and compares what
// they're told.
import random
import server/scenarios { close, move_clock }
import ../scenes/helpers { join, news_in, read_checked_news, send }
import ./line_model { LineModel }

// `calls` has the reader on each open call. They're all in line, and any other call is closed.
pub data LineDriver { model: LineModel, codes: List<Text> = [], calls: Map<Text, Int> = Map() }

// Checks what a reader who isn't in line, or has just called, is told.
fn LineDriver.check_status(self, reader: Int, reply: Str) {
  match @model.status(reader) {
    some(lines) => expect news_in(reply) == lines
    none => expect reply.contains("\nERR bad_code ")
  }

  expect reply.contains("\nNEXT Your turn. ") == @model.goes_first(reader)
}

pub fn LineDriver.hang_up(edit self, call: Str) {
  close(call)
  @model.hang_up(@calls.swap_remove(call) else panic("it's open"))
}

fn LineDriver.join_anyhow(edit self, edit rng: random.Rng, call: Str) {
  choices: List<Text> = ["YES", "YES", "YES", "YES!", "NO", "NO!", "SKIP"]
  words =
    List.filled_by(@model.questions.size, i => copy choices[rng.below(if i < 2 { 6 } else { 7 })])
  @calls[call] = @codes.size
  @codes.push(join(call, words.join(" ")))
  @model.join(words)
}

pub fn LineDriver.come_back(edit self, reader: Int, call: Str) {
  @check_status(reader, send(call, "RESUME {@codes[reader]}"))
  if not @model.is_waiting(reader) { return close(call) }
  @calls[call] = reader
  @model.call(reader)
}

fn LineDriver.later(edit self, call: Str) {
  reply = send(call, "LATER")
  match @model.later(@calls.get(call) else panic("it's open")) {
    some(lines) => expect news_in(reply) == lines
    none => expect reply.starts_with("ERR too_many_holds ")
  }
}

fn LineDriver.leave(edit self, call: Str) {
  reader = @calls.get(call) else panic("it's open")
  @model.leave(reader)
  expect news_in(send(call, "LEAVE")) == ["LEFT"]
  for other, caller in copy @calls {
    if caller != reader { continue }
    if other != call { expect news_in(read_checked_news(other)) == ["LEFT"] }
    @hang_up(other)
  }
}

pub fn LineDriver.take_any_step(edit self, edit rng: random.Rng, new_call: Str) {
  choice = rng.below(12)
  if choice < 4 {
    @join_anyhow(edit rng, new_call)
    if choice < 3 { @later(new_call) }
    if choice < 2 { @hang_up(new_call) }
  } else if choice < 6 {
    // These never add up to nearly a day or a week, so the model can ignore how long commands take.
    hours = [5, 10, 20, 80][rng.below(4)]
    move_clock(1h * hours)
    @model.wait(hours)
  } else if choice < 8 and not @codes.is_empty() {
    @come_back(rng.below(@codes.size), new_call)
  } else if rng.choice(@calls.keys()) is some(call) {
    match choice {
      8 => @leave(call)
      9 => @later(call)
      else => @hang_up(call)
    }
  }
}

pub fn LineDriver.check_round(edit self) {
  @model.run_round()
  for call, reader in copy @calls {
    reply = read_checked_news(call)
    if @model.is_waiting(reader) {
      expect reply == ""
    } else {
      @check_status(reader, reply)
      @hang_up(call)
    }
  }
}
