// Handles one reader's call. Every line that the relay sends is empty or starts with a tag, and
// each reply ends with a NEXT line that says what the reader can do.
import error
import net
import server/listener
import server/saved_state { Watch }
import ./calls { Call, Setup }
import ./protocol { Command }
import ./refusal { Refusal }
import ./silence { Silence }
import ./state { database }

const max_line_size = 4_096

// Enough to build the replay of the largest debate, which is about 1.7 MB.
const large_reply_memory = 5 << 20

// Only silence ends a call. A line may take any time, since some terminals send each key as typed.
pub const options: listener.Options = listener.Options {
  idle_timeout: 10m,
  shutdown_timeout: 4s,
  files_per_connection: 0,
}

const greeting = """
  HELLO Say It Back First. Answer a few questions, and meet a reader who disagrees with you.
  HELLO Neither of you may reply until you have restated the other's point to their satisfaction.
  HELLO Your partner will see the answers that you have in common. HELP lists the commands.
  HELLO If you can't wait, LATER saves your answers and holds your place in line. LEAVE erases them.

  """

const call_again =
  "BYE Please call again, and first type START, or RESUME and your code, or HELP.\n"

// What the reader didn't ask for begins with this. If they're typing, it would otherwise begin in
// the middle of a row, and their terminal could wrap a partner's words to look like the relay's.
const new_row = "\n"

pub fn handle_connection(edit connection: listener.Connection, setup: Setup) {
  var call = Call(setup, "{connection.source()}"), has_sent_command = false, quiet = Silence()
  connection.send(greeting + call.catch_up(database.state()))
  loop {
    reply = {
      match next_event(edit connection, call, edit quiet) {
        :command(command) => {
          has_sent_command = true
          if command is :quit { return connection.send("BYE Thanks for calling.\n") }
          if command is :resume(_) | :tree | :read(_) {
            connection.reserve_memory(large_reply_memory)
          }

          call.run(command)
        }
        :news => new_row
        :warning => new_row + silence.warning
      }
    } catch e {
      match e {
        listener.EndReason(reason) => fail reason
        Refusal(refusal) => {
          complaint = complain(refusal)

          // A first line that isn't a command may be another protocol's, whose later lines mustn't
          // run.
          if not has_sent_command or refusal is :bad_code {
            return connection.send(complaint + call_again)
          }

          complaint
        }
        error.Error(failure) => {
          Log.line("can't save a change: {failure}")
          return connection.send("BYE That may not have been saved. Please call again.\n")
        }
      }
    }

    connection.send(reply + catch_up(edit call, edit quiet))
  }
}

fn complain(refusal: Refusal) -> Text {
  line = "ERR {refusal.name} {refusal.explanation}"
  :old_wording(point, latest) = refusal else return "{line}\n"
  "{line} {protocol.concede_command(point, latest)}\n"
}

fn catch_up(edit call: Call, edit quiet: Silence) -> Text {
  state = database.state()
  if call.has_pairing_or_move(state) { quiet = Silence() }
  call.catch_up(state)
}

type Event = command(Command) | news | warning

fn next_event(edit connection: listener.Connection, call: Call, edit quiet: Silence) -> Event {
  // The listener's timeout can't warn, or be put off by news, so it's only for those yet to join.
  connection.idle_timeout = if call.has_joined() { forever } else { options.idle_timeout }

  // A watch can also come due for a change that doesn't concern this reader.
  while not call.has_news(database.state()) {
    watch = database.watch(state => call.has_news(state))
    connection.mark_idle()
    if call.has_joined() and not connection.buffered().has('\n') {
      if wait_for_keys(edit connection, watch, edit quiet) { continue }
      if quiet.was_warned { fail listener.EndReason.idle }
      quiet.note_warning()
      return :warning
    }

    line = connection.read_line_or(max_line_size, watch.key, () => watch.is_due()) catch :too_long {
      connection.skip_line()
      fail Refusal.too_long
    }

    bytes = line else continue
    quiet = Silence()
    if not bytes.trim().is_empty() { return :command(protocol.parse(bytes)) }
  }

  :news
}

// Waits for any input, even part of a line, or for the watch. Returns false if time runs out first.
fn wait_for_keys(edit connection: listener.Connection, watch: Watch, edit quiet: Silence) -> Bool {
  // Of a line that's too long, this keeps just enough for it to be refused, even if it ends in CR.
  connection.skip(max(connection.buffered_size() - (max_line_size + 2), 0))

  size = connection.buffered_size()
  outcome = connection.wait_for_more_input_or(watch.key, quiet.time_left(), () => watch.is_due())
  if connection.buffered_size() > size { quiet = Silence() }
  outcome is not :timed_out
}

pub fn send_goodbye(socket: net.Conn, reason: listener.EndReason) {
  match reason {
    :full => _ = Net.write(socket, "BYE The relay is full. Please call again later.\n")
    :draining =>
      _ = Net.write(socket, "{new_row}BYE The relay is shutting down. Please call again.\n")
    :idle => _ = Net.write(socket, "{new_row}BYE You have been quiet for a long time.\n")
    :too_long | :stopped(_) | :closed | :aborted => {}
  }
}
