// Handles one reader's call. Every line that the relay sends is empty or starts with a tag, and
// each reply ends with a NEXT line that says what the reader can do, unless the relay hangs up.
import error
import net
import server/listener { Connection }
import ./calls { Call, Setup }
import ./input { Line }
import ./news
import ./protocol
import ./refusal { Refusal }
import ./silence { Silence, time_before_joining }
import ./state { database }

// Enough to build the replay of the largest debate, which is about 1.9 MB.
const large_reply_memory = 5 << 20

// There's no limit on how long a line takes, since some terminals send each key as it's typed.
pub const options: listener.Options = listener.Options {
  idle_timeout: time_before_joining,
  shutdown_timeout: 4s,
  files_per_connection: 0,
}

type Session { call: Call, silence: Silence, has_sent_command: Bool = false }

// `unasked` has whatever goes before the reader's news, which may be nothing.
type Event = line(Line) | unasked(Text)

type Reply = carry_on(Text) | hang_up(Text)

pub fn handle_connection(edit connection: Connection, setup: Setup) {
  var session = Session { call: Call(setup, "{connection.source()}"), silence: Silence() }
  connection.send(news.greeting + session.call.catch_up(database.state()))
  session.converse(edit connection) catch error.Error(failure) {
    Log.line("can't save a change: {failure}")
    connection.send(news.bye_unsaved)
  }
}

fn Session.converse(edit self, edit connection: Connection) {
  loop {
    opening = match @next_event(edit connection) {
      :line(line) => match @reply_to(edit connection, line) {
        :carry_on(text) => text
        :hang_up(text) => return connection.send(text)
      }
      :unasked(text) => on_new_row(text)
    }

    news_and_prompt = {
      state = database.state()
      if @call.has_pairing_or_move(state) { @silence.restart() }
      @call.catch_up(state)
    }

    connection.send(opening + news_and_prompt)
  }
}

// ## Waiting

fn Session.next_event(edit self, edit connection: Connection) -> Event {
  // A watch can also come due for a change that doesn't concern this reader.
  while not @call.has_news(database.state()) {
    watch = database.watch(state => @call.has_news(state))
    typed = input.read(edit connection, watch, @silence.timeout(@call.has_joined()))
    if typed is :line(_) | :keys { @silence.restart() }
    match typed {
      :line(line) => return :line(line)
      :timed_out => return :unasked(@silence.warn_or_hang_up())
      :keys | :nothing => {}
    }
  }

  :unasked("")
}

// ## Replying

fn Session.reply_to(edit self, edit connection: Connection, line: Line) -> Reply {
  @obey(edit connection, line) catch Refusal(refusal) {
    // A first line that isn't a command may be another protocol's, whose later lines mustn't run.
    if not @has_sent_command or refusal is :bad_code {
      return :hang_up(refusal.report() + news.bye_refused)
    }

    :carry_on(refusal.report())
  }
}

fn Session.obey(edit self, edit connection: Connection, line: Line) -> Reply {
  :fits(bytes) = line else fail Refusal.too_long
  command = protocol.parse(bytes)
  @has_sent_command = true
  if command is :resume(_) | :tree | :read(_) { connection.reserve_memory(large_reply_memory) }
  text = @call.run(command)
  if command is :quit { :hang_up(text) } else { :carry_on(text) }
}

// ## What comes unasked

// All that a reader didn't ask for goes through this. If they're typing, it would otherwise begin
// in the middle of a row, and their terminal could wrap a partner's words to look like the relay's.
fn on_new_row(text: Str) -> Text { "\n{text}" }

pub fn send_goodbye(socket: net.Conn, reason: listener.EndReason) {
  goodbye = match reason {
    :full => news.bye_full
    :draining => news.bye_shutdown
    :idle => news.bye_quiet
    :too_long | :stopped(_) | :closed | :aborted => return
  }

  // A full relay's goodbye takes the place of the greeting, or of a reply.
  _ = Net.write(socket, if reason is :full { goodbye } else { on_new_row(goodbye) })
}
