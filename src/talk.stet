// Handles one reader's call. Every line that the relay sends starts with a tag, and each reply ends
// with a NEXT line that says what the reader can do.
import error
import net
import server/listener
import server/rules
import ./protocol { Command }
import ./refusal { Refusal }
import ./speech { Speech }
import ./state { database }
import ./survey { Answer }

const max_line_size = 4_096

pub const options: listener.Options = listener.Options {
  idle_timeout: 10m,
  request_read_timeout: 10m,  // Some terminals send each key as it's typed.
  shutdown_timeout: 4s,
  files_per_connection: 0,
}

const greeting = """
  HELLO Say It Back First. Answer a few questions, and meet a reader who disagrees with you.
  HELLO Neither of you may reply until you have restated the other's point to their satisfaction.

  """

// How far a caller has got.
type Progress = arrived | answering(List<Answer>)

type Call { questions: [Speech], progress: Progress = :arrived }

pub fn handle_connection(edit connection: listener.Connection, questions: [Speech]) {
  var call = Call { questions }, has_sent_command = false
  connection.send(greeting + call.prompt())
  loop {
    connection.mark_idle()
    reply = {
      command = read_command(edit connection)
      has_sent_command = true
      if command is :quit { return connection.send("BYE Thanks for calling.\n") }
      call.run(command)
    } catch e {
      match e {
        listener.EndReason(reason) => fail reason
        Refusal(refusal) => {
          complaint = "ERR {refusal.name} {refusal.explanation}\n"

          // This may be another protocol, whose later lines mustn't be run as commands.
          if not has_sent_command { return connection.send(complaint) }
          complaint
        }
        error.Error(failure) => {
          Log.line("can't save a change: {failure}")
          return connection.send("BYE That may not have been saved. Please call again.\n")
        }
      }
    }

    connection.send(reply + call.prompt())
  }
}

fn read_command(edit connection: listener.Connection) -> Command {
  line = connection.read_line(max_line_size) catch :too_long {
    connection.skip_line()
    fail Refusal.too_long
  }

  protocol.parse(line)
}

pub fn send_goodbye(socket: net.Conn, reason: listener.EndReason) {
  match reason {
    :full => _ = Net.write(socket, "BYE The relay is full. Please call again later.\n")
    :draining => _ = Net.write(socket, "BYE The relay is shutting down. Please call again.\n")
    :idle => _ = Net.write(socket, "BYE You have been quiet for a long time.\n")
    :too_long | :stopped(_) | :closed | :aborted => {}
  }
}

// Returns the lines to send before the next prompt.
fn Call.run(edit self, command: Command) -> Text {
  match command {
    :start => {
      @progress = :answering([])
      ""
    }
    :answer(answer) => @answer(answer)
    :quit => ""
  }
}

fn Call.answer(edit self, answer: Answer) -> Text {
  :answering(earlier) = @progress else fail Refusal.not_now
  answers = earlier + [answer]
  if answers.size < @questions.size {
    @progress = :answering(answers)
    return ""
  }

  @progress = :arrived
  if not survey.can_be_paired(answers) { fail Refusal.too_few_answers }
  database.change(rules.no_caller(), (state, _) => state.count_answers(@questions, answers))
  "THANKS Your answers have been counted.\n"
}

fn Call.prompt(self) -> Text {
  match @progress {
    :arrived => "NEXT Type START.\n"
    :answering(answers) => {
      question = "ASK {answers.size + 1}/{@questions.size} {@questions[answers.size]}\n"
      question + "NEXT Type YES, NO or SKIP. If you feel strongly, type YES! or NO!\n"
    }
  }
}
