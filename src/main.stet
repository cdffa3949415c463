// relay --listen HOST:PORT --questions FILE [--data DIR] [--round-seconds N] [--joins-per-hour N]
//       [--texts-per-day N] [--holds-per-day N]
//
// A debate relay with a line protocol of its own, which README.md describes.
import cli
import io
import net
import system
import tasks
import server/config
import server/listener
import server/rate
import server/saved_state
import ./calls { Setup }
import ./lobby
import ./record
import ./room { Room }
import ./state { database, drop_expired_charges, erase_old_debates, erase_old_holds }
import ./survey { Questions }
import ./talk

// Only a room draws a record, so nothing can show a fresh drawing in place of its draft.
claim never uses record.draw except [Room.act, Room.current_record]

type RoundSeconds = Int where 1 <= it <= 3_600
type JoinsPerHour = Int where 1 <= it <= 1_000_000
type TextsPerDay = Int where 1 <= it <= 1_000_000
type HoldsPerDay = Int where 1 <= it <= 1_000_000

data Options is cli.Cli {
  listen: net.Address,                 // where readers dial in
  questions: cli.File,                 // a file with one yes-or-no question on each line
  data: cli.File?,                     // the folder that has the saved data (data by default)
  round_seconds: RoundSeconds = 10,    // how often the readers who are waiting are paired
  joins_per_hour: JoinsPerHour = 100,  // how often one address may join the line
  texts_per_day: TextsPerDay = 1_000,  // how many texts one address may have taken in a day
  holds_per_day: HoldsPerDay = 20,     // how many LATERs one address may have taken in a day
}

fn read_questions(file: Path) -> Questions {
  text = io.read_text(file)
  survey.parse_questions(text) catch e { fail config.exit_error(2, "--questions: {e}") }
}

fn serve(options: Options, questions: Questions) {
  address = options.listen
  setup = Setup {
    questions: Frozen.of(questions),
    joins: rate.Rate { name: "joins", n: options.joins_per_hour, per: 1h },
    texts_per_day: options.texts_per_day,
    holds_per_day: options.holds_per_day,
  }

  round_interval = Duration.from_seconds(options.round_seconds)
  has_listened = listener.serve(
    address.host,
    address.port,
    talk.options,
    port => Console.line("listening on {address.line_with_port(port)}"),
    connection => talk.handle_connection(edit connection, setup),
    talk.send_goodbye,
    background: () => {
      _ = tasks.all(
        () => lobby.pair_in_rounds(questions, round_interval),
        erase_old_debates,
        erase_old_holds,
        () => drop_expired_charges(:texts),
        () => drop_expired_charges(:holds),
      )
    },
  )
  if not has_listened { tasks.quit(1) }
}

fn main() {
  system.private_file_modes()  // so that this machine's other users can't read what it saves
  options = cli.read<Options>("relay")
  questions = read_questions(options.questions.path())
  data: Path = options.data?.path() else "data"
  with saved_state.Store = database.open_in(data) {
    database.upkeep().run(() => serve(options, questions))
  }
}
