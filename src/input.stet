// Reads what a caller types, and stops waiting for it when a watch comes due.
import server/listener { Connection }
import server/saved_state { Watch }

const max_line_bytes = 4_096

pub type Line = fits(List<u8>) | too_long

pub type Input =
  | line(Line)
  | keys     // They typed a blank line, or part of a line.
  | nothing  // They typed nothing, but there may be news for them.
  | timed_out

// What `read` does if the caller types nothing for this long.
pub type Timeout = hang_up_after(Duration) | return_after(Duration)

pub fn read(edit connection: Connection, watch: Watch, timeout: Timeout) -> Input {
  connection.mark_idle()
  match timeout {
    :hang_up_after(time) => {
      connection.idle_timeout = time
      read_line(edit connection, watch)
    }
    // The listener's own timeout always ends the call, so a line is only read once it's all here.
    :return_after(time) => {
      connection.idle_timeout = forever
      if connection.buffered().has('\n') { return read_line(edit connection, watch) }
      drop_excess(edit connection)
      wait_for_keys(edit connection, watch, time)
    }
  }
}

fn read_line(edit connection: Connection, watch: Watch) -> Input {
  line = connection.read_line_or(max_line_bytes, watch.key, () => watch.is_due()) catch :too_long {
    connection.skip_line()
    return :line(:too_long)
  }

  bytes = line else return :nothing
  if bytes.trim().is_empty() { :keys } else { :line(:fits(bytes)) }
}

// Of a line that's too long, this keeps just enough for it to be refused, even if it ends in CR.
fn drop_excess(edit connection: Connection) {
  connection.skip(max(connection.buffered_size() - (max_line_bytes + 2), 0))
}

// Leaves the keys in the connection's buffer.
fn wait_for_keys(edit connection: Connection, watch: Watch, time: Duration) -> Input {
  size = connection.buffered_size()
  outcome = connection.wait_for_more_input_or(watch.key, time, () => watch.is_due())
  if connection.buffered_size() > size { return :keys }
  if outcome is :timed_out { :timed_out } else { :nothing }
}
