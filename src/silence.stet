// Times a caller's silence. One who hasn't joined gets 10 minutes. A reader who has gets an hour,
// and a warning before it ends.
import server/listener
import ./input { Timeout }
import ./news

pub const time_before_joining = 10m
const warning_time = 50m
const hang_up_time = 1h

pub type Silence { since: MonotonicTime, was_warned: Bool = false }

// Begins one now.
pub fn Silence.new() -> Silence { Silence { since: Clock.monotonic() } }

// The hour starts again with any input, a pairing or a partner's move.
pub fn Silence.restart(edit self) { self = Silence() }

// Says how long to wait for input. The 10 minutes have no warning, and no news puts them off, so
// the listener can count those.
pub fn Silence.timeout(self, has_joined: Bool) -> Timeout {
  if not has_joined { return :hang_up_after(time_before_joining) }
  limit = if @was_warned { hang_up_time } else { warning_time }
  :return_after(@since + limit - Clock.monotonic())
}

// Call this when that time has passed. Returns the warning, or ends the call if it has been given.
pub fn Silence.warn_or_hang_up(edit self) -> Text fails listener.EndReason {
  if @was_warned { fail listener.EndReason.idle }
  @was_warned = true
  news.quiet_warning
}
