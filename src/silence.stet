// Times the hour that a reader who has joined may be quiet for.

const warning_time = 50m
const hang_up_time = 1h

pub const warning = "QUIET Press Enter within 10 minutes, or the relay will hang up.\n"

pub type Silence { since: MonotonicTime, pub readonly was_warned: Bool = false }

// Begins one now.
pub fn Silence.new() -> Silence { Silence { since: Clock.monotonic() } }

// Returns the time until the warning, or once that's been given, until the hang-up.
pub fn Silence.time_left(self) -> Duration {
  @since + (if @was_warned { hang_up_time } else { warning_time }) - Clock.monotonic()
}

pub fn Silence.note_warning(edit self) { @was_warned = true }
