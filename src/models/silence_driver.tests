// Takes any steps around a quiet reader in a scene, and keeps a plain count of their minutes. It
// uses none of the relay's code.
import random
import server/scenarios { close, wait, write_bytes }
import ../scenes/helpers { join, resume, send }

pub const warning = "QUIET Press Enter within 10 minutes, or the relay will hang up."
pub const quiet_goodbye = "BYE You have been quiet for a long time."

// Ann is the reader who is watched, and Bo becomes her partner. `minutes` is how much of her hour
// has gone, and `moves` has those that he has yet to make.
pub data SilenceDriver {
  minutes: Int = 0,
  bo_code: Text? = none,
  moves: List<Text> = ["POINT Hi.", "REWORD 1 Hello.", "END", "APPROVE 1", "DECLINE"],
}

pub fn SilenceDriver.take_any_step(edit self, edit rng: random.Rng) {
  choice = rng.below(6)
  if choice < 2 {
    keys: List<Text> = ["\n", "HELP\n", "x", "x".repeat(5_000)]
    _ = write_bytes("ann", keys[rng.below(keys.size)], 1s)
    @minutes = 0
  } else if @bo_code is some(code) {
    // Coming, going and being refused aren't moves.
    _ = (resume("bo", code), send("bo", "CONCEDE 1"))
    if choice < 4 and not @moves.is_empty() {
      expect not send("bo", @moves.remove(0)).contains("ERR ")
      @minutes = 0
    }

    close("bo")
  } else if choice < 4 {
    @bo_code = join("bo", "YES NO SKIP")
    wait(10s)
    close("bo")
    @minutes = 0
  }
}

// Returns what Ann should be told meanwhile.
pub fn SilenceDriver.wait(edit self, minutes: Int) -> List<Text> {
  var lines = List<Text>()
  for _ in 0..minutes {
    @minutes += 1
    if @minutes == 50 { lines.push(warning) }
    if @minutes == 60 { lines.push(quiet_goodbye) }
  }

  lines
}
