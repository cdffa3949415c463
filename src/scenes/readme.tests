// The example in README.md.
import server/scenarios { wait }
import ./helpers { quoted_lines, send, with_five_questions }

with scenarios

const readme: [u8] = embed "../../README.md"

test "the example in README.md runs as shown, and publishes the tree at its top" {
  with_five_questions(() => {
    var tree = List<Text>(), reply = ""
    for line in readme.utf8_lossy().lines() {
      shown = line.strip_prefix("    ") else continue
      if shown.starts_with("#") or shown.starts_with("│") { tree.push("| {shown}") }

      (terminal, some(command)) = shown.cut(' ') else continue
      if terminal != "first" and terminal != "second" { continue }
      reply = send(terminal, command.trim())
      expect not reply.contains("ERR ")
      if terminal == "second" and reply.starts_with("CODE ") { wait(10s) }
    }

    expect reply.starts_with("RECORD 1 ") and not tree.is_empty()
    expect quoted_lines(reply).filter(it => it.starts_with("| #") or it.starts_with("| │")) == tree
  })
}
