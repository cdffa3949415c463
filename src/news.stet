// Words what has happened in a debate, for one of its two readers.
import ./topic { Side, Topic }

pub fn introduce(topic: Topic, side: Side) -> Text {
  var lines = "PAIRED {topic.question}\n"
  lines.add("SIDE {side.title}. You said {topic.stance(side)}, ")
  lines.add("and your partner said {topic.stance(side.other())}.\n")
  for agreement in topic.common_ground { lines.add("COMMON {agreement.describe()}\n") }

  lines
}
