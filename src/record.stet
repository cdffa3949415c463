// Draws the record that a pair leaves with: a tree of their points, and what became of each.
//
// Of all that they wrote, it only has the points and the summaries that were accepted. The rest
// could be a rebuttal in disguise.
import ./debate { Debate, Point }
import ./margin
import ./topic { Topic }

const line_width = 76

// A chain of rebuttals stops moving right at this depth. Each still names the point that it rebuts.
const max_indent = 8

table Outcome      | label: Str {
  conceded         | "conceded"
  disputed         | "disputed"
  never_understood | "never understood"
}

fn outcome_of(point: Point) -> Outcome {
  claim (result is :conceded) == (point.stage is :conceded(_))
  claim (result is :never_understood) == (point.accepted_summary() is none)

  match point.stage {
    :conceded(_) => :conceded
    :understood(_) => :disputed
    :unheard | :said_back(_) | :never_understood => :never_understood
  }
}

pub fn draw(topic: Topic, debate: Debate) -> Text {
  var page = ""
  add_wrapped(edit page, "", "", topic.question)
  page.add("One reader answered {topic.stance(:yes)}, and the other {topic.stance(:no)}.\n")
  page.add("\nCommon ground\n")
  for agreement in topic.common_ground { add_wrapped(edit page, "- ", "  ", agreement.describe()) }

  for index, point in debate.points {
    if point.rebuts is not none { continue }
    page.add("\n")
    add_branch(edit page, debate, index + 1, depth: 0)
  }

  totals = Outcome.all.map(outcome => {
    "{debate.points.count(point => outcome_of(point) == outcome)} {outcome.label}"
  })

  page.add("\n{debate.points.size.with_noun("point", "points")}: {totals.join(", ")}.\n")
  if debate.points.any(point => point.was_reworded()) {
    page.add("A reworded point's summary and rebuttals may answer its earlier words.\n")
  }

  page
}

// Adds the point with this number, and below it all that rebuts it.
fn add_branch(edit page: Text, debate: Debate, number: Int, depth: Int) {
  decreases debate.points.size - number

  point = debate.points[number - 1]
  indent = "│  ".repeat(min(depth, max_indent))
  role: Text = if point.rebuts is some(parent) { "rebuts #{parent}" } else { "makes a point" }
  mark = if point.was_reworded() { " (reworded)" } else { "" }
  outcome = outcome_of(point).label.upper_ascii()
  page.add("{indent}#{number} {point.author.title} {role}{mark}: {outcome}\n")

  // Every line of a reader's words is marked with ">", so none can pass for one of the relay's.
  more = "{indent}│        > "
  add_wrapped(edit page, "{indent}│  said  > ", more, point.text)
  if point.accepted_summary() is some(summary) {
    add_wrapped(edit page, "{indent}│  heard > ", more, summary)
  }

  if debate.is_over and point.is_open() {
    page.add("{indent}│  The debate ended with this point still open.\n")
  }

  for index in number..debate.points.size {
    if debate.points[index].rebuts == number {
      page.add("{indent}│\n")

      // allow(deep-input): a debate has at most 100 points
      add_branch(edit page, debate, index + 1, depth + 1)
    }
  }
}

fn add_wrapped(edit page: Text, first_prefix: Str, later_prefix: Str, text: Str) {
  for index, row in margin.wrap(text, line_width - margin.most_columns(first_prefix)) {
    page.add("{if index == 0 { first_prefix } else { later_prefix }}{row}\n")
  }
}
