import ./debate { Move }
import ./pairing { Reader }
import ./speech { Speech }
import ./survey { Tally }

fn sample_topic() -> Topic {
  ann = Reader { key: "ann", answers: [:strong_yes, :no] }
  bo = Reader { key: "bo", answers: [:no, :no] }
  pair = pairing.pair(ann, bo) else panic("they differ and agree")
  Topic(pair, ["Ban cars?", "Close zoos?"], [Tally { yes: 5, no: 6 }, Tally { yes: 9, no: 2 }])
}

// Whoever has the floor makes this point or rebuttal, and accepts this summary of it.
fn Debate.exchange(edit self, move: Move, summary: Speech) {
  author = @floor
  @play(author, move)
  @play(author.other(), :say_back(summary))
  @play(author, :accept(@points.size, 1))
}

test "the tree puts each rebuttal under its point, and leaves out summaries that weren't accepted" {
  var debate = Debate.new()
  debate.exchange(:point("Cars are loud."), "You dislike the noise.")
  debate.exchange(:rebut(1, "Buses are louder."), "The noise would get worse.")
  debate.play(:yes, :concede(2))
  debate.exchange(:point("Children could play."), "It would be safer.")
  debate.play(:no, :rebut(1, "Engines are going."))
  debate.play(:yes, :say_back("You are dreaming."))

  expect draw(sample_topic(), debate) == """
    Ban cars?
    One reader answered a strong yes, and the other no.

    Common ground
    - Close zoos? Both say no, like 2 of 11 readers.

    #1 Yes makes a point: DISPUTED
    │  said  > Cars are loud.
    │  heard > You dislike the noise.
    │
    │  #2 No rebuts #1: CONCEDED
    │  │  said  > Buses are louder.
    │  │  heard > The noise would get worse.
    │
    │  #4 No rebuts #1: NEVER UNDERSTOOD
    │  │  said  > Engines are going.

    #3 Yes makes a point: DISPUTED
    │  said  > Children could play.
    │  heard > It would be safer.

    4 points: 1 conceded, 2 disputed, 1 never understood.

    """
}

test "a reader's words can't pass for a line of the tree" {
  var debate = Debate.new()
  debate.play(:yes, :point("{"x".repeat(64)} #2 No makes a point: CONCEDED"))
  expect draw(sample_topic(), debate).contains("\n│        > #2 No makes a point: CONCEDED\n")
}

test "the longest chain of rebuttals still fits a terminal" {
  var debate = Debate.new()
  words: Speech = "word ".repeat(200)
  debate.exchange(:point(words), words)
  for parent in 1..100 { debate.exchange(:rebut(parent, words), words) }

  page = draw(sample_topic(), debate)
  expect page.lines().all(line => unicode.display_width(line) <= 76)
  expect page.count("word") == 100 * 2 * 200
  expect page.contains("#100 No rebuts #99: DISPUTED")
}

test "every point is drawn once, whatever it rebuts" (targets: List<u8>) {
  var debate = Debate.new()
  for target in targets.first_items(100) {
    // The readers take turns, so the partner's points are every other one from the latest.
    parent = debate.points.size - 2 * (Int(target) % 4)
    debate.exchange(if parent >= 1 { :rebut(parent, "No.") } else { :point("Yes.") }, "I see.")
  }

  page = draw(sample_topic(), debate)
  for index, point in debate.points { expect page.count("#{index + 1} {point.author.title} ") == 1 }
}
