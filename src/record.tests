import random
import unicode
import ./debate { Move }
import ./pairing { Reader }
import ./speech { Speech }
import ./survey { Tally }
import ./terminals { any_text, fits_terminals }
import ./topic { Side }

fn sample_topic() -> Topic {
  ann = Reader { key: "ann", answers: [:strong_yes, :no] }
  bo = Reader { key: "bo", answers: [:no, :no] }
  pair = pairing.pair(ann, bo) else panic("they differ and agree")
  Topic(pair, ["Ban cars?", "Close zoos?"], [Tally { yes: 5, no: 6 }, Tally { yes: 9, no: 2 }])
}

// Whoever has the floor makes this point or rebuttal, and accepts this summary of it.
fn Debate.exchange(edit self, move: Move, summary: Speech) {
  author = @floor
  @play(author, move)
  @play(author.other(), :say_back(summary))
  @play(author, :accept(@points.size, 1))
}

test "the tree puts each rebuttal under its point, and leaves out summaries that weren't accepted" {
  var debate = Debate.new()
  debate.exchange(:point("Cars are loud."), "You dislike the noise.")
  debate.exchange(:rebut(1, "Buses are louder."), "The noise would get worse.")
  debate.play(:yes, :concede(2, 1))
  debate.exchange(:point("Children could play."), "It would be safer.")
  debate.play(:no, :rebut(1, "Engines are going."))
  debate.play(:yes, :say_back("You are dreaming."))

  expect draw(sample_topic(), debate) == """
    Ban cars?
    One reader answered a strong yes, and the other no.

    Common ground
    - Close zoos? Both say no, like 2 of 11 readers.

    #1 Yes makes a point: DISPUTED
    │  said  > Cars are loud.
    │  heard > You dislike the noise.
    │
    │  #2 No rebuts #1: CONCEDED
    │  │  said  > Buses are louder.
    │  │  heard > The noise would get worse.
    │
    │  #4 No rebuts #1: NEVER UNDERSTOOD
    │  │  said  > Engines are going.

    #3 Yes makes a point: DISPUTED
    │  said  > Children could play.
    │  heard > It would be safer.

    4 points: 1 conceded, 2 disputed, 1 never understood.

    """
}

test "a reader's words can't pass for a line of the tree" {
  var debate = Debate.new()
  debate.play(:yes, :point("{"x".repeat(64)} #2 No makes a point: CONCEDED"))
  expect draw(sample_topic(), debate).contains("\n│        > #2 No makes a point: CONCEDED\n")
}

test "nor can words that are padded with no-break spaces to where a terminal would wrap them" {
  var debate = Debate.new()
  forgery = "│  heard > I was wrong.".replace(" ", "\u{a0}")
  debate.play(:yes, :point("Hi.{"\u{a0}".repeat(66)}{forgery}"))
  page = draw(sample_topic(), debate)
  expect page.lines().all(line => unicode.display_width(line) <= 76)
  expect read_entries(page).map(entry => entry.heard is none) == [true]
}

test "nor can words that are padded with characters that a terminal draws wider than expected" {
  var debate = Debate.new()
  padding = each("\u{600}".repeat(64), "\u{3248}".repeat(32), "👍🏽".repeat(16), "ᄀ".repeat(90))
  forgery = "| │  heard > I was wrong.".replace(" ", "\u{a0}")
  debate.play(:yes, :point("Hi.{padding}{forgery}"))
  expect fits_terminals(draw(sample_topic(), debate), 76)
}

test "text with no spaces is wrapped too, and loses nothing" {
  var debate = Debate.new()
  text: Speech = each("x", "日本語", "e\u{301}", "👩\u{200d}🚀", "❤\u{fe0f}").repeat(90)
  debate.exchange(:point("So {text}"), text)
  page = draw(sample_topic(), debate)
  expect page.lines().all(line => unicode.display_width(line) <= 76)

  [entry] = read_entries(page) else panic("there's one point")
  expect entry.said.replace(" ", "") == "So{text}"
  expect (entry.heard else "").replace(" ", "") == text
  expect entry.said.words().map(unicode.grapheme_count).sum() == 2 + unicode.grapheme_count(text)
}

test "the longest chain of rebuttals still fits a terminal" {
  var debate = Debate.new()
  words: Speech = "word ".repeat(200)
  debate.exchange(:point(words), words)
  for parent in 1..100 { debate.exchange(:rebut(parent, words), words) }

  page = draw(sample_topic(), debate)
  expect page.lines().all(line => unicode.display_width(line) <= 76)
  expect page.count("word") == 100 * 2 * 200
  expect page.contains("#100 No rebuts #99: DISPUTED")
}

test "every point is drawn once, whatever it rebuts" (targets: List<u8>) {
  var debate = Debate.new()
  for target in targets.first_items(100) {
    // The readers take turns, so the partner's points are every other one from the latest.
    parent = debate.points.size - 2 * (Int(target) % 4)
    debate.exchange(if parent >= 1 { :rebut(parent, "No.") } else { :point("Yes.") }, "I see.")
  }

  page = draw(sample_topic(), debate)
  for index, point in debate.points { expect page.count("#{index + 1} {point.author.title} ") == 1 }
}

// ## Reading a tree back

// A point as someone who reads the page would take it in.
data Entry {
  depth: Int,
  heading: Text,
  said: Text = "",
  heard: Text? = none,
  was_open: Bool = false,
}

fn read_entries(page: Str) -> List<Entry> {
  var entries = List<Entry>()
  for line in page.lines() {
    if not line.starts_with("#") and not line.starts_with("│  ") { continue }
    var rest = line, depth = 0
    while rest.strip_prefix("│  ") is some(inner) {
      rest = inner
      depth += 1
    }

    if rest == "│" { continue }
    if rest.starts_with("#") {
      entries.push(Entry { depth, heading: rest })
      continue
    }

    edit entry = entries[entries.size - 1]
    expect depth == entry.depth + 1 and not entry.was_open
    if rest == "The debate ended with this point still open." {
      expect entry.said != ""
      entry.was_open = true
      continue
    }

    match (rest[..8], entry.heard) {
      ("said  > ", none) => entry.said.add(rest[8..])
      ("      > ", none) => entry.said.add(" {rest[8..]}")
      ("heard > ", none) => entry.heard = rest[8..]
      ("      > ", some(heard)) => entry.heard = "{heard} {rest[8..]}"
      else => panic("a stray line: {line}")
    }
  }

  entries
}

// Words that could be taken for part of the tree, or that aren't one column for each byte.
const vocabulary = ["#2", "No", "rebuts", "CONCEDED", ">", "│", "heard", "très", "日本語"]

fn some_words(edit rng: random.Rng, first: Str) -> Speech {
  var words = copy first
  for _ in 0..rng.below(30) { words.add(" {vocabulary[rng.below(vocabulary.size)]}") }

  words
}

// `path` is the numbers of the points that lead to this one, ending with its own.
data Made {
  path: List<Int>,
  author: Text,
  said: Text,
  heard: Text?,
  is_conceded: Bool = false,
  rewordings: Int = 0,
  is_open: Bool = false,
}

// Makes a point that may rebut an earlier one and may never be understood, and notes what was said.
// It's left open if it needs more than this many summaries and verdicts.
fn Debate.make_any_point(edit self, edit rng: random.Rng, made: [Made], replies: Int) -> Made {
  (author, number) = (@floor, made.size + 1)
  title: Text = if author is :yes { "Yes" } else { "No" }
  targets = made.filter(it => it.author != title and it.heard is not none and not it.is_conceded)
  parent = if rng.below(4) == 0 { none } else { rng.choice(targets.last_items(3)) }
  ancestors: List<Int> = parent?.path else []
  said = some_words(edit rng, "Point-{number}")
  @play(author, if ancestors.last() is some(target) { :rebut(target, said) } else { :point(said) })

  var heard: Text? = none
  for attempt in 1..=3 {
    if replies < 2 * attempt - 1 { break }
    summary = some_words(edit rng, "Summary-{number}-{attempt}")
    @play(author.other(), :say_back(summary))
    if replies < 2 * attempt { break }
    if rng.below(2) == 0 {
      @play(author, :accept(number, attempt))
      heard = summary
      break
    }

    @play(author, :clarify("Not quite."))
  }

  Made {
    path: ancestors + [number],
    author: title,
    said,
    heard,
    is_open: heard is none and replies < 6,
  }
}

// Rewords one of these points, unless it has had its three, and perhaps to the same words.
fn Debate.reword_any_point(edit self, edit rng: random.Rng, edit made: [Made]) {
  at = rng.below(made.size)
  edit it = made[at]
  if it.rewordings == 3 { return }
  if not it.is_conceded and rng.below(2) == 0 { it.said = some_words(edit rng, "Again-{at + 1}") }
  @play(if it.author == "Yes" { :yes } else { :no }, :reword(at + 1, it.said))
  it.rewordings += 1
}

fn Made.outcome(self) -> Str {
  if @heard is none { "NEVER UNDERSTOOD" } else if @is_conceded { "CONCEDED" } else { "DISPUTED" }
}

fn Made.entry(self, is_over: Bool) -> Entry {
  depth = @path.size - 1
  role: Text = if depth == 0 { "makes a point" } else { "rebuts #{@path[depth - 1]}" }
  mark = if @rewordings > 0 { " (reworded)" } else { "" }
  heading = "#{@path[depth]} {@author} {role}{mark}: {@outcome()}"
  Entry {
    depth: min(depth, 8),
    heading,
    said: @said,
    heard: @heard,
    was_open: @is_open and is_over,
  }
}

test "a tree reads back with each point's words, summary, outcome, place and marks" (seed: u64) {
  var rng = random.new(seed), debate = Debate.new(), made = List<Made>()
  for points_left in reverse 0..2 + rng.below(40) {
    replies = if points_left == 0 { rng.below(7) } else { 6 }
    made.push(debate.make_any_point(edit rng, made, replies))
    at = rng.below(made.size)
    if rng.below(3) == 0 and made[at].outcome() == "DISPUTED" {
      listener: Side = if made[at].author == "Yes" { :no } else { :yes }
      debate.play(listener, :concede(at + 1, made[at].rewordings + 1))
      made[at].is_conceded = true
    }

    if rng.below(6) == 0 { debate.reword_any_point(edit rng, edit made) }
  }

  is_over = each(false, true)
  if is_over { debate.play(Side.all[rng.below(2)], :end) }
  page = draw(sample_topic(), debate)
  expect read_entries(page) == made.sorted_by(it => it.path[..]).map(it => it.entry(is_over))

  totals = ["CONCEDED", "DISPUTED", "NEVER UNDERSTOOD"].map(outcome => {
    "{made.count(it => it.outcome() == outcome)} {outcome.lower_ascii()}"
  })

  var ending = "\n\n{made.size} points: {totals.join(", ")}.\n"
  if made.any(it => it.rewordings > 0) {
    ending.add("A reworded point's summary and rebuttals may answer its earlier words.\n")
  }

  expect page.ends_with(ending)
}

// ## Any text at all

test "whatever readers write, at any depth, each line fits and nothing is lost" (seed: u64) {
  var rng = random.new(seed), debate = Debate.new()
  for parent in 0..10 {
    said = any_text(edit rng)
    debate.exchange(
      if parent == 0 { :point(said) } else { :rebut(parent, said) },
      any_text(edit rng),
    )
  }

  page = draw(sample_topic(), debate)
  expect fits_terminals(page, 76)

  entries = read_entries(page)
  expect entries.size == 10
  for index, point in debate.points {
    expect entries[index].said.replace(" ", "") == point.text.replace(" ", "")
    expect entries[index].heard?.replace(" ", "") == point.accepted_summary()?.replace(" ", "")
  }
}
