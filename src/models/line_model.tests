// A plain version of the line, written from README.md and NOTES.md. It uses none of the relay's
// code, so that line_driver.tests can compare the two. Readers are numbered in order of arrival,
// and times are in hours.
import time

type Fate = waiting | gone | paired(news: List<Text>, goes_first: Bool)

// `sheet` has the word that they typed for each question.
data Member {
  sheet: Map<Text, Text>,
  joined: Int,
  calls: Int = 1,
  hold_ends: Int? = none,
  fate: Fate = :waiting,
}

pub type LineModel {
  start: Moment,
  holds_per_day: Int,
  pub readonly questions: List<Text>,
  now: Int = 0,
  members: List<Member> = [],
  hold_times: List<Int> = [],
}

pub fn LineModel.new(start: Moment, holds_per_day: Int, questions: [Text]) -> LineModel {
  LineModel { start, holds_per_day, questions }
}

pub fn LineModel.is_waiting(self, reader: Int) -> Bool { @members[reader].fate is :waiting }

pub fn LineModel.goes_first(self, reader: Int) -> Bool { @members[reader].fate is :paired(_, true) }

// Returns what RESUME tells this reader, or none if their code is refused.
pub fn LineModel.status(self, reader: Int) -> List<Text>? {
  match @members[reader].fate {
    :gone => none
    :paired(news, _) => news
    :waiting => {
      answered = @questions.count(question => @word(reader, question) != "SKIP")
      waiting: List<Text> = ["WAITING {answered}/{@questions.size}"]
      waiting + @held_line(reader)
    }
  }
}

fn LineModel.held_line(self, reader: Int) -> List<Text> {
  ends = @members[reader].hold_ends else return []
  ["HELD {time.format(@start + 1h * ends)[..10]}"]
}

pub fn LineModel.join(edit self, words: [Text]) {
  sheet = Map.of_pairs(List.filled_by(words.size, i => (copy @questions[i], copy words[i])))
  @members.push(Member { sheet, joined: @now })
}

// Returns the reply, or none if it's refused.
pub fn LineModel.later(edit self, reader: Int) -> List<Text>? {
  if @hold_times.count(at => @now - at < 24) >= @holds_per_day { return none }
  @hold_times.push(@now)
  @members[reader].hold_ends = @now + 7 * 24
  @held_line(reader)
}

pub fn LineModel.leave(edit self, reader: Int) { @members[reader].fate = :gone }

pub fn LineModel.call(edit self, reader: Int) { @members[reader].calls += 1 }

pub fn LineModel.hang_up(edit self, reader: Int) {
  @members[reader].calls -= 1
  @wait(0)
}

pub fn LineModel.restart(edit self, questions: [Text]) {
  @questions = questions
  @hold_times = []
  for edit member in @members { member.calls = 0 }

  @wait(0)
}

pub fn LineModel.wait(edit self, hours: Int) {
  @now += hours
  for edit member in @members {
    if member.hold_ends is some(ends) and ends <= @now { member.hold_ends = none }
    if member.fate is :waiting and member.calls == 0 and member.hold_ends is none {
      member.fate = :gone
    }
  }
}

// ## Rounds

pub fn LineModel.run_round(edit self) {
  everyone = List.filled_by(@members.size, reader => reader)
  @pair_among(everyone.filter(it => @members[it].calls > 0), is_second_pass: false)
  @pair_among(everyone.filter(it => @members[it].hold_ends is not none), is_second_pass: true)
}

fn LineModel.pair_among(edit self, readers: [Int], is_second_pass: Bool) {
  var free = readers.filter(reader => @is_waiting(reader))
  while not free.is_empty() {
    reader = free.remove(0)
    scores = free.map(other => {
      have_waited = [reader, other].all(it => @now - @members[it].joined >= 24)
      if is_second_pass and not have_waited and not @are_close(reader, other) { return 0 }
      @score(reader, other)
    })

    if scores.max() is some(best) and best > 0 and scores.find(best) is some(at) {
      partner = free.remove(at)
      @members[reader].fate = @fate_with(reader, partner)
      @members[partner].fate = @fate_with(partner, reader)
    }
  }
}

fn LineModel.word(self, reader: Int, question: Str) -> Text {
  @members[reader].sheet.get(question) else "SKIP"
}

// Returns "yes", "no" or "skip".
fn LineModel.side(self, reader: Int, question: Str) -> Text {
  @word(reader, question).trim_suffix("!").lower_ascii()
}

fn LineModel.votes(self, question: Str, side: Str) -> Int {
  List.filled_by(@members.size, reader => @side(reader, question)).count(it => it == side)
}

fn LineModel.all_votes(self, question: Str) -> Int {
  @votes(question, "yes") + @votes(question, "no")
}

fn LineModel.agreements(self, a: Int, b: Int) -> List<Text> {
  @questions.filter(it => @side(a, it) != "skip" and @side(a, it) == @side(b, it))
}

fn LineModel.differences(self, a: Int, b: Int) -> List<Text> {
  @questions.filter(it => [@side(a, it), @side(b, it)].sorted().join(" ") == "no yes")
}

fn LineModel.strong_feelings(self, a: Int, b: Int, question: Str) -> Int {
  [a, b].count(reader => @word(reader, question).ends_with("!"))
}

fn LineModel.are_close(self, a: Int, b: Int) -> Bool {
  @agreements(a, b).size > @differences(a, b).size
    and @differences(a, b).any(it => @strong_feelings(a, b, it) > 0)
}

fn LineModel.score(self, a: Int, b: Int) -> Int {
  sharpest = @differences(a, b).map(it => 2 + @strong_feelings(a, b, it)).max() else 0
  sharpest * @agreements(a, b).sum(it => {
    dissenters = @all_votes(it) - @votes(it, @side(a, it))
    (1_000 * (dissenters + 1)).ceil_div(@all_votes(it) + 2)
  })
}

fn LineModel.fate_with(self, reader: Int, partner: Int) -> Fate {
  question =
    @differences(reader, partner).sorted_by(it => -@strong_feelings(reader, partner, it))[0]
  is_yes = @side(reader, question) == "yes"
  stances = [reader, partner].map(it => {
    "{if @word(it, question).ends_with("!") { "a strong " } else { "" }}{@side(it, question)}"
  })

  title = if is_yes { "Yes" } else { "No" }
  var news: List<Text> = ["PAIRED {question}"]
  news.push("SIDE {title}. You said {stances[0]}, and your partner said {stances[1]}.")
  for it in @agreements(reader, partner) {
    side = @side(reader, it)
    news.push("COMMON {it} Both say {side}, like {@votes(it, side)} of {@all_votes(it)} readers.")
  }

  (is_here, is_partner_here) = (@members[reader].calls > 0, @members[partner].calls > 0)
  :paired(news, if is_here == is_partner_here { is_yes } else { is_here })
}
