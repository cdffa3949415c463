const no_votes: List<Tally> = [Tally {}, Tally {}, Tally {}]

// Makes a line of readers named "0", "1" and so on, from answers such as "YES! NO SKIP".
fn line_of(sheets: [Str]) -> List<Reader> {
  List.filled_by(sheets.size, i => Reader { key: "{i}", answers: sheets[i].words().map(answer_of) })
}

fn answer_of(word: Str) -> Answer {
  Answer.all.first_where(answer => answer.word == word) else panic("that isn't an answer")
}

// Returns each pair as its yes reader, its no reader and its question.
fn pairs_of(sheets: [Str], tallies: [Tally] = no_votes) -> List<Text> {
  pair_up(line_of(sheets), tallies).map(it => "{it.yes.key} {it.no.key} on {it.question}")
}

expect pairs_of([]) == []
expect pairs_of(["NO YES NO", "YES YES NO"]) == ["1 0 on 0"]

test "readers aren't paired without both a difference and common ground" {
  expect pairs_of(["YES NO YES", "YES! NO! YES"]) == []
  expect pairs_of(["YES NO YES", "NO YES NO"]) == []
  expect pairs_of(["YES NO SKIP", "NO YES SKIP"]) == []
  expect pairs_of(["YES NO YES", "YES NO SKIP"]) == []
}

test "a pair debates its sharpest difference, or the first of two that are as sharp" {
  expect pairs_of(["YES NO! YES", "NO YES! YES"]) == ["1 0 on 1"]
  expect pairs_of(["YES NO! YES", "NO! YES YES"]) == ["0 1 on 0"]
}

test "a sharper difference or more common ground beats a longer wait" {
  expect pairs_of(["YES YES YES", "NO YES YES", "NO! YES YES"]) == ["0 2 on 0"]
  expect pairs_of(["YES YES YES", "NO NO YES", "NO YES YES"]) == ["0 2 on 0"]
  expect pairs_of(["YES YES YES", "NO YES YES", "NO YES YES"]) == ["0 1 on 0"]
}

test "unusual common ground beats what everyone believes" {
  (popular, unpopular) = (Tally { yes: 90, no: 10 }, Tally { yes: 10, no: 90 })
  sheets = ["YES YES YES", "NO YES SKIP", "NO SKIP YES"]
  expect pairs_of(sheets, [Tally {}, popular, unpopular]) == ["0 2 on 0"]
  expect pairs_of(sheets, [Tally {}, unpopular, popular]) == ["0 1 on 0"]
}

// Whether these two are paired if just one of them needs a close match.
fn are_paired_as_close(first: Str, second: Str) -> Bool {
  var line = line_of([first, second])
  line[each(0, 1)].needs_close_match = true
  not pair_up(line, List.filled(line[0].answers.size, Tally {})).is_empty()
}

test "a close match agrees more than it differs, and has a strong feeling on some difference" {
  expect are_paired_as_close("YES! YES YES", "NO YES YES")
  expect are_paired_as_close("YES YES YES NO NO", "NO NO! YES NO NO")
  expect are_paired_as_close("YES! YES YES SKIP YES", "NO YES YES NO SKIP")
  expect not are_paired_as_close("YES YES! YES!", "NO YES! YES!")
  expect not are_paired_as_close("YES YES YES YES!", "NO YES YES SKIP")
  expect not are_paired_as_close("YES! YES SKIP", "NO! YES SKIP")
  expect not are_paired_as_close("YES! YES YES YES", "NO! NO YES YES")
}

test "nobody is paired twice, and no two who could be paired are left waiting" (
  sheets: List<[Answer; 3]>,
  votes: [(u32, u32); 3],
) {
  line = List.filled_by(sheets.size, i => Reader { key: "{i}", answers: copy sheets[i][..] })
  pairs = pair_up(line, votes.map(((yes, no)) => Tally { yes, no }))

  var paired = Set<Text>()
  for it in pairs {
    expect line.has(it.yes) and line.has(it.no)
    expect paired.add(it.yes.key) and paired.add(it.no.key)
  }

  left = line.filter(reader => not paired.has(reader.key))
  expect left.all(a => left.all(b => pair(a, b) is none))
}

// ## A plain version of the rules in README.md and NOTES.md

table strength(answer: Answer) -> Int {
  :strong_yes or :strong_no => 2
  :yes or :no               => 1
  :skip                     => 0
}

fn plain_score(a: Reader, b: Reader, tallies: [Tally]) -> Int {
  var sharpest = 0, rarity = 0
  for i, tally in tallies {
    (mine, theirs) = (a.answers[i], b.answers[i])
    if mine is :skip or theirs is :skip { continue }
    is_yes = mine is :yes | :strong_yes
    if is_yes == (theirs is :yes | :strong_yes) {
      dissenters = if is_yes { tally.no } else { tally.yes }
      rarity += (1_000 * (dissenters + 1)).ceil_div(tally.yes + tally.no + 2)
    } else {
      sharpest = max(sharpest, strength(mine) + strength(theirs))
    }
  }

  sharpest * rarity
}

fn is_plainly_close(a: Reader, b: Reader) -> Bool {
  both = List
    .filled_by(a.answers.size, i => [a.answers[i], b.answers[i]])
    .filter(two => not two.has(:skip))
  differences = both.filter(two => two.count(it => it is :yes | :strong_yes) == 1)
  both.size - differences.size > differences.size
    and differences.any(two => two.any(it => strength(it) == 2))
}

test "whoever has waited longest gets their best partner, and a tie goes to the longer wait" (
  sheets: List<[Answer; 4]>,
  votes: [(u8, u8); 4],
  needs: List<Bool>,
) {
  var line = List.filled_by(sheets.size, i => Reader { key: "{i}", answers: copy sheets[i][..] })
  if each(false, true) {
    for i, edit reader in line { reader.needs_close_match = needs.get(i) != false }
  }

  tallies = votes.map(((yes, no)) => Tally { yes, no })
  pairs = pair_up(line, tallies).map(it => Set.of([copy it.yes.key, copy it.no.key]))

  var expected = List<Set<Text>>()
  while not line.is_empty() {
    reader = line.remove(0)
    scores = line.map(other => {
      must_be_close = reader.needs_close_match or other.needs_close_match
      if must_be_close and not is_plainly_close(reader, other) { return 0 }
      plain_score(reader, other, tallies)
    })

    if scores.max() is some(best) and best > 0 and scores.find(best) is some(at) {
      expected.push(Set.of([reader.key, line.remove(at).key]))
    }
  }

  expect pairs == expected
}
