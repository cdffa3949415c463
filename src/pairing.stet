// Decides who debates whom, and about what.
import ./survey { Answer, Tally }

// `answers` has one for each question.
pub data Reader { key: Text, answers: List<Answer>, needs_close_match: Bool = false }

// The claims use these, so that they don't depend on the numbers that the code compares.
pub spec fn says_yes(answer: Answer) -> Bool { answer is :yes | :strong_yes }
pub spec fn says_no(answer: Answer) -> Bool { answer is :no | :strong_no }

pub spec fn are_alike(a: Answer, b: Answer) -> Bool {
  (says_yes(a) and says_yes(b)) or (says_no(a) and says_no(b))
}

spec fn are_opposite(a: Answer, b: Answer) -> Bool {
  (says_yes(a) and says_no(b)) or (says_no(a) and says_yes(b))
}

// Two readers, and the positions of the question that they debate and of those that they agree on.
pub type Pair {
  pub readonly yes: Reader,
  pub readonly no: Reader,
  pub readonly question: Size,
  pub readonly common_ground: List<Size>,
}
  claim @question < @yes.answers.size and @yes.answers.size == @no.answers.size
  // **A pair has opposite answers on its question, and agrees on at least one other.**
  claim says_yes(@yes.answers[@question]) and says_no(@no.answers[@question])
  claim @common_ground.size >= 1
  claim every other in @common_ground {
    other != @question
      and other < @yes.answers.size
      and are_alike(@yes.answers[other], @no.answers[other])
  }

fn agree(a: Answer, b: Answer) -> Bool { a.leaning * b.leaning > 0 }

// How far apart two opposite answers are, from 2 to 4, or 0 if they aren't opposite.
fn sharpness(a: Answer, b: Answer) -> Int {
  if a.leaning * b.leaning < 0 { (a.leaning - b.leaning).abs() } else { 0 }
}

// Pairs two readers on the first of their sharpest differences.
pub fn pair(a: Reader, b: Reader) -> Pair? {
  require a.answers.size == b.answers.size
  claim if result is some(found) {
    (found.yes == a and found.no == b) or (found.yes == b and found.no == a)
  }

  // Any two readers who meet the rule can be paired.
  claim if result is none {
    (every i in 0..a.answers.size { not are_opposite(a.answers[i], b.answers[i]) })
      or (every i in 0..a.answers.size { not are_alike(a.answers[i], b.answers[i]) })
  }

  var question: Size = 0, sharpest = 0, common_ground = List<Size>()
  for i in 0..a.answers.size {
    invariant if sharpest == 0 {
      every done in 0..i { not are_opposite(a.answers[done], b.answers[done]) }
    }

    invariant if common_ground.is_empty() {
      every done in 0..i { not are_alike(a.answers[done], b.answers[done]) }
    }

    if agree(a.answers[i], b.answers[i]) { common_ground.push(i) }
    if sharpness(a.answers[i], b.answers[i]) > sharpest {
      question = i
      sharpest = sharpness(a.answers[i], b.answers[i])
    }
  }

  if sharpest == 0 or common_ground.is_empty() { return none }
  if a.answers[question].leaning > 0 {
    Pair { yes: a, no: b, question, common_ground }
  } else {
    Pair { yes: b, no: a, question, common_ground }
  }
}

// How good a pair two readers would make: their sharpest difference, times the total rarity of the
// answers that they share. It's 0 if they can't be paired. `rarities` is that of each of a's
// answers.
fn score(a: [Answer], b: [Answer], rarities: [Int]) -> Int {
  var sharpest = 0, shared_rarity = 0
  for i, answer in a {
    sharpest = max(sharpest, sharpness(answer, b[i]))
    if agree(answer, b[i]) { shared_rarity += rarities[i] }
  }

  sharpest * shared_rarity
}

// Whether two readers agree more than they differ, and one of them feels strongly about a
// difference.
fn are_close(a: [Answer], b: [Answer]) -> Bool {
  var agreements = 0, differences = 0, sharpest = 0
  for i, answer in a {
    if agree(answer, b[i]) { agreements += 1 }
    if sharpness(answer, b[i]) > 0 { differences += 1 }
    sharpest = max(sharpest, sharpness(answer, b[i]))
  }

  agreements > differences and sharpest > 2
}

fn may_pair(a: Reader, b: Reader) -> Bool {
  not (a.needs_close_match or b.needs_close_match) or are_close(a.answers, b.answers)
}

// Goes down the line from whoever has waited longest, and gives each reader the best partner who is
// still free, and is close if either needs that. A tie goes to the one who has waited longer.
pub fn pair_up(line: [Reader], tallies: [Tally]) -> List<Pair> {
  require line.all(reader => reader.answers.size == tallies.size)
  claim every found in result { line.has(found.yes) and line.has(found.no) }

  var pairs = List<Pair>(), is_taken = List.filled(line.size, false)
  for at, reader in line {
    if is_taken[at] { continue }
    rarities = List.filled_by(tallies.size, i => tallies[i].rarity(reader.answers[i]))
    var partner: Size? = none, best_score = 0
    for other in at + 1..line.size {
      if is_taken[other] { continue }
      other_score = score(reader.answers, line[other].answers, rarities)
      if other_score > best_score and may_pair(reader, line[other]) {
        partner = other
        best_score = other_score
      }
    }

    chosen = partner else continue
    is_taken[chosen] = true
    pairs.push(pair(reader, line[chosen]) else panic("readers with a score can be paired"))
  }

  pairs
}
