// The points that two readers make, and the rules for making them.
//
// Whoever has the floor makes a point, and the listener says it back. If the author accepts that
// summary, the floor goes to the listener. If the author turns down three, the point was never
// understood and the author keeps the floor, so a bad summary is never a way to get a word in.
import server/store
import ./refusal { Refusal }
import ./speech { Speech }
import ./topic { Side }

pub const max_points = 100
pub const max_attempts = 3
const max_rewordings = 3

// How many summaries of a point there have been.
pub type Attempts = Int where 0 <= it <= max_attempts

pub type Rewordings = Int where 0 <= it <= max_rewordings

pub type Stage =
  | unheard                      // It's waiting for a summary.
  | said_back(summary: Speech)   // It's waiting for the author's verdict on this one.
  | understood(summary: Speech)  // The author accepted this summary.
  | conceded(summary: Speech)    // And then the listener conceded.
  | never_understood

// Points are numbered from 1. `rebuts` is the number of this one's parent in the tree.
pub data Point {
  author: Side,
  text: Speech,
  rebuts: Int?,
  stage: Stage = :unheard,
  attempts: Attempts = 0,
  rewordings: Rewordings = 0,
}

pub fn Point.accepted_summary(self) -> Speech? {
  claim if @stage is :understood(summary) | :conceded(summary) {
    result == summary
  } else {
    result is none
  }

  match @stage {
    :understood(summary) | :conceded(summary) => summary
    :unheard | :said_back(_) | :never_understood => none
  }
}

// The number of its latest words. The first are wording 1.
pub fn Point.wording(self) -> Int { @rewordings + 1 }

pub fn Point.was_reworded(self) -> Bool { @rewordings > 0 }

pub fn Point.is_open(self) -> Bool { @stage is :unheard | :said_back(_) }

// Whether this reader has said the point back fairly, and has yet to concede it.
pub fn Point.can_be_answered_by(self, side: Side) -> Bool {
  @author != side and @stage is :understood(_)
}

pub type Move =
  | point(text: Speech)
  | rebut(number: Int, text: Speech)
  | say_back(summary: Speech)
  | accept(number: Int, attempt: Int)  // It names a summary, so it can't land on a later one.
  | clarify(text: Speech)
  | concede(number: Int, wording: Int)  // It names a wording, so it can't land on a later one.
  | pass
  | end
  | reword(number: Int, text: Speech)
  | legacy_concede(number: Int)  // Earlier releases saved this. It's reported, but never played.

// Concessions were first saved as "concede", with no wording. A saved case can't gain a value, so
// that name stays with those, and the ones that have a wording are saved under another.
pub Move is store.Row { concede as "concede_wording", legacy_concede as "concede" }

pub type Debate {
  pub readonly points: List<Point> = [],
  pub readonly floor: Side = :yes,
  pub readonly was_passed: Bool = false,  // whether the floor came by a pass, and is still unused
  pub readonly is_over: Bool = false,
}
  claim @points.size <= max_points
  // **A rebuttal always answers an earlier point of the partner's, whose summary was accepted.**
  claim every index, point in @points {
    if point.rebuts is some(number) {
      1 <= number <= index
        and @points[number - 1].author != point.author
        and @points[number - 1].stage is :understood(_) | :conceded(_)
    }
  }
  // Nor can a rebuttal slip through as a new point, since nothing follows one that's still open.
  claim every index, point in @points { index == @points.size - 1 or not point.is_open() }
  claim if @points.last() is some(latest) and latest.is_open() { @floor == latest.author }
  claim every point in @points { point.stage is not :unheard or point.attempts < max_attempts }

pub Debate is store.Row

pub fn Debate.new(first: Side = :yes) -> Debate { Debate { floor: first } }

// Whether this move by this reader entitles a point to go from one stage to another.
spec fn is_fair_step(number: Int, before: Point, after: Point, side: Side, move: Move) -> Bool {
  is_author = side == before.author
  match (before.stage, after.stage) {
    (:unheard, :said_back(summary)) => not is_author and move == :say_back(summary)
    (:said_back(offered), :understood(accepted)) => {
      is_author and accepted == offered and move == :accept(number, before.attempts)
    }
    (:said_back(_), :unheard | :never_understood) => is_author and move is :clarify(_)
    (:understood(accepted), :conceded(kept)) => {
      not is_author and kept == accepted and move == :concede(number, before.rewordings + 1)
    }
    else => false
  }
}

// Whether this move is the author's rewording of this point, and changed only its words.
spec fn is_rewording(number: Int, before: Point, after: Point, side: Side, move: Move) -> Bool {
  side == before.author
    and move == :reword(number, after.text)
    and (after.stage, after.attempts) == (before.stage, before.attempts)
    and after.rewordings == before.rewordings + 1
}

// Whether this reader has had their summary of this point accepted, and hasn't conceded it.
spec fn has_earned(points: [Point], side: Side, number: Int) -> Bool {
  1 <= number <= points.size
    and points[number - 1].author != side
    and points[number - 1].stage is :understood(_)
}

// This is the only way to change a debate.
pub fn Debate.play(edit self, side: Side, move: Move) fails Refusal {
  spec before = old @points

  claim never panics
  claim if fails { self == old self }

  // **Only its author changes a point's words.** Only the listener can offer a summary or concede,
  // and only the author can accept a summary, which is then kept as it was offered.
  claim before.size <= @points.size <= before.size + 1
  claim every index, was in before {
    now = @points[index]
    has_same_words = (now.text, now.rewordings) == (was.text, was.rewordings)
    (now.author, now.rebuts) == (was.author, was.rebuts)
      and (now == was
        or (has_same_words and is_fair_step(index + 1, was, now, side, move))
        or is_rewording(index + 1, was, now, side, move))
  }

  // **Words that were conceded never change.**
  claim every index, was in before {
    if was.stage is :conceded(_) { @points[index].text == was.text }
  }

  // **A wording's number always means the same words,** so a reader concedes the ones they name.
  claim every index, was in before {
    now = @points[index]
    now.rewordings > was.rewordings or (now.rewordings, now.text) == (was.rewordings, was.text)
  }

  // A new point is what its author sent, and comes only from whoever has the floor.
  claim if @points.size > before.size {
    added = @points[before.size]
    is_fresh = added.stage is :unheard and added.rewordings == 0
    added.author == side and side == old @floor and is_fresh and match move {
      :point(text) => added.text == text and added.rebuts is none
      :rebut(number, text) => added.text == text and added.rebuts == number
      else => false
    }
  }

  // **The floor only changes hands when its holder accepts a summary or passes.**
  claim if @floor != old @floor { side == old @floor and move is :accept(_, _) | :pass }

  // A rebuttal passes exactly when it has been earned.
  claim if move is :rebut(number, _) {
    spec may_speak = not old @is_over
      and side == old @floor
      and before.size < max_points
      and before.all(point => not point.is_open())

    succeeds == (may_speak and has_earned(before, side, number))
      and succeeds == (@points.size > before.size)
  }

  // So does a concession of a point's latest wording, even after the end.
  claim if move is :concede(number, wording) {
    succeeds == (has_earned(before, side, number) and wording == before[number - 1].rewordings + 1)
      and if succeeds { @points[number - 1].stage is :conceded(_) }
  }

  // The listener can always offer a summary that's due, and the author can always accept it.
  claim if move is :say_back(summary) {
    succeeds == (not old @is_over and before.last()?.stage == :unheard and side != old @floor)
      and if succeeds { @points[before.size - 1].stage == :said_back(summary) }
  }

  claim if move is :accept(number, attempt) {
    spec is_offered = before.last() is some(latest)
      and latest.stage is :said_back(_)
      and (side, number, attempt) == (latest.author, before.size, latest.attempts)

    succeeds == (not old @is_over and is_offered)
      and if succeeds {
        @points[number - 1].stage is :understood(_) and @floor != side
      }
  }

  // **A rewording puts its words in the point that it names,** whoever has the floor and even after
  // the end, and leaves the debate where it was.
  claim if move is :reword(number, text) {
    spec may_reword = 1 <= number <= before.size
      and before[number - 1].author == side
      and before[number - 1].rewordings < 3
      and (before[number - 1].stage is not :conceded(_) or before[number - 1].text == text)

    succeeds == may_reword
      and (@floor, @was_passed, @is_over) == (old @floor, old @was_passed, old @is_over)
      and if succeeds {
        @points[number - 1].text == text
          and @points[number - 1].rewordings == before[number - 1].rewordings + 1
      }
  }

  // A reader can still concede afterward, since whatever they haven't conceded is shown as
  // disputed, and can reword what they wouldn't want published.
  if @is_over and move is not :concede(_, _) | :reword(_, _) { fail Refusal.debate_over }

  match move {
    :point(text) => @add_point(side, text, rebuts: none)
    :rebut(number, text) => @add_point(side, text, rebuts: number)
    :say_back(summary) => @say_back(side, summary)
    :accept(number, attempt) => @accept(side, number, attempt)
    :clarify(_) => @turn_down(side)
    :concede(number, wording) => @concede(side, number, wording)
    :pass => @pass(side)
    :end => @is_over = true
    :reword(number, text) => @reword(side, number, text)
    :legacy_concede(_) => fail Refusal.unknown
  }
}

// Returns what `play` would make of the debate, or none if it would refuse. A claim can't call a
// function that edits, so it calls this.
pub fn Debate.after(self, side: Side, move: Move) -> Debate? {
  var next = copy self
  next.play(side, move) catch _ { return none }
  next
}

// Fails unless this reader may rebut or concede the point with this number.
fn Debate.summary_earned_by(self, side: Side, number: Int) -> Speech fails Refusal {
  if not (1 <= number <= @points.size) { fail Refusal.no_such_point }
  point = @points[number - 1]
  if point.author == side { fail Refusal.own_point }
  match point.stage {
    :understood(summary) => summary
    :unheard | :said_back(_) if not @is_over => fail Refusal.say_it_back_first
    :unheard | :said_back(_) | :never_understood => fail Refusal.never_understood
    :conceded(_) => fail Refusal.already_conceded
  }
}

fn Debate.check_has_floor(self, side: Side) fails Refusal {
  if @points.last() is some(latest) and latest.is_open() {
    fail if latest.author == side { Refusal.not_now } else { Refusal.say_it_back_first }
  }

  if side != @floor { fail Refusal.not_your_turn }
}

fn Debate.add_point(edit self, side: Side, text: Speech, rebuts: Int?) fails Refusal {
  if rebuts is some(number) { _ = @summary_earned_by(side, number) }
  @check_has_floor(side)
  if @points.size >= max_points { fail Refusal.debate_full }
  @points.push(Point { author: side, text, rebuts })
  @was_passed = false
}

fn Debate.say_back(edit self, side: Side, summary: Speech) fails Refusal {
  if @points.is_empty() { fail Refusal.not_now }
  edit latest = @points[@points.size - 1]
  if latest.stage is not :unheard { fail Refusal.not_now }
  if latest.author == side { fail Refusal.own_point }
  latest.stage = :said_back(summary)
  latest.attempts += 1
}

// Returns the summary that's waiting for this reader's verdict.
fn Debate.summary_for(self, side: Side) -> Speech fails Refusal {
  latest = @points.last() else fail Refusal.not_now
  :said_back(summary) = latest.stage else fail Refusal.not_now
  if latest.author != side { fail Refusal.not_your_turn }
  summary
}

fn Debate.accept(edit self, side: Side, number: Int, attempt: Int) fails Refusal {
  summary = @summary_for(side)
  if number != @points.size or attempt != @points[number - 1].attempts { fail Refusal.old_summary }
  @points[number - 1].stage = :understood(summary)
  @floor = side.other()
}

fn Debate.turn_down(edit self, side: Side) fails Refusal {
  _ = @summary_for(side)
  edit latest = @points[@points.size - 1]
  latest.stage = if latest.attempts < max_attempts { :unheard } else { :never_understood }
}

fn Debate.concede(edit self, side: Side, number: Int, wording: Int) fails Refusal {
  summary = @summary_earned_by(side, number)
  edit point = @points[number - 1]
  if wording != point.wording() { fail Refusal.old_wording(number, point.wording()) }
  point.stage = :conceded(summary)
}

fn Debate.reword(edit self, side: Side, number: Int, text: Speech) fails Refusal {
  if not (1 <= number <= @points.size) { fail Refusal.no_such_point }
  edit point = @points[number - 1]
  if point.author != side { fail Refusal.not_your_point }
  if point.rewordings >= max_rewordings { fail Refusal.too_many_rewordings }

  // The record would say that the partner conceded the new words, which they never did.
  if point.stage is :conceded(_) and text != point.text { fail Refusal.words_conceded }
  point.text = text
  point.rewordings += 1
}

// Two passes in a row end the debate.
fn Debate.pass(edit self, side: Side) fails Refusal {
  @check_has_floor(side)
  @is_over = @was_passed
  @was_passed = true
  @floor = side.other()
}
