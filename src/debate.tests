// Yes has made point 1, and No has yet to say it back.
fn opened() -> Debate {
  var debate = Debate.new()
  debate.play(:yes, :point("Cars are loud."))
  debate
}

// Point 1 is understood, and No has the floor.
fn understood() -> Debate {
  var debate = opened()
  debate.play(:no, :say_back("You dislike the noise."))
  debate.play(:yes, :accept(1, 1))
  debate
}

test "a rebuttal waits until its summary is accepted" {
  var debate = opened()
  reply = each(Move.rebut(1, "Buses are louder."), Move.point("Buses are louder."))
  expect debate.play(:no, reply) fails :say_it_back_first
  debate.play(:no, :say_back("You hate drivers."))
  expect debate.play(:no, reply) fails :say_it_back_first
  debate.play(:yes, :clarify("Only the noise."))
  expect debate.play(:no, reply) fails :say_it_back_first
  debate.play(:no, :say_back("You dislike the noise."))
  debate.play(:yes, :accept(1, 2))
  debate.play(:no, reply)
  expect debate.points[0].accepted_summary() == "You dislike the noise."
  expect debate.points[1].text == "Buses are louder."
}

test "nobody can play both parts" {
  var debate = opened()
  expect debate.play(:yes, :say_back("I am right.")) fails :own_point
  debate.play(:no, :say_back("You are wrong."))
  expect debate.play(:no, :accept(1, 1)) fails :not_your_turn
  debate.play(:yes, :accept(1, 1))
  expect debate.play(:yes, :concede(1, 1)) fails :own_point
}

test "a summary can't be swapped while its verdict is on the way" {
  var debate = opened()
  debate.play(:no, :say_back("You dislike the noise."))
  expect debate.play(:no, :say_back("You hate drivers.")) fails :not_now
  debate.play(:yes, :clarify("Not quite."))
  debate.play(:no, :say_back("You hate drivers."))
  expect debate.play(:yes, :accept(1, 1)) fails :old_summary
}

test "after three bad summaries a point was never understood, and its author keeps the floor" {
  var debate = opened()
  for _ in 0..3 {
    debate.play(:no, :say_back("Whatever."))
    debate.play(:yes, :clarify("No."))
  }

  expect debate.points[0].stage is :never_understood
  expect debate.play(:no, :point("Buses are louder.")) fails :not_your_turn
  debate.play(:yes, :pass)
  expect debate.play(:no, each(Move.rebut(1, "So?"), Move.concede(1, 1))) fails :never_understood
}

test "a point can be conceded after it's rebutted, but not the other way round" {
  var debate = understood()
  debate.play(:no, :rebut(1, "Buses are louder."))
  debate.play(:no, :concede(1, 1))
  expect debate.points[0].stage == :conceded("You dislike the noise.")
  expect debate.play(:no, :rebut(1, "Even so.")) fails :already_conceded
}

test "a number has to be a point's" {
  var debate = understood()
  expect debate.play(:no, :concede(each(Int.min_value(), 0, 2), 1)) fails :no_such_point
  expect debate.play(:yes, :reword(each(Int.min_value(), 0, 2), "Hi.")) fails :no_such_point
}

test "only two passes in a row end the debate" {
  var debate = Debate.new()
  expect debate.play(:no, :pass) fails :not_your_turn
  debate.play(:yes, :pass)
  debate.play(:no, :point("Shops need drivers."))
  debate.play(:yes, :say_back("Trade would suffer."))
  debate.play(:no, :accept(1, 1))
  debate.play(:yes, :pass)
  expect not debate.is_over
  debate.play(:no, :pass)
  expect debate.is_over
}

test "either reader can end it, and then a point can be conceded but not rebutted" {
  var debate = understood()
  debate.play(each(Side.all), :end)
  expect debate.play(:no, :rebut(1, "Buses are louder.")) fails :debate_over
  debate.play(:no, :concede(1, 1))
}

test "a point that was still open at the end was never understood" {
  var debate = opened()
  debate.play(:yes, :end)
  expect debate.play(:no, :concede(1, 1)) fails :never_understood
}

test "a debate has room for 100 points" {
  var debate = Debate.new()
  for number in 1..=100 {
    author = debate.floor
    debate.play(author, :point("And another thing."))
    debate.play(author.other(), :say_back("Another thing."))
    debate.play(author, :accept(number, 1))
  }

  expect debate.play(debate.floor, :point("One more.")) fails :debate_full
}

// ## Rewording

test "at any stage before a concession, only the author can reword, and only the words change" {
  var debate = opened()
  moves: List<(Side, Move)> = [
    (:no, :say_back("You hate drivers.")),
    (:yes, :clarify("Only the noise.")),
    (:no, :say_back("You dislike the noise.")),
    (:yes, :accept(1, 2)),
    (:no, :pass),
    (:yes, :pass),
  ]
  for (side, move) in moves[..each(0..=6)] { debate.play(side, move) }

  var expected = copy debate
  expected.points[0].text = "Cars are noisy."
  expected.points[0].rewordings = 1
  expect debate.play(:no, :reword(1, "I was wrong.")) fails :not_your_point
  debate.play(:yes, :reword(1, "Cars are noisy."))
  expect debate == expected
}

test "each point has three rewordings of its own, even if they change nothing" {
  var debate = understood()
  debate.play(:no, :rebut(1, "Buses are louder."))
  for (side, number) in [(Side.yes, 1), (Side.no, 2)] {
    for _ in 0..3 { debate.play(side, :reword(number, "Take {number}.")) }

    expect debate.play(side, :reword(number, "Again.")) fails :too_many_rewordings
  }

  expect debate.points.map(point => copy point.text) == ["Take 1.", "Take 2."]
  expect debate.points[1].rebuts == 1
}

test "words that were conceded can't be swapped for others" {
  var debate = understood()
  debate.play(:no, :concede(1, 1))
  if each(false, true) { debate.play(:yes, :end) }
  expect debate.play(:yes, :reword(1, "Drivers are selfish.")) fails :words_conceded
  debate.play(:yes, :reword(1, "Cars are loud."))
  expect debate.points[0].stage is :conceded(_)
}

test "only the latest wording can be conceded, even if it has the same words, or after the end" {
  var debate = understood()
  (latest, named) = (each(1..=4), each(0..=5))
  for _ in 1..latest { debate.play(:yes, :reword(1, "Cars are loud.")) }

  if each(false, true) { debate.play(:yes, :end) }
  if named == latest {
    debate.play(:no, :concede(1, named))
  } else {
    expect debate.play(:no, :concede(1, named)) fails :old_wording(1, _)
  }

  expect (debate.points[0].stage is :conceded(_)) == (named == latest)
}
